// Reads lines that all have the same number of digits and no sign, as those of a quiet cable do if
// its baseline is well above zero. Each digit is then in a column, so no line's end has to be
// found.
import masks
import cpu/simd512
import ./digits { times_ten }
import ./exact

// Lines with fewer digits are too near zero to stay the same width.
const min_digits = 3

// This many lines are looked at first, which turns away most other text at once.
const trial_lines = 8

// Returns how many lines there are, having filled in the parts of their numbers as a Decoder does.
// It returns none for any other text, and if there are too few lines to fill a vector.
pub fn read(text: [u8], edit ones: [u8], edit tens: [u8], edit thousands: [u8]) -> Size? {
  require tens.size == ones.size, thousands.size == ones.size

  width = text.first_items(7).find_or_end('\n') + 1
  count = text.size / width
  if width <= min_digits or count * width != text.size or not (64 <= count <= ones.size) {
    return none
  }

  for line in 1..=trial_lines {
    if text[line * width - 1] != '\n' { return none }
  }

  digit_count = width - (if text[width - 2] == '\r' { 2 } else { 1 })
  is_read = match (digit_count, width) {
    (3, 4) => read_columns<3, 4>(text, edit ones, edit tens, edit thousands)
    (4, 5) => read_columns<4, 5>(text, edit ones, edit tens, edit thousands)
    (5, 6) => read_columns<5, 6>(text, edit ones, edit tens, edit thousands)
    (3, 5) => read_columns<3, 5>(text, edit ones, edit tens, edit thousands)
    (4, 6) => read_columns<4, 6>(text, edit ones, edit tens, edit thousands)
    (5, 7) => read_columns<5, 7>(text, edit ones, edit tens, edit thousands)
    else => false
  }

  if is_read { count } else { none }
}

// The digit at this place, counting back from `end`, or 0 if there are fewer digits.
spec fn digit_at(text: [u8], end: Int, digit_count: Int, place: Int) -> Int {
  if place < digit_count { exact.item(text, end - 1 - place) - '0' } else { 0 }
}

// The line at `index` has only digits, and these are the parts of its number.
spec fn has_parts(
  text: [u8],
  index: Int,
  digit_count: Int,
  width: Int,
  parts: (u8, u8, u8),
) -> Bool {
  end = width * index + digit_count
  (every place in 0..5 { 0 <= digit_at(text, end, digit_count, place) <= 9 })
    and parts.0 == digit_at(text, end, digit_count, 0)
    and parts.1 == digit_at(text, end, digit_count, 1) + 10 * digit_at(text, end, digit_count, 2)
    and parts.2 == digit_at(text, end, digit_count, 3) + 10 * digit_at(text, end, digit_count, 4)
}

simd fn read_columns<digit_count, width>(
  text: [u8],
  edit ones: [u8],
  edit tens: [u8],
  edit thousands: [u8],
) -> Bool {
  require 64 <= text.size / width <= ones.size
  require tens.size == ones.size, thousands.size == ones.size

  // The lanes only wrap for a character that isn't a digit, and then the result is false.
  claim if result {
    every i in 0..text.size / width {
      has_parts(text, i, digit_count, width, (ones[i], tens[i], thousands[i]))
    }
  }

  simd512.enable()
  count = text.size / width
  var highest = [u8(0); 64], strays = [u8(0); 64]
  for block in 0..count.ceil_div(64) {
    invariant if every k in 0..64 { highest[k] <= 9 } {
      every i in 0..min(64 * block, count) {
        has_parts(text, i, digit_count, width, (ones[i], tens[i], thousands[i]))
      }
    }

    at = min(64 * block, count - 64)  // The last block may overlap the one before.
    lines = rows_of<width>(text[width * at..width * at + width * 64])
    for place in digit_count..width {
      found = column<width>(lines, place)
      for k in 0..64 {
        strays[k] |= found[k] ^ (if place == width - 1 { '\n' } else { '\r' })
      }
    }

    values = digits_of<digit_count, width>(lines, edit highest)
    prove every k in 0..64 {
      every place in 0..5 {
        highest[k] > 9
          or (values[place][k] <= 9
            and values[place][k]
              == digit_at(text, width * (at + k) + digit_count, digit_count, place))
      }
    }

    store(values, edit ones[at..at + 64], edit tens[at..at + 64], edit thousands[at..at + 64])
  }

  masks.bitmask_x64(k => highest[k] > 9) == 0 and masks.bitmask_x64(k => strays[k] != 0) == 0
}

inline fn rows_of<width>(bytes: [u8]) -> [[u8; 64]; width] {
  require bytes.size == 64 * width
  claim every i, byte in bytes { result[i / 64][i % 64] == byte }

  var rows = [[u8(0); 64]; width]
  for row in 0..width {
    for k in 0..64 { rows[row][k] = bytes[64 * row + k] }
  }

  rows
}

// The digits of 64 lines, counting from each one's end.
inline fn digits_of<digit_count, width>(
  lines: [[u8; 64]; width],
  edit highest: [u8; 64],
) -> [[u8; 64]; 5] {
  claim every k in 0..64 { highest[k] >= (old highest)[k] }
  claim every k in 0..64 {
    every place in 0..5 {
      i = width * k + digit_count - 1 - place
      result[place][k] <= highest[k]
        and result[place][k] == if place < digit_count { lines[i / 64][i % 64] -% '0' } else { 0 }
    }
  }

  var values = [[u8(0); 64]; 5]
  for place in 0..digit_count {
    found = column<width>(lines, digit_count - 1 - place)
    for k in 0..64 {
      values[place][k] = found[k] -% '0'
      highest[k] = max(highest[k], values[place][k])
    }
  }

  values
}

inline fn store(values: [[u8; 64]; 5], edit ones: [u8], edit tens: [u8], edit thousands: [u8]) {
  require ones.size == 64, tens.size == 64, thousands.size == 64
  claim every k in 0..64 {
    ones[k] == values[0][k]
      and tens[k] == values[1][k] +% times_ten[Int(values[2][k] & 15)]
      and thousands[k] == values[3][k] +% times_ten[Int(values[4][k] & 15)]
  }

  for k in 0..64 {
    ones[k] = values[0][k]
    tens[k] = values[1][k] +% times_ten[Int(values[2][k] & 15)]
    thousands[k] = values[3][k] +% times_ten[Int(values[4][k] & 15)]
  }
}

// The character at this place in each of 64 lines.
inline fn column<width>(lines: [[u8; 64]; width], place: Size) -> [u8; 64] {
  require place < width
  claim every k in 0..64 {
    result[k] == lines[(width * k + place) / 64][(width * k + place) % 64]
  }

  var found = [u8(0); 64]
  for k in 0..64 {
    found[k] = lines[(width * k + place) / 64][(width * k + place) % 64]
  }

  found
}
