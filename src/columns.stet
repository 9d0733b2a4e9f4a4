// Reads lines that all have the same number of digits and no sign, as those of a quiet cable do if
// its baseline is well above zero. Each digit is then in a column, so no line's end has to be
// found.
import masks
import cpu/simd512
import ./digits { times_ten }

// Lines with fewer digits are too near zero to stay the same width.
const min_digits = 3

// This many lines are looked at first, which turns away most other text at once.
const trial_lines = 8

// Returns how many lines there are, having filled in the parts of their numbers as a Decoder does.
// It returns none for any other text, and if there are too few lines to fill a vector.
pub fn read(text: [u8], edit ones: [u8], edit tens: [u8], edit thousands: [u8]) -> Size? {
  require tens.size == ones.size, thousands.size == ones.size

  width = text.first_items(7).find_or_end('\n') + 1
  count = text.size / width
  if width <= min_digits or count * width != text.size or not (64 <= count <= ones.size) {
    return none
  }

  for line in 1..=trial_lines {
    if text[line * width - 1] != '\n' { return none }
  }

  digit_count = width - (if text[width - 2] == '\r' { 2 } else { 1 })
  is_read = match (digit_count, width) {
    (3, 4) => read_columns<3, 4>(text, edit ones, edit tens, edit thousands)
    (4, 5) => read_columns<4, 5>(text, edit ones, edit tens, edit thousands)
    (5, 6) => read_columns<5, 6>(text, edit ones, edit tens, edit thousands)
    (3, 5) => read_columns<3, 5>(text, edit ones, edit tens, edit thousands)
    (4, 6) => read_columns<4, 6>(text, edit ones, edit tens, edit thousands)
    (5, 7) => read_columns<5, 7>(text, edit ones, edit tens, edit thousands)
    else => false
  }

  if is_read { count } else { none }
}

simd fn read_columns<digit_count, width>(
  text: [u8],
  edit ones: [u8],
  edit tens: [u8],
  edit thousands: [u8],
) -> Bool {
  require 64 <= text.size / width <= ones.size
  require tens.size == ones.size, thousands.size == ones.size

  simd512.enable()
  count = text.size / width
  var highest = [u8(0); 64], strays = [u8(0); 64]
  for block in 0..count by 64 {
    at = min(block, count - 64)  // The last block may overlap the one before.
    bytes = text[width * at..width * at + width * 64]
    var lines = [[u8(0); 64]; width]
    for row in 0..width {
      for k in 0..64 { lines[row][k] = bytes[64 * row + k] }
    }

    for place in digit_count..width {
      found = column<width>(lines, place)
      for k in 0..64 {
        strays[k] |= found[k] ^ (if place == width - 1 { '\n' } else { '\r' })
      }
    }

    // These count from the line's end.
    var values = [[u8(0); 64]; 5]
    for place in 0..digit_count {
      found = column<width>(lines, digit_count - 1 - place)
      for k in 0..64 {
        values[place][k] = found[k] -% '0'
        highest[k] = max(highest[k], values[place][k])
      }
    }

    for k in 0..64 {
      ones[at + k] = values[0][k]
      tens[at + k] = values[1][k] +% times_ten[Int(values[2][k] & 15)]
      thousands[at + k] = values[3][k] +% times_ten[Int(values[4][k] & 15)]
    }
  }

  masks.bitmask_x64(k => highest[k] > 9) == 0 and masks.bitmask_x64(k => strays[k] != 0) == 0
}

// The character at this place in each of 64 lines.
inline fn column<width>(lines: [[u8; 64]; width], place: Size) -> [u8; 64] {
  require place < width

  var found = [u8(0); 64]
  for k in 0..64 {
    found[k] = lines[(width * k + place) / 64][(width * k + place) % 64]
  }

  found
}
