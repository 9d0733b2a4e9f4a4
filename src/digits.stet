// Reads lines of samples with vector instructions. It only takes the usual kind of line, which is
// an optional minus and one to five digits, and leaves any other text to the caller.
//
// It works in two passes. The first packs the six characters before each line's end into three
// lists, at two characters to a byte. Each line then has a lane of its own in the second.
import masks
import cpu/filters
import cpu/simd512
import ./columns

// The three lists hold characters after the first pass, and parts of numbers after the
// second.
pub type Decoder {
  ones: List<u8>,
  tens: List<u8>,
  thousands: List<u8>,
  pub readonly count: Size,  // How many numbers the last call of `decode` found.
  turns_to_wait: Size = 0,   // How many calls go by before it tries for short lines again.
  next_wait: Size = 1,
} where tens.size == ones.size and thousands.size == ones.size

const max_wait = 64

// A character's code is its low four bits, which for a digit is its value.
const newline_code: u8 = '\n' & 15
const minus_code: u8 = '-' & 15

// The only character that may have each code. No character has the code of an entry that's 0.
const characters: [u8; 16] = [
  '0', '1', '2', '3', '4', '5', '6', '7', '8', '9', '\n', 0, 0, '-', 0, 0,
]

pub const times_ten: [u8; 16] = [0, 10, 20, 30, 40, 50, 60, 70, 80, 90, 0, 0, 0, 0, 0, 0]

// Makes a decoder for up to `max_bytes` of text at a time. A usual line has at least two bytes.
pub fn Decoder.new(max_bytes: Size) -> Decoder {
  size = max_bytes.ceil_div(2) + 128
  Decoder {
    ones: List.filled(size, u8(0)),
    tens: List.filled(size, u8(0)),
    thousands: List.filled(size, u8(0)),
    count: 0,
  }
}

// Returns false unless the text fits, and is all usual lines that end in LF, or all in CR LF.
pub fn Decoder.decode(edit self, text: [u8]) -> Bool {
  @count = 0
  if text.size > 2 * (@ones.size - 128) or not text.ends_with("\n") { return false }

  if columns.read(text, edit @ones, edit @tens, edit @thousands) is some(count) {
    @count = count
    return true
  }

  // Each time that short lines are tried in vain, they're left for twice as long.
  if @turns_to_wait > 0 {
    @turns_to_wait -= 1
  } else if @decode_packed(text, is_short: true) {
    @next_wait = 1
    return true
  } else {
    (@turns_to_wait, @next_wait) = (@next_wait, min(2 * @next_wait, max_wait))
  }

  @decode_packed(text, is_short: false)
}

// With `is_short`, it's a quarter quicker, but only takes lines of up to four characters.
fn Decoder.decode_packed(edit self, text: [u8], is_short: Bool) -> Bool {
  has_returns = text.ends_with("\r\n")
  count =
    pack(text, has_returns, is_short, edit @ones, edit @tens, edit @thousands) else return false

  // The last vector is filled up with lines that say 0.
  padded = count.round_up(64)
  @ones[count..padded].fill(newline_code << 4)
  used = convert(is_short, edit @ones[..padded], edit @tens[..padded], edit @thousands[..padded])
    else return false

  // A line that's too long, or has anything before a minus, has a character that no number used.
  if used - (padded - count) + count * (if has_returns { 2 } else { 1 }) != text.size {
    return false
  }

  @count = count
  true
}

// The numbers that were decoded. Each is `ones + 10 * tens + 1000 * thousands`, where the parts are
// signed bytes that all have the number's sign.
pub data Numbers { ones: [u8], tens: [u8], thousands: [u8] }
  where tens.size == ones.size and thousands.size == ones.size

pub fn Decoder.numbers(self) -> Numbers {
  Numbers { ones: @ones[..@count], tens: @tens[..@count], thousands: @thousands[..@count] }
}

pub fn Numbers.part(self, from: Size, to: Size) -> Numbers {
  require from <= to <= @ones.size

  Numbers { ones: @ones[from..to], tens: @tens[from..to], thousands: @thousands[from..to] }
}

pub inline fn Numbers.at(self, i: Size) -> i32 {
  require i < @ones.size
  claim never panics

  i32(i8.wrap(@ones[i])) + 10 * i32(i8.wrap(@tens[i])) + 1000 * i32(i8.wrap(@thousands[i]))
}

pub spec fn Numbers.values(self) -> [Int] {
  opaque

  claim result.size == @ones.size, every i, value in result { value == @at(i) }

  range_list(0, @ones.size).map(i => Int(@at(i)))
}

// Returns how many lines there are, or none if it's found that they aren't all usual ones.
simd fn pack(
  text: [u8],
  has_returns: Bool,
  is_short: Bool,
  edit last: [u8],
  edit middle: [u8],
  edit first: [u8],
) -> Size? {
  require middle.size == last.size, first.size == last.size

  simd512.enable()

  // Each call is inlined, and so gets a loop with no tests of the flags.
  match (has_returns, is_short) {
    (false, false) => pack_blocks(text, false, false, edit last, edit middle, edit first)
    (false, true) => pack_blocks(text, false, true, edit last, edit middle, edit first)
    (true, false) => pack_blocks(text, true, false, edit last, edit middle, edit first)
    (true, true) => pack_blocks(text, true, true, edit last, edit middle, edit first)
  }
}

// What the first pass carries from one block of 64 characters to the next.
data Packing { count: Size, pairs: [u8; 64], strays: [u8; 64] }

inline fn pack_blocks(
  text: [u8],
  has_returns: Bool,
  is_short: Bool,
  edit last: [u8],
  edit middle: [u8],
  edit first: [u8],
) -> Size? {
  var state = Packing { count: 0, pairs: [newline_code * 17; 64], strays: [0; 64] }
  state.add(padded_window(text, 0), has_returns, is_short, edit last, edit middle, edit first)

  for at in 64..=text.size - 64 by 64 {
    if state.count > last.size - 128 { return none }  // Only blank lines can fill the lists.
    state.add(text[at - 3..at + 64], has_returns, is_short, edit last, edit middle, edit first)
  }

  tail = max(text.size.round_down(64), 64)
  if tail < text.size {
    if state.count > last.size - 128 { return none }
    state.add(padded_window(text, tail), has_returns, is_short, edit last, edit middle, edit first)
  }

  if masks.bitmask_x64(k => state.strays[k] != 0) == 0 { state.count } else { none }
}

// The block at `at` and the three characters before it, as if the text came after a line's end,
// and were followed by a line that never ends.
fn padded_window(text: [u8], at: Size) -> [u8; 67] {
  var window = [u8('0'); 67]
  if at == 0 { window[..3].fill('\n') } else { window[..3].copy_from(text[at - 3..at]) }
  block = text[at..].first_items(64)
  window[3..3 + block.size].copy_from(block)
  window
}

inline fn Packing.add(
  edit self,
  window: [u8],
  has_returns: Bool,
  is_short: Bool,
  edit last: [u8],
  edit middle: [u8],
  edit first: [u8],
) {
  require window.size == 67

  for k in 0..64 {
    character = window[3 + k]
    var stray = character ^ characters[Int(character & 15)]
    if has_returns {
      stray = if character == '\r' { 0 } else { stray }
      stray = if (character == '\n') == (window[2 + k] == '\r') { stray } else { 1 }
    }

    @strays[k] |= stray
  }

  // If a line ends at k, these have its last two characters, and the two pairs before those.
  from = if has_returns { 0 } else { 1 }
  var pairs = [u8(0); 64], earlier = [u8(0); 64], earliest = [u8(0); 64]
  for k in 0..64 {
    pairs[k] = (window[from + k] <<% 4) | (window[from + k + 1] & 15)
  }

  for k in 0..64 {
    earlier[k] = if k < 2 { @pairs[62 + k] } else { pairs[k - 2] }
  }

  for k in 0..64 {
    earliest[k] = if k < 4 { @pairs[60 + k] } else { pairs[k - 4] }
  }

  ends = masks.bitmask_x64(k => window[3 + k] == '\n')
  if not is_short {
    _ = filters.append_selected_u8(earliest, ends, edit first, @count)
  }

  _ = filters.append_selected_u8(earlier, ends, edit middle, @count)
  @count = filters.append_selected_u8(pairs, ends, edit last, @count)
  @pairs = pairs
}

// Turns each line's characters into the parts of its number, in place. Returns how many characters
// the numbers used, or none if a line doesn't end in a digit.
simd fn convert(is_short: Bool, edit last: [u8], edit middle: [u8], edit first: [u8]) -> Int? {
  require middle.size == last.size, first.size == last.size

  simd512.enable()
  if is_short {
    convert_blocks(true, edit last, edit middle, edit first)
  } else {
    convert_blocks(false, edit last, edit middle, edit first)
  }
}

inline fn convert_blocks(
  is_short: Bool,
  edit last: [u8],
  edit middle: [u8],
  edit first: [u8],
) -> Int? {
  require middle.size == last.size, first.size == last.size

  var used = last.size, highest_ones = [u8(0); 64]
  for at in 0..=last.size - 64 by 64 {
    // These count from the line's end. The sixth tells the sign, even of a short line.
    var second = [u8(0); 64], third = [u8(0); 64], fourth = [u8(0); 64]
    var fifth = [u8(0); 64], sixth = [u8(0); 64]
    for k in 0..64 {
      second[k] = last[at + k] >> 4
      third[k] = code_before(second[k], middle[at + k] & 15)
      fourth[k] = code_before(third[k], middle[at + k] >> 4)
      fifth[k] = if is_short { newline_code } else { code_before(fourth[k], first[at + k] & 15) }
      sixth[k] = if is_short { fourth[k] } else { code_before(fifth[k], first[at + k] >> 4) }
    }

    used += masks.bitmask_x64(k => second[k] < 10).count_ones()
      + masks.bitmask_x64(k => third[k] < 10).count_ones()
      + masks.bitmask_x64(k => fourth[k] < 10).count_ones()
      + masks.bitmask_x64(k => fifth[k] < 10).count_ones()
      + masks.bitmask_x64(k => sixth[k] == minus_code).count_ones()

    for k in 0..64 {
      ones = last[at + k] & 15
      tens = two_digits(third[k], second[k])
      thousands = two_digits(fifth[k], fourth[k])
      is_negative = sixth[k] == minus_code
      highest_ones[k] = max(highest_ones[k], ones)
      last[at + k] = if is_negative { 0 -% ones } else { ones }
      middle[at + k] = if is_negative { 0 -% tens } else { tens }
      first[at + k] = if is_negative { 0 -% thousands } else { thousands }
    }
  }

  if masks.bitmask_x64(k => highest_ones[k] >= 10) == 0 { used } else { none }
}

// A number ends at the first code that isn't a digit, so that code hides those before it.
inline fn code_before(code: u8, before: u8) -> u8 {
  if code < 10 { before } else { code }
}

// A code that isn't a digit counts as 0.
inline fn two_digits(high: u8, low: u8) -> u8 {
  require high < 16

  if low < 10 { times_ten[Int(high)] + low } else { 0 }
}
