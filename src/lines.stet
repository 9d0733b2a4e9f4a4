// Turns a trace's text into samples.
import cpu/simd512
import ./digits { Decoder, Numbers }

// A reading from a digitiser of up to 16 bits, signed or unsigned.
pub type Sample = i32 where -32_768 <= it <= 65_535

// Lines are counted from 1, at the start of the text that was given.
pub type ReadError = empty | bad_sample(line: Int)

pub ReadError is Shown {
  fn text(self) -> LogLine {
    match self {
      :empty => "there are no samples"
      :bad_sample(line) => "line {line}: expected a whole number from -32768 to 65535"
    }
  }
}

// The same failure, in a text that has `count` more lines in front.
pub fn ReadError.after_lines(self, count: Size) -> ReadError {
  match self {
    :empty => :empty
    :bad_sample(line) => :bad_sample(count + line)
  }
}

// Adds the samples of some whole lines to a list, and returns how many lines there were. Skips
// blank lines, and comments that begin with #.
pub fn read(text: [u8], edit decoder: Decoder, edit found: List<Sample>) -> Size {
  if decoder.decode(text) and add_numbers(decoder.numbers(), edit found) { return decoder.count }
  read_singly(text, edit found)
}

// Adds a range of the samples from lines that have been read before. Returns false if they no
// longer hold `count` samples.
pub fn read_again(
  text: [u8],
  count: Size,
  wanted: (Size, Size),
  edit decoder: Decoder,
  edit found: List<Sample>,
) -> Bool {
  require wanted.0 <= wanted.1 <= count

  (from, to) = wanted
  if decoder.decode(text) {
    return decoder.count == count and add_numbers(decoder.numbers().part(from, to), edit found)
  }

  var all = List<Sample>()
  _ = read_singly(text, edit all) catch _ { return false }
  if all.size != count { return false }
  found.extend(all[from..to])
  true
}

fn read_singly(text: [u8], edit found: List<Sample>) -> Size {
  var count: Size = 0
  for padded in (text.strip_suffix("\n") else text).split('\n') {
    count += 1
    line = padded.trim()
    if line.is_empty() or line[0] == '#' { continue }
    number = line.to_int() else fail ReadError.bad_sample(count)
    found.push(Sample.of(number) else fail ReadError.bad_sample(count))
  }

  count
}

// Returns false, and adds nothing, if any number is out of range.
simd fn add_numbers(numbers: Numbers, edit found: List<Sample>) -> Bool {
  simd512.enable()
  start = found.size
  found.grow_by(numbers.ones.size, 0)
  edit added = found[start..start + numbers.ones.size]
  var misfits: i32 = 0
  for i in 0..numbers.ones.size {
    number = numbers.at(i)
    added[i] = number.clamp(-32_768, 65_535)
    misfits |= added[i] ^ number
  }

  if misfits != 0 { found.truncate(start) }
  misfits == 0
}
