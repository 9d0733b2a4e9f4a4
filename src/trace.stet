// A trace is what the digitiser captured: one sample on each line of a text file.
import ./digits { Decoder }
import ./lines { Sample }

// A sample's height above its trace's baseline, or the difference between two such heights.
pub type Level = i32 where -196_606 <= it <= 196_606

pub type Trace {
  pub readonly samples: List<Sample>,
  pub readonly baseline: Sample,  // What the digitiser reads while the cable is quiet.
}

pub type ReadError = empty | bad_sample(line: Int)

pub ReadError is Shown {
  fn text(self) -> LogLine {
    match self {
      :empty => "there are no samples"
      :bad_sample(line) => "line {line}: expected a whole number from -32768 to 65535"
    }
  }
}

// A cable is quiet most of the time, so the median ignores the pulse and its echoes.
pub fn Trace.new(take samples: List<Sample>) -> Trace {
  require samples.size > 0

  Trace { baseline: median(samples), samples }
}

// Returns the middle sample, or the higher of two. Counting is much faster than sorting.
fn median(samples: [Sample]) -> Sample {
  require samples.size > 0

  lowest = samples.min() else panic("there's a sample")
  highest = samples.max() else panic("there's a sample")
  var counts = List.filled(highest - lowest + 1, 0)
  for sample in samples { counts[sample - lowest] += 1 }

  var seen = 0
  for offset, count in counts {
    seen += count
    if seen > samples.size / 2 { return Sample(lowest + offset) }
  }

  panic("the counts add up to the number of samples")
}

// Text is decoded in pieces of about this size, which stay in the processor's nearest cache.
const piece_bytes = 16_384

// Skips blank lines, and comments that begin with #.
pub fn parse(text: [u8]) -> Trace {
  var found = List<Sample>(), decoder = Decoder(2 * piece_bytes), lines_read = 0
  var rest = text.strip_prefix("\u{feff}") else text
  while not rest.is_empty() {
    from = min(piece_bytes, rest.size)
    piece = rest.first_items(from + rest[from..].find_or_end('\n') + 1)
    count = lines.read(piece, edit decoder, edit found) catch bad {
      fail ReadError.bad_sample(lines_read + bad.number)
    }

    lines_read += count
    rest = rest[piece.size..]
  }

  if found.is_empty() { fail ReadError.empty }
  Trace(found)
}

pub fn Trace.levels(self) -> List<Level> { @samples.map(sample => Level(sample - @baseline)) }

// Each trace is measured from its own baseline, since that drifts between captures.
pub fn Trace.minus(self, other: Trace) -> List<Level> {
  require @samples.size == other.samples.size
  claim if self == other {
    every level in result { level == 0 }
  }

  drift = @baseline - other.baseline
  List.filled_by(@samples.size, i => Level(@samples[i] - other.samples[i] - drift))
}
