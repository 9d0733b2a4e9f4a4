// Helpers for the tests that need a Trace or a Signal, or that round a model's numbers.
import ./cable { Metres }
import ./lines { Sample }
import ./plain
import ./signal { Signal }
import ./source { Source }
import ./trace { Level, Trace }

// The file that has these samples.
pub fn text(samples: [Sample]) -> Text {
  var out = ""
  for sample in samples { out.add("{sample}\n") }
  out
}

// Its pieces have about `piece_bytes` of text.
pub fn of(samples: [Sample], piece_bytes: Size = 400) -> Trace {
  require not samples.is_empty()

  source = Source.of(text(samples).into_bytes())
  trace.parse(source, piece_bytes) catch _ { panic("the text is valid, and in memory") }
}

pub fn plain_levels(samples: [Sample]) -> List<Level> {
  baseline = plain.median(samples)
  samples.map(sample => Level(sample - baseline))
}

pub fn nearest_sample(level: F64) -> Sample {
  Sample(level.round().to_int() else panic("a model's levels fit in a sample"))
}

pub fn nearest_centimetre(metres: F64) -> Metres {
  Metres.from_float(metres, :half_up) else panic("a model's cable is a few metres long")
}

// A signal in memory. Its bound on the norm is `looseness` times the tightest there can be.
pub data Held { all: [Level], looseness: Int = 1 }

pub Held is Signal {
  spec fn heights(self) -> [Int] { @all }

  fn size(self) -> Size { @all.size }

  fn levels(self, start: Size, end: Size) -> List<Level> { copy @all[start..end] }

  fn max_norm(self, start: Size, end: Size, run: Size) -> Int {
    var energy = 0, most = 0
    for at in start..end {
      energy += Int(@all[at]) * @all[at]
      if at - run >= start { energy -= Int(@all[at - run]) * @all[at - run] }
      most = max(most, energy)
    }

    @looseness * (most.isqrt() + Int(most.isqrt().pow(2) < most))
  }
}
