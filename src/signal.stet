// What the search looks at. It asks for one stretch at a time, and only where it may be loud.
import io
import ./exact { has_norm_within, item }
import ./pulse { Pulse }
import ./trace { Level, Trace, reads_agree }

pub trait Signal {
  // All of its levels.
  spec heights(self) -> [Int]

  size(self) -> Size
    claim result == @heights().size

  levels(self, start: Size, end: Size) -> List<Level> fails io.Error
    claim if succeeds and reads_agree() { exact.is_part(result, @heights(), start, end) }

  // No `run` levels in a row within `start..end` have a greater norm. This reads no samples.
  max_norm(self, start: Size, end: Size, run: Size) -> Int
    claim exact.has_runs_within(@heights(), start, end, run, result)
}

// The reference without its pulse.
pub data OwnEchoes { reference: read Trace, sent: read Pulse }

pub spec fn without_pulse(reference: Trace, sent: Pulse) -> [Int] {
  opaque

  claim result.size == reference.size
  claim every i, height in result {
    height == if 0 <= i - sent.start < sent.shape.size { 0 } else { reference.heights()[i] }
  }

  range_list(0, reference.size)
    .map(i => if 0 <= i - sent.start < sent.shape.size { 0 } else { reference.heights()[i] })
}

pub OwnEchoes is Signal {
  spec fn heights(self) -> [Int] { without_pulse(@reference, @sent) }

  fn size(self) -> Size { @reference.size }

  fn levels(self, start: Size, end: Size) -> List<Level> {
    var found = @reference.levels(start, end)
    from = max(@sent.start, start)
    to = min(@sent.start + @sent.shape.size, end)
    if from < to { found[from - start..to - start].fill(0) }
    found
  }

  fn max_norm(self, start: Size, end: Size, run: Size) -> Int {
    norm = @reference.max_norm(start, end, run)

    // Taking the pulse out only makes it quieter.
    prove every at in start..=end - run { has_norm_within(@heights(), at, at + run, norm) } by {
      exact.zeros_are_quieter(@heights(), @reference.heights(), at, at + run)
    }

    norm
  }
}

pub data Difference { trace: read Trace, reference: read Trace }

pub spec fn difference_of(trace: Trace, reference: Trace) -> [Int] {
  opaque

  claim result.size == trace.size
  claim every i, gap in result { gap == trace.heights()[i] - item(reference.heights(), i) }

  range_list(0, trace.size).map(i => trace.heights()[i] - item(reference.heights(), i))
}

pub Difference is Signal {
  spec fn heights(self) -> [Int] { difference_of(@trace, @reference) }

  fn size(self) -> Size { @trace.size }

  fn levels(self, start: Size, end: Size) -> List<Level> { @trace.minus(@reference, start, end) }

  // The norm of a difference is at most the sum of the two norms.
  fn max_norm(self, start: Size, end: Size, run: Size) -> Int {
    (first, second) = (@trace.max_norm(start, end, run), @reference.max_norm(start, end, run))
    prove every at in start..=end - run {
      has_norm_within(@heights(), at, at + run, first + second)
    } by {
      exact.triangle(
        @heights(),
        @trace.heights(),
        @reference.heights(),
        at,
        at + run,
        first,
        second,
      )
    }

    first + second
  }
}
