// What the search looks at. It asks for one stretch at a time, and only where it may be loud.
import io
import ./pulse { Pulse }
import ./trace { Level, Trace }

pub trait Signal {
  size(self) -> Size
  levels(self, start: Size, end: Size) -> List<Level> fails io.Error

  // No `run` levels in a row within `start..end` have a greater norm. This reads no samples.
  max_norm(self, start: Size, end: Size, run: Size) -> Int
}

// The reference without its pulse.
pub data OwnEchoes { reference: read Trace, sent: read Pulse }

pub OwnEchoes is Signal {
  fn size(self) -> Size { @reference.size }

  fn levels(self, start: Size, end: Size) -> List<Level> {
    var found = @reference.levels(start, end)
    from = max(@sent.start, start)
    to = min(@sent.start + @sent.shape.size, end)
    if from < to { found[from - start..to - start].fill(0) }
    found
  }

  fn max_norm(self, start: Size, end: Size, run: Size) -> Int {
    @reference.max_norm(start, end, run)
  }
}

pub data Difference { trace: read Trace, reference: read Trace }

pub Difference is Signal {
  fn size(self) -> Size { @trace.size }

  fn levels(self, start: Size, end: Size) -> List<Level> { @trace.minus(@reference, start, end) }

  // The norm of a difference is at most the sum of the two norms.
  fn max_norm(self, start: Size, end: Size, run: Size) -> Int {
    @trace.max_norm(start, end, run) + @reference.max_norm(start, end, run)
  }
}
