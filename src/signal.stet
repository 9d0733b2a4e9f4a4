// What the search looks at. It asks for one stretch at a time, so a signal needn't be in memory.
import io
import ./trace { Level }

pub trait Signal {
  size(self) -> Size
  levels(self, start: Size, end: Size) -> List<Level> fails io.Error
}

pub data Held { all: [Level] }

pub Held is Signal {
  fn size(self) -> Size { @all.size }
  fn levels(self, start: Size, end: Size) -> List<Level> { copy @all[start..end] }
}
