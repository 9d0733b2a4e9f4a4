// The text of a trace. A large file stays on the disk, and any part of it is read when it's needed.
import io

pub type Source { text: Place, pub readonly size: Size }

type Place = memory(List<u8>) | disk(file: io.File, opened: io.Stat)

// A smaller file is read whole. So is a pipe, which can only be read once.
const min_disk_bytes = 131_072

// This much more is read on each side of a range, which is usually enough to find its lines' edges.
const margin = 64

pub fn Source.of(take text: List<u8>) -> Source { Source { size: text.size, text: :memory(text) } }

pub fn open(path: Path) -> Source {
  stat = io.stat(path) catch _ { none }  // Reading the file will report what's wrong.
  if not (stat is some(found) and found.kind is :file and found.size >= min_disk_bytes) {
    return Source.of(io.read(path))
  }

  file = io.open(path)
  opened = file.stat()
  Source { size: opened.size, text: :disk(file, opened) }
}

// If the file has changed since it was opened, its parts may not belong together. This then returns
// all of its text in memory, where it can't change again.
pub fn Source.if_changed(self) -> Source? {
  :disk(file, opened) = @text else return none
  if file.stat() == opened { none } else { Source.of(file.read_all()) }
}

// The failure to report when the text isn't what it was.
pub fn Source.changed(self) -> io.Error {
  :disk(file, _) = @text else panic("text in memory doesn't change")
  file.error(:changed)
}

// Fills `into` with the text at `at`.
pub fn Source.read(self, at: Size, edit into: [u8]) {
  require at + into.size <= @size

  match @text {
    :memory(text) => into.copy_from(text[at..at + into.size])
    :disk(file, _) => if file.read_at(at, edit into) < into.size { fail @changed() }
  }
}

// Some whole lines, which are `buffer[start..end]`, and are at `at` in the source.
pub data Lines { at: Size, start: Size, end: Size }

// Reads the lines that begin in `from..to`. The last may end far beyond it. A byte-order mark isn't
// part of the first line.
pub fn Source.read_lines(self, from: Size, to: Size, edit buffer: List<u8>) -> Lines {
  require from < to <= @size

  offset = max(from - margin, 0)
  var filled = min(to + margin, @size) - offset
  buffer.grow_to(filled, 0)
  @read(offset, edit buffer[..filled])

  last = to - 1 - offset
  var start: Size = 0
  if from > 0 {
    gap = buffer[from - 1 - offset..last].find('\n') else return Lines { at: to, start: 0, end: 0 }
    start = from - offset + gap
  } else if buffer[..filled].starts_with("\u{feff}") {
    start = "\u{feff}".size
  }

  var end = last + buffer[last..filled].find_or_end('\n')
  while end == filled and offset + filled < @size {
    filled = min(2 * filled, @size - offset)
    buffer.grow_to(filled, 0)
    @read(offset + end, edit buffer[end..filled])
    end += buffer[end..filled].find_or_end('\n')
  }

  Lines { at: offset + start, start, end: min(end + 1, filled) }
}
