// Reads the files that the command line names, and says which one is at fault if it can't be used.
import cli
import io
import system
import ./connectors { Connectors }
import ./lines
import ./source
import ./trace { Trace }

pub data BadInput { message: Text }

pub fn bad_file(name: Str, problem: Str) -> BadInput { BadInput { message: "{name}: {problem}" } }

pub fn unreadable(error: io.Error) -> BadInput { BadInput { message: "{error.unquoted()}" } }

// Its name is its path, as it's given in a complaint.
pub data Capture { name: Text, trace: Trace }

// The traces, or the references. A lone file counts as a folder of one.
pub data Folder { name: Text, captures: Captures, is_lone_file: Bool }

pub type Captures = List<Capture> where not it.is_empty()

pub fn read_folder(given: cli.File) -> Folder {
  (name, path) = (given.text(), given.path())
  if kind_of(path) != :folder {
    return Folder { name, captures: [read_capture(name, path)], is_lone_file: true }
  }

  var captures = List<Capture>()
  for entry in io.list_names(path) catch e { fail unreadable(e) } {
    inside: Path = "{path}/{entry}"
    if entry.starts_with(".") or kind_of(inside) != :file { continue }
    captures.push(read_capture("{name.trim_suffix("/")}/{entry}", inside))
  }

  if captures.is_empty() { fail bad_file(name, "no captures") }
  Folder { name, captures, is_lone_file: false }
}

// What can't be looked at, such as a broken link, is taken for a file. Reading it then says what's
// wrong, so no capture is left out unnoticed.
fn kind_of(path: Path) -> system.FileKind {
  (io.stat(path) catch _ { none })?.kind else :file
}

fn read_capture(name: Str, path: Path) -> Capture {
  Capture { name, trace: reading(name, () => trace.parse(source.open(path))) }
}

// Reads each file again if it has changed, and returns whether any had.
pub fn Folder.refresh(edit self) -> Bool {
  claim if succeeds and not result {
    Trace.refresh.calls.size == @captures.size and Trace.refresh never returned true
  }

  var has_changed = false
  for edit capture in @captures {
    if reading(capture.name, () => capture.trace.refresh()) { has_changed = true }
  }

  has_changed
}

// Says which file a bad line is in.
fn reading<T: Owned>(name: Str, read: fn() -> T fails io.Error | lines.ReadError) -> T {
  read() catch e {
    fail match e {
      io.Error(error) => unreadable(error)
      lines.ReadError(error) => bad_file(name, "{error}")
    }
  }
}

pub fn read_connectors(file: cli.File) -> Connectors {
  text = io.read_text(file.path()) catch e { fail unreadable(e) }
  connectors.parse(text) catch e { fail bad_file(file.text(), "{e}") }
}
