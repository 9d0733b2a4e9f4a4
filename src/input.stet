// Reads the files that the command line names, and says which one is at fault if it can't be used.
import cli
import io
import ./connectors { Connectors }
import ./lines
import ./source
import ./trace { Trace }

pub data BadInput { message: Text }

pub fn bad_file(name: Str, problem: Str) -> BadInput { BadInput { message: "{name}: {problem}" } }

pub fn unreadable(error: io.Error) -> BadInput { BadInput { message: "{error.unquoted()}" } }

// Its name is its path, as it's given in a complaint.
pub data Capture { name: Text, trace: Trace }

pub fn read_capture(name: Str, path: Path) -> Capture {
  Capture { name, trace: reading(name, () => trace.parse(source.open(path))) }
}

// Reads the file again if it has changed, and returns whether it had.
pub fn Capture.refresh(edit self) -> Bool {
  claim if succeeds {
    last Trace.refresh returned has_changed and result == has_changed
  }

  reading(@name, () => @trace.refresh())
}

// Says which file a bad line is in.
fn reading<T: Owned>(name: Str, read: fn() -> T fails io.Error | lines.ReadError) -> T {
  read() catch e {
    fail match e {
      io.Error(error) => unreadable(error)
      lines.ReadError(error) => bad_file(name, "{error}")
    }
  }
}

pub fn read_connectors(file: cli.File) -> Connectors {
  text = io.read_text(file.path()) catch e { fail unreadable(e) }
  connectors.parse(text) catch e { fail bad_file(file.text(), "{e}") }
}
