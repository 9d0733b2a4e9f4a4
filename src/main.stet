// echofind TRACE REFERENCE CONNECTORS --rate N
//
// Exits with 0 if it finds no fault, 1 if it finds one, 2 if it can't use its input, and 3 if its
// output was lost.
import cli
import io
import system
import ./cable { Cable, Loss, Rate, Velocity }
import ./connectors { Connectors }
import ./inspection { Inspection }
import ./lines
import ./pulse
import ./report
import ./source
import ./trace { Trace }

// Locates breaks, shorts and poor connectors in a data cable, from the echoes of a test pulse.
data Options {
  trace: cli.File,            // the capture to examine, with one sample on each line
  reference: cli.File,        // a capture of a healthy cable, with the same settings
  connectors: cli.File,       // a distance in metres and a name on each line
  rate: Rate,                 // millions of samples a second
  velocity: Velocity = 0.66,  // the pulse's speed, as a share of light's
  loss: Loss = 0,             // decibels that the pulse loses in each metre
  threshold: Percent = 5,     // the weakest echo to report, as a percentage of the pulse
}

Options is cli.Cli {
  trace as "TRACE", reference as "REFERENCE", connectors as "CONNECTORS"
}

type Percent = Decimal(1) where 1 <= it <= 50, "has to be from 1 to 50"

type BadInput { message: Text }

fn bad_file(file: cli.File, problem: Str) -> BadInput {
  BadInput { message: "{file.text()}: {problem}" }
}

fn unreadable(error: io.Error) -> BadInput { BadInput { message: "{error.unquoted()}" } }

// Says which file a bad line is in.
fn reading<T: Owned>(file: cli.File, read: fn() -> T fails io.Error | lines.ReadError) -> T {
  read() catch e {
    fail match e {
      io.Error(error) => unreadable(error)
      lines.ReadError(error) => bad_file(file, "{error}")
    }
  }
}

fn read_trace(file: cli.File) -> Trace {
  reading(file, () => trace.parse(source.open(file.path())))
}

fn read_connectors(file: cli.File) -> Connectors {
  text = io.read_text(file.path()) catch e { fail unreadable(e) }
  connectors.parse(text) catch e { fail bad_file(file, "{e}") }
}

// The inspection reads parts of the traces again, so it starts over if either file has changed.
// That can only happen once for each.
fn run(options: Options) -> Inspection {
  // Every inspection is followed by a look at the files, even if it failed.
  claim after inspect returned _ { refresh called }
  claim after inspect failed _ { refresh called }

  // An answer is that of the last inspection, and neither file had changed at the last look.
  claim if succeeds { last inspect returned found and identical(found, result) }
  claim if succeeds { last refresh returned false }

  var captured = read_trace(options.trace), reference = read_trace(options.reference)
  list = read_connectors(options.connectors)
  loop {
    found = inspect(captured, reference, list, options) catch e {
      if refresh(edit captured, edit reference, options) { continue }
      fail e
    }

    if not refresh(edit captured, edit reference, options) { return found }
  }
}

fn refresh(edit captured: Trace, edit reference: Trace, options: Options) -> Bool {
  claim if succeeds and not result {
    Trace.refresh.calls.size == 2 and Trace.refresh never returned true
  }

  reading(options.trace, () => captured.refresh())
    or reading(options.reference, () => reference.refresh())
}

fn inspect(captured: Trace, reference: Trace, list: Connectors, options: Options) -> Inspection {
  wire = Cable { rate: options.rate, velocity: options.velocity, loss: options.loss }
  inspection.inspect(captured, reference, list, wire, options.threshold.units) catch e {
    fail match e {
      pulse.Missing(missing) => bad_file(options.reference, "{missing.message}")
      io.Error(error) => unreadable(error)
      inspection.Refusal(refusal) => BadInput { message: "{refusal.message}" }
    }
  }
}

fn main() -> u8 {
  options = cli.read<Options>("echofind") catch e { return cli.report(e) }
  found = run(options) catch e {
    return io.report(2, "echofind: {system.unquoted_line(e.message)}")
  }

  io.write_stdout(report.text(found)) catch e {
    return io.report(3, "echofind: the output was lost: {e}")
  }

  if found.faults.is_empty() { 0 } else { 1 }
}
