// echofind TRACE REFERENCE CONNECTORS --rate N
//
// Exits with 0 if it finds no fault, 1 if it finds one, 2 if it can't use its input, and 3 if its
// output was lost.
import cli
import io
import system
import ./cable { Cable, Loss, Rate, Velocity }
import ./connectors { Connectors }
import ./inspection { Inspection }
import ./pulse
import ./report
import ./trace { Trace }

// Locates breaks, shorts and poor connectors in a data cable, from the echoes of a test pulse.
data Options {
  trace: cli.File,            // the capture to examine, with one sample on each line
  reference: cli.File,        // a capture of a healthy cable, with the same settings
  connectors: cli.File,       // a distance in metres and a name on each line
  rate: Rate,                 // millions of samples a second
  velocity: Velocity = 0.66,  // the pulse's speed, as a share of light's
  loss: Loss = 0,             // decibels that the pulse loses in each metre
  threshold: Percent = 5,     // the weakest echo to report, as a percentage of the pulse
}

Options is cli.Cli {
  trace as "TRACE", reference as "REFERENCE", connectors as "CONNECTORS"
}

type Percent = Decimal(1) where 1 <= it <= 50, "has to be from 1 to 50"

type BadInput { message: Text }

fn bad_file(file: cli.File, problem: Str) -> BadInput {
  BadInput { message: "{file.text()}: {problem}" }
}

fn read_trace(file: cli.File) -> Trace {
  bytes = io.read(file.path()) catch e { fail BadInput { message: "{e.unquoted()}" } }
  trace.parse(bytes) catch e { fail bad_file(file, "{e}") }
}

fn read_connectors(file: cli.File) -> Connectors {
  text = io.read_text(file.path()) catch e { fail BadInput { message: "{e.unquoted()}" } }
  connectors.parse(text) catch e { fail bad_file(file, "{e}") }
}

fn run(options: Options) -> Inspection {
  captured = read_trace(options.trace)
  reference = read_trace(options.reference)
  list = read_connectors(options.connectors)
  wire = Cable { rate: options.rate, velocity: options.velocity, loss: options.loss }
  inspection.inspect(captured, reference, list, wire, options.threshold.units) catch e {
    fail match e {
      pulse.Missing(missing) => bad_file(options.reference, "{missing.message}")
      io.Error(error) => BadInput { message: "{error.unquoted()}" }
      inspection.Refusal(refusal) => BadInput { message: "{refusal.message}" }
    }
  }
}

fn main() -> u8 {
  options = cli.read<Options>("echofind") catch e { return cli.report(e) }
  found = run(options) catch e {
    return io.report(2, "echofind: {system.unquoted_line(e.message)}")
  }

  io.write_stdout(report.text(found)) catch e {
    return io.report(3, "echofind: the output was lost: {e}")
  }

  if found.faults.is_empty() { 0 } else { 1 }
}
