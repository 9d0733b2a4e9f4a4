// echofind TRACE REFERENCE CONNECTORS --rate N
//
// Exits with 0 if it finds no fault, 1 if it finds one, 2 if it can't use its input, and 3 if its
// output was lost.
import cli
import io
import system
import ./cable { Cable, Lead, Loss, Rate, Velocity }
import ./connectors { Connectors }
import ./input { BadInput, Folder }
import ./inspection
import ./lineup { Outcome }
import ./pulse
import ./report

// Locates breaks, shorts and poor connectors in a data cable, from the echoes of a test pulse.
data Options {
  trace: cli.File,            // the capture to examine, with one sample on each line, or a folder
  reference: cli.File,        // a capture of a healthy cable, with the same settings, or a folder
  connectors: cli.File,       // a distance in metres and a name on each line
  rate: Rate,                 // millions of samples a second
  velocity: Velocity = 0.66,  // the pulse's speed, as a share of light's
  loss: Loss = 0,             // decibels that the pulse loses in each metre
  lead: Lead = 0,             // metres of test lead before the car's plug, where distances start
  threshold: Percent = 5,     // the weakest echo to report, as a percentage of the pulse
  align: Bool,                // undo each capture's delay and gain, as is always done with a folder
}

Options is cli.Cli {
  trace as "TRACE", reference as "REFERENCE", connectors as "CONNECTORS"
}

type Percent = Decimal(1) where 1 <= it <= 50, "has to be from 1 to 50"

// The inspection reads parts of the traces again, so it starts over if any file has changed.
// That can only happen once for each.
fn run(options: Options) -> Outcome {
  // Every inspection is followed by a look at the files, even if it failed.
  claim after inspect returned _ { refresh called }
  claim after inspect failed _ { refresh called }

  // An answer is that of the last inspection, and no file had changed at the last look.
  claim if succeeds { last inspect returned found and identical(found, result) }
  claim if succeeds { last refresh returned false }

  var captured = input.read_folder(options.trace)
  var reference = input.read_folder(options.reference)
  list = input.read_connectors(options.connectors)
  loop {
    found = inspect(captured, reference, list, options) catch e {
      if refresh(edit captured, edit reference) { continue }
      fail e
    }

    if not refresh(edit captured, edit reference) { return found }
  }
}

fn refresh(edit captured: Folder, edit reference: Folder) -> Bool {
  claim if succeeds and not result {
    Folder.refresh.calls.size == 2 and Folder.refresh never returned true
  }

  captured.refresh() or reference.refresh()
}

fn inspect(captured: Folder, reference: Folder, list: Connectors, options: Options) -> Outcome {
  wire = Cable {
    rate: options.rate,
    velocity: options.velocity,
    loss: options.loss,
    lead: options.lead,
  }

  threshold = options.threshold.units
  {
    if options.align or not captured.is_lone_file or not reference.is_lone_file {
      return lineup.inspect(captured, reference, list, wire, threshold)
    }

    (lone_trace, lone_reference) = (captured.captures[0].trace, reference.captures[0].trace)
    found = inspection.inspect(lone_trace, lone_reference, list, wire, threshold)
    Outcome { inspection: found, fits: [] }
  } catch e {
    fail match e {
      BadInput(bad) => bad
      pulse.Missing(missing) => input.bad_file(reference.name, "{missing.message}")
      io.Error(error) => input.unreadable(error)
      inspection.Refusal(refusal) => BadInput { message: "{refusal.message}" }
    }
  }
}

fn main() -> u8 {
  options = cli.read<Options>("echofind") catch e { return cli.report(e) }
  found = run(options) catch e {
    return io.report(2, "echofind: {system.unquoted_line(e.message)}")
  }

  io.write_stdout(report.heading(found.fits) + report.text(found.inspection)) catch e {
    return io.report(3, "echofind: the output was lost: {e}")
  }

  if found.inspection.faults.is_empty() { 0 } else { 1 }
}
