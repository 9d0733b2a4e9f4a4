// Undoes each capture's delay and gain, and inspects the traces' mean against the references'.
import ./cable { Cable }
import ./connectors { Connectors }
import ./echoes { Threshold }
import ./fit { Fit }
import ./input { Capture, Folder }
import ./inspection { Inspection }
import ./pulse { Pulse }
import ./trace { Level, Trace }

// `fits` has one for each capture, or none if they were inspected as they are.
pub data Outcome { inspection: Inspection, fits: List<Fit> }

table Problem | message: Str {
  mismatch    | "its pulse doesn't match the reference's, so check the gain and the tester's plug"
  too_wide    | "once it's lined up, it spans more than a file's samples may, so lower the gain"
}

pub fn inspect(
  traces: Folder,
  references: Folder,
  connectors: Connectors,
  cable: Cable,
  threshold: Threshold,
) -> Outcome {
  first = references.captures[0]
  sent = pulse.find(first.trace) catch pulse.Missing(missing) {
    fail input.bad_file(first.name, "{missing.message}")
  }

  rise = sent.rise_in(first.trace) else fail first.trace.changed()
  (examined, healthy) = (fit_all(traces, sent, rise), fit_all(references, sent, rise))
  size = min(common_size(examined), common_size(healthy))
  if size <= 0 { fail pulse.Missing.no_room }

  mean_trace = trace.of_levels(mean(traces.name, examined, size))
  mean_reference = trace.of_levels(mean(references.name, healthy, size))
  var found = inspection.inspect(mean_trace, mean_reference, connectors, cable, threshold)
  found.mark_too_near(cable.distance(pulse.find(mean_reference).width + 1))
  Outcome { inspection: found, fits: examined.map(one => one.fit) + healthy.map(one => one.fit) }
}

// Only one capture's heights are in memory at a time, however many there are.
fn mean(name: Str, captures: [Fitted], size: Size) -> List<Level> {
  var sums = List.filled(size, 0)
  for one in captures {
    for at, level in one.levels(size) { sums[at] += level }
  }

  found = sums.map(sum => Level(fit.rounded(sum, captures.size)))
  if not trace.fits_in_file(found) { fail input.bad_file(name, Problem.too_wide.message) }
  found
}

data Fitted { capture: read Capture, fit: Fit }

fn fit_all(folder: Folder, sent: Pulse, reference_rise: Size) -> List<Fitted> {
  var all = List<Fitted>()
  for capture in folder.captures {
    found = fit.find(capture.trace, sent, reference_rise)
      else fail input.bad_file(capture.name, Problem.mismatch.message)
    all.push(Fitted { capture, fit: found })
  }

  all
}

fn common_size(captures: [Fitted]) -> Int {
  captures.map(one => one.fit.reach(one.capture.trace)).min() else panic("a folder has a capture")
}

fn Fitted.levels(self, size: Size) -> List<Level> {
  found = @fit.undo(@capture.trace, size)
  if not trace.fits_in_file(found) { fail input.bad_file(@capture.name, Problem.too_wide.message) }
  found
}
