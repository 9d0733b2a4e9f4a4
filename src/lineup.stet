// Undoes each capture's delay and gain, and then inspects what's left as two traces.
import ./cable { Cable }
import ./connectors { Connectors }
import ./echoes { Threshold }
import ./fit { Fit }
import ./input { Capture }
import ./inspection { Inspection }
import ./pulse { Pulse }
import ./trace { Level, Trace }

// `fits` has one for each capture, or none if they were inspected as they are.
pub data Outcome { inspection: Inspection, fits: List<Fit> }

table Problem | message: Str {
  mismatch    | "its pulse doesn't match the reference's, so check the gain and the tester's plug"
  too_wide    | "once it's lined up, it spans more than a file's samples may, so lower the gain"
}

pub fn inspect(
  captured: Capture,
  reference: Capture,
  connectors: Connectors,
  cable: Cable,
  threshold: Threshold,
) -> Outcome {
  sent = pulse.find(reference.trace)
  rise = sent.rise_in(reference.trace) else fail reference.trace.changed()
  (examined, healthy) = (Fitted(captured, sent, rise), Fitted(reference, sent, rise))
  size = min(examined.reach(), healthy.reach())
  if size <= 0 { fail pulse.Missing.no_room }

  lined_trace = trace.of_levels(examined.levels(size))
  lined_reference = trace.of_levels(healthy.levels(size))
  var found = inspection.inspect(lined_trace, lined_reference, connectors, cable, threshold)
  found.mark_too_near(cable.distance(pulse.find(lined_reference).width + 1))
  Outcome { inspection: found, fits: [examined.fit, healthy.fit] }
}

data Fitted { capture: read Capture, fit: Fit }

fn Fitted.new(capture: Capture, sent: Pulse, reference_rise: Size) -> Fitted {
  found = fit.find(capture.trace, sent, reference_rise)
    else fail input.bad_file(capture.name, Problem.mismatch.message)
  Fitted { capture, fit: found }
}

fn Fitted.reach(self) -> Int { @fit.reach(@capture.trace) }

fn Fitted.levels(self, size: Size) -> List<Level> {
  found = @fit.undo(@capture.trace, size)
  if not trace.fits_in_file(found) { fail input.bad_file(@capture.name, Problem.too_wide.message) }
  found
}
