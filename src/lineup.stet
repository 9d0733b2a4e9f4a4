// Undoes each capture's delay and gain, and inspects the traces' mean against the references'.
import io
import ./cable { Cable }
import ./connectors { Connectors }
import ./echoes { Threshold }
import ./fit { Fit }
import ./input { BadInput, Capture, Folder }
import ./inspection { Inspection }
import ./noise
import ./overlooked { Listed }
import ./pulse { Pulse }
import ./setup { Setup }
import ./signal { Difference }
import ./template { Template }
import ./trace { Level, Trace }

// `fits` has one for each capture, or none if they were inspected as they are.
pub data Outcome { inspection: Inspection, fits: List<Fit> }

table Problem    | message: Str {
  mismatch       | "its pulse doesn't match the reference's, so check the gain and the tester's plug"
  too_wide       | "once it's lined up, it spans more than a file's samples may, so lower the gain"
  comes_and_goes | "it differs from the mean, so a fault may come and go. Test each capture alone"
}

fn Problem.about(self, name: Str) -> BadInput { input.bad_file(name, @message) }

pub fn inspect(
  traces: Folder,
  references: Folder,
  connectors: Connectors,
  cable: Cable,
  threshold: Threshold,
) -> Outcome {
  first = references.captures[0]
  sent = pulse.find(first.trace) catch pulse.Missing(missing) {
    fail input.bad_file(first.name, "{missing.message}")
  }

  rise = sent.rise_in(first.trace) else fail first.trace.changed()
  fitted_traces = fit_all(traces, sent, rise)
  fitted_references = fit_all(references, sent, rise)
  size = min(common_size(fitted_traces), common_size(fitted_references))
  if size <= 0 { fail pulse.Missing.no_room }

  (mean_trace, mean_reference) =
    (Mean(traces.name, fitted_traces, size), Mean(references.name, fitted_references, size))
  mean_pulse = pulse.find(mean_reference.trace)
  strays = mean_trace.strays(mean_pulse, threshold) + mean_reference.strays(mean_pulse, threshold)
  if strays.max_by(stray => stray.strength) is some(worst) {
    fail Problem.comes_and_goes.about(worst.name)
  }

  var found =
    inspection.inspect(mean_trace.trace, mean_reference.trace, connectors, cable, threshold)
  setup = Setup { cable, pulse: mean_pulse, connectors }
  listed = Listed { faults: found.faults, wear: found.wear, setup, threshold }
  check_each_alone(mean_trace, mean_reference, listed)
  found.mark_too_near(cable.distance(mean_pulse.width + 1))
  Outcome { inspection: found, fits: (fitted_traces + fitted_references).map(one => one.fit) }
}

fn check_each_alone(traces: Mean, references: Mean, listed: Listed) {
  if traces.captures.size > 1 {
    traces.refuse_any(
      :comes_and_goes,
      (one, _) => listed.misses_break_or_lead_fault(one, references.trace),
    )
  }

  if references.captures.size > 1 {
    references.refuse_any(
      :comes_and_goes,
      (one, _) => listed.misses_break_or_lead_fault(traces.trace, one),
    )
  }

  traces.refuse_any(
    :mismatch,
    (one, gain) => listed.misses_dimmed_break(one, gain, references.trace),
  )
}

// The mean of a folder's lined-up captures.
data Mean {
  name: Str,
  captures: [Fitted],
  levels: List<Level>,
  trace: Trace,  // The same heights, but measured from their own median.
}

// Only one capture's heights are in memory at a time, however many there are.
fn Mean.new(name: Str, captures: [Fitted], size: Size) -> Mean {
  var sums = List.filled(size, 0)
  for one in captures {
    for at, level in one.levels(size) { sums[at] += level }
  }

  levels = sums.map(sum => Level(fit.rounded(sum, captures.size)))
  if not trace.fits_in_file(levels) { fail Problem.too_wide.about(name) }
  Mean { name, captures, trace: trace.of_levels(levels), levels }
}

// A capture that differs from its folder's mean, and the strongest echo in their difference.
data Stray { name: Text, strength: Int }

fn Mean.strays(self, sent: Pulse, threshold: Threshold) -> List<Stray> {
  var found = List<Stray>()
  if @captures.size == 1 { return found }

  sought = Template(sent.shape)
  mean = trace.of_exact_levels(@levels) else fail Problem.too_wide.about(@name)
  for one in @captures {
    alone = trace.of_exact_levels(one.levels(@levels.size))
      else fail Problem.too_wide.about(one.capture.name)
    difference = Difference { trace: alone, reference: mean }
    least = threshold + noise.strength(difference, sent.start, sought)
    if echoes.strongest(difference, sought, least) is some(echo) {
      found.push(Stray { name: one.capture.name, strength: echo.strength.abs() })
    }
  }

  found
}

fn Mean.refuse_any(self, problem: Problem, has_problem: fn(Trace, Int) -> Bool fails io.Error) {
  for one in @captures {
    if has_problem(trace.of_levels(one.levels(@levels.size)), one.fit.gain) {
      fail problem.about(one.capture.name)
    }
  }
}

data Fitted { capture: read Capture, fit: Fit }

fn fit_all(folder: Folder, sent: Pulse, reference_rise: Size) -> List<Fitted> {
  var all = List<Fitted>()
  for capture in folder.captures {
    found =
      fit.find(capture.trace, sent, reference_rise) else fail Problem.mismatch.about(capture.name)
    all.push(Fitted { capture, fit: found })
  }

  all
}

fn common_size(captures: [Fitted]) -> Int {
  captures.map(one => one.fit.reach(one.capture.trace)).min() else panic("a folder has a capture")
}

fn Fitted.levels(self, size: Size) -> List<Level> {
  found = @fit.undo(@capture.trace, size)
  if not trace.fits_in_file(found) { fail Problem.too_wide.about(@capture.name) }
  found
}
