// Looks in one lined-up capture for a break that the faults of the two means leave out.
import io
import ./echoes { Threshold, TooMuchEnergy }
import ./faults { Fault, Setup }
import ./inspection { Refusal }
import ./noise
import ./pulse
import ./signal { Difference }
import ./template { Template }
import ./trace { Trace }

// The faults that were found in the means, and what they were found with.
pub data Listed { faults: [Fault], setup: Setup, threshold: Threshold }

// A break of under twice the threshold, in one of two captures, reaches the threshold neither in
// their mean nor in a difference from it. One of these traces is a capture, in place of its mean.
pub fn Listed.misses_passing_break(self, trace: Trace, reference: Trace) -> Bool {
  least = @threshold + @noise(trace, reference)
  raised = Threshold(min(least, echoes.max_threshold))
  alone = inspection.inspect(trace, reference, @setup.connectors, @setup.cable, raised) catch e {
    return match e {
      // A break in a reference is its far end.
      Refusal(why) => why is :end_lost and @faults.is_empty()
      pulse.Missing(_) => false
      io.Error(error) => fail error
    }
  }

  alone.faults.any(
    fault => fault.kind is :full_break and fault.reflection.strength >= least and not @covers(fault)
  )
}

// Half of the least that a break returns.
const dimmed_break: Threshold = 250

// The fit takes a part of any echo that overlaps the pulse for gain. So a break there is dimmed,
// and a high threshold can miss what's left.
pub fn Listed.misses_dimmed_break(self, trace: Trace, reference: Trace) -> Bool {
  sent = @setup.pulse
  end = sent.start + sent.shape.size
  if @faults.any(fault => fault.reflection.earliest < end) { return false }

  changed = echoes.find(
    Difference { trace, reference },
    Template(sent.shape),
    dimmed_break,
  ) catch TooMuchEnergy(_) {
    return false  // Nothing stands clear of that much noise.
  }

  // An echo that's found just behind the pulse may begin a part of a sample sooner.
  least = dimmed_break + @noise(trace, reference)
  changed.any(echo => sent.start <= echo.at <= end and echo.strength >= least)
}

fn Listed.covers(self, other: Fault) -> Bool {
  @faults.any(
    fault => fault.range.has(other.distance)
      or (fault.kind.blocks and fault.distance <= other.distance)
  )
}

fn Listed.noise(self, trace: Trace, reference: Trace) -> Int {
  noise.measure(Difference { trace, reference }, @setup.pulse.start, Template(@setup.pulse.shape))
}
