// Looks in one lined-up capture for a break, or a fault in the lead, that the two means don't show.
import io
import ./echoes { Threshold, TooMuchEnergy }
import ./faults { Fault }
import ./inspection { Refusal }
import ./noise
import ./pulse
import ./setup { Setup }
import ./signal { Difference }
import ./template { Template }
import ./trace { Trace }
import ./wear { Wear }

// The faults and the wear that were found in the means, and what they were found with.
pub data Listed { faults: [Fault], wear: read Wear, setup: Setup, threshold: Threshold }

// A break of under twice the threshold, in one of two captures, reaches the threshold neither in
// their mean nor in a difference from it. Likewise, a fault in the lead can be averaged into wear.
// One of these traces is a capture, in place of its mean.
pub fn Listed.misses_break_or_lead_fault(self, trace: Trace, reference: Trace) -> Bool {
  least = @threshold + @noise(trace, reference)
  raised = Threshold(min(least, echoes.max_threshold))
  alone = inspection.inspect(trace, reference, @setup.connectors, @setup.cable, raised) catch e {
    return match e {
      // A break in a reference is its far end.
      Refusal(why) => why is :end_lost and @faults.is_empty()
      pulse.Missing(_) => false
      io.Error(error) => fail error
    }
  }

  // A listed fault in the lead is more than wear, so it counts whatever its kind is.
  alone.faults.any(
    fault => (fault.kind is :full_break or fault.is_in_lead())
      and fault.reflection.strength >= least
      and not @covers(fault)
  )
}

// Half of the least that a break returns.
const dimmed_break: Threshold = 250

// The fit takes a part of any echo that overlaps the pulse for gain. So a break there is dimmed,
// and what's left can be under a high threshold, or pass for the lead's wear.
pub fn Listed.misses_dimmed_break(self, trace: Trace, gain: Int, reference: Trace) -> Bool {
  sent = @setup.pulse
  end = sent.start + sent.shape.size
  if @faults.any(fault => fault.reflection.earliest < end) { return false }
  if @wear.could_be_rest_of_break(sent, gain) { return true }

  changed = echoes.find(
    Difference { trace, reference },
    Template(sent.shape),
    dimmed_break,
  ) catch TooMuchEnergy(_) {
    return false  // Nothing stands clear of that much noise.
  }

  // An echo that's found just behind the pulse may begin a part of a sample sooner.
  least = dimmed_break + @noise(trace, reference)
  changed.any(echo => sent.start <= echo.at <= end and echo.strength >= least)
}

fn Listed.covers(self, other: Fault) -> Bool {
  @faults.any(
    fault => fault.range.has(other.distance)
      or (fault.kind.blocks and fault.distance <= other.distance)
  )
}

fn Listed.noise(self, trace: Trace, reference: Trace) -> Int {
  noise.strength(Difference { trace, reference }, @setup.pulse.start, Template(@setup.pulse.shape))
}
