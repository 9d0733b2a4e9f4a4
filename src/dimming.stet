// Follows the changes outwards from the tester, and keeps track of how much of the pulse gets past
// them. Wear counts here as any other fault does.
import ./echoes { Echo }
import ./evidence { Evidence }
import ./reflections { Reflection }

pub data Dimming {
  spots: List<Spot> = [],      // The faults so far, listed or not.
  lost: List<Echo> = [],       // The splices that a fault cancels,
  cancelled: List<Echo> = [],  // and those that any change does, even a side effect.
}

pub data Spot {
  reflection: Reflection,
  passing: F64,  // The share of an echo that gets through it and those before it, out and back.
}

// The share of an echo that gets through all the faults so far, out and back.
pub fn Dimming.passing(self) -> F64 { @spots.last()?.passing else 1.0 }

// Like `passing`, for just the faults that are before a reflection, and not close to it.
pub fn Dimming.passing_before(self, one: Reflection, pulse_width: Size) -> F64 {
  last = @spots.last_where(spot => one.echo.at > spot.reflection.echo.at + pulse_width + 1)
  last?.passing else 1.0
}

// The strengths of the faults' echoes, added up.
pub fn Dimming.strength(self) -> Int { @spots.sum(spot => spot.reflection.strength) }

// How much of the pulse that reaches the next change comes back from it.
pub fn Dimming.returned_share(self, change: Reflection, evidence: Evidence) -> F64 {
  Evidence { survey, setup, .. } = evidence
  of_what_survey_leaves = F64(change.strength) / survey.strength_at(change.echo, setup, @lost)
  of_what_survey_leaves / (@passing() * setup.round_trip_share(change))
}

// A fault that cancels a splice is a branch that has come off, so neither of them dims anything.
pub fn Dimming.add_fault(edit self, change: Reflection, evidence: Evidence) {
  var passing = @passing()
  if evidence.splice_cancelled_by(change) is some(splice) {
    @lost.push(splice)
    @cancelled.push(splice)
  } else {
    share = @returned_share(change, evidence)
    passing *= (1.0 - share) * (1.0 - share)
  }

  @spots.push(Spot { reflection: change, passing })
}

// A change that the faults before it explain may still be a branch that has come off.
pub fn Dimming.add_side_effect(edit self, change: Reflection, evidence: Evidence) {
  if evidence.splice_cancelled_by(change) is some(splice) { @cancelled.push(splice) }
}

// A lost splice no longer dims the reference's echoes behind it, and each then shows in the
// difference, the same way up.
pub fn Dimming.explains_growth(self, change: Reflection, evidence: Evidence) -> Bool {
  claim if result { evidence.survey.has_echo_at(change, evidence.setup) }

  not @cancelled.is_empty()
    and evidence.survey.reflections.any(
      original => evidence.are_close(change, original)
        and change.echo.polarity() == original.echo.polarity()
        and @lets_grow(original, change.strength, evidence)
    )
}

// A splice that only a side effect cancels explains no more growth than the faults would let by.
fn Dimming.lets_grow(self, original: Reflection, growth: Int, evidence: Evidence) -> Bool {
  Evidence { survey, setup, threshold, .. } = evidence
  to_explain = F64(original.strength + growth - threshold)
  if survey.undimmed(original, @lost, setup) is some(grown) and to_explain <= grown { return true }
  survey.undimmed(original, @cancelled, setup) is some(grown) and to_explain <= @passing() * grown
}
