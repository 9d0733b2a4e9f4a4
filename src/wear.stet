// The test lead's wear isn't listed, but it dims the car's echoes, and so could hide a break.
import ./cable { Metres }
import ./echoes { Echo }
import ./evidence { Evidence }
import ./reflections { Reflection, blocking_share }

// The faults that were left out, in order of distance. A good lead has none.
pub data Wear { spots: List<Spot> = [] }

pub data Spot {
  echo: Echo,
  passing: F64,  // The share of an echo that gets through it and those before it, out and back.
}

// The first distance at which a full break could go unseen, or none if there's no such place. There
// can be one on a good lead too.
pub fn Wear.hides_break_from(self, evidence: Evidence) -> Metres? {
  Evidence { survey, setup, threshold, .. } = evidence

  // Echoes that are dimmed are found just as they would be at a higher threshold.
  passing = @spots.last()?.passing else 1.0
  raised = (F64(threshold) / passing).ceil().to_int(threshold, echoes.max_threshold)
    else panic("wear reaches the threshold, and lets through over twice what it returns")

  var limits = survey.reflections
    .filter(original => @could_mask_break(original, evidence))
    .map(original => setup.range(original).near)
  if survey.fades_at(raised, setup) is some(faded) { limits.push(faded) }
  limits.min()
}

// A weak or dimmed break in the place of an upright echo can be within the threshold of what that
// echo is in the reference, and then it's no change at all.
fn Wear.could_mask_break(self, original: Reflection, evidence: Evidence) -> Bool {
  Evidence { changes, survey, setup, threshold, .. } = evidence
  is_on_cable = original.echo.at >= setup.pulse.start and not survey.is_past_end(original)
  if not is_on_cable or original.echo.polarity() is :inverted { return false }

  changed = changes
    .filter(change => evidence.are_close(change, original))
    .sum(change => change.echo.strength.sign() * change.strength)
  before = @spots.last_where(spot => original.echo.at > spot.echo.at + setup.pulse.width + 1)
  passing = before?.passing else 1.0
  reaching = passing * survey.strength_at(original.echo, setup) * setup.round_trip_share(original)
  F64(original.strength + changed + threshold) >= blocking_share * reaching
}
