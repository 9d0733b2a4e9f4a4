// Works out how far along the cable a full break is sure to show.
import ./cable { Metres }
import ./echoes { Threshold }
import ./evidence { Evidence }
import ./reflections { Reflection, blocking_share }
import ./setup { Setup }
import ./survey { Survey }
import ./wear { Wear }

// How far a full break would have shown, and what sets that limit.
pub data Reach { distance: Metres, limit: Limit }

pub table Limit  | label: Str {
  capture_ends   | "the capture ends"
  reference_ends | "the reference has an open or shorted end"
  pulse_fades    | "the pulse gets too faint"
}

// A full break here would start by the horizon and before the reference's end, and wouldn't be too
// faint to show.
pub spec fn is_in_reach(
  place: Metres,
  horizon: Int,
  survey: Survey,
  setup: Setup,
  threshold: Threshold,
) -> Bool {
  setup.cable.compare(place.units, horizon - setup.pulse.start, 97) < 0
    and (if survey.end is some(end) {
      setup.cable.compare(place.units, end.earliest - setup.pulse.start, 97) < 0
    })
    and survey.shows_break(place, threshold, setup)
}

// `is_clear` says whether a connector at a distance is healthy, so long as it's within reach.
pub fn find(evidence: Evidence, wear: Wear, is_clear: fn(Metres) -> Bool) -> Reach {
  claim every place: Metres {
    if place < result.distance {
      is_in_reach(place, evidence.horizon, evidence.survey, evidence.setup, evidence.threshold)
    }
  }

  Evidence { survey, setup, threshold, .. } = evidence
  delay = evidence.horizon - setup.pulse.start
  var reach = Reach { distance: setup.cable.range(delay, delay).near, limit: :capture_ends }
  if survey.end is some(end) { reach.shorten(setup.range(end).near, :reference_ends) }
  if survey.fades_at(threshold, setup) is some(distance) { reach.shorten(distance, :pulse_fades) }

  // A hiding place only ends the reach if a connector from there on would be called healthy.
  if first_hiding_place(evidence, wear) is some(place)
      and setup.connectors.any(
        one => place <= one.distance < reach.distance and is_clear(one.distance)
      ) {
    reach.shorten(place, :pulse_fades)
  }

  reach
}

fn Reach.shorten(edit self, distance: Metres, limit: Limit) {
  if distance < @distance { self = Reach { distance, limit } }
}

// The first distance at which the lead's wear, or one of the reference's upright echoes, could hide
// a full break.
fn first_hiding_place(evidence: Evidence, wear: Wear) -> Metres? {
  Evidence { survey, setup, threshold, .. } = evidence
  var places = survey.reflections
    .filter(original => could_mask_break(original, wear, evidence))
    .map(original => setup.range(original).near)
  if survey.fades_at(wear.raised(threshold), setup) is some(faded) { places.push(faded) }
  places.min()
}

// A weak or dimmed break in the place of an upright echo can be within the threshold of what that
// echo is in the reference, and then it's no change at all.
fn could_mask_break(original: Reflection, wear: Wear, evidence: Evidence) -> Bool {
  Evidence { changes, survey, setup, threshold, .. } = evidence
  is_on_cable = original.echo.at >= setup.pulse.start and not survey.is_past_end(original)
  if not is_on_cable or original.echo.polarity() is :inverted { return false }

  changed = changes
    .filter(change => evidence.are_close(change, original))
    .sum(change => change.echo.strength.sign() * change.strength)
  passing = wear.dimming.passing_before(original, setup.pulse.width)
  reaching = passing * survey.strength_at(original.echo, setup) * setup.round_trip_share(original)
  F64(original.strength + changed + threshold) >= blocking_share * reaching
}
