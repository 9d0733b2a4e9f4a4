// A slight fault in the test lead is wear. It isn't listed, but it dims the car's echoes. These are
// the rules on what counts as wear, which other changes it explains, and what it could hide.
import ./dimming { Dimming }
import ./echoes { Threshold }
import ./evidence { Evidence }
import ./fit
import ./pulse { Pulse }
import ./reflections { Reflection }
import ./setup { Setup }
import ./survey { Survey }

// All that comes before the first listed fault. On a good lead, that's nothing.
pub data Wear {
  changes: List<Reflection> = [],  // The first of the changes: worn spots, and their side effects.
  dimming: Dimming = Dimming {},   // What those leave of the pulse.
}

pub fn find(evidence: Evidence) -> Wear {
  spec changes = evidence.changes
  claim result.changes.size <= changes.size, result.changes == changes[..result.changes.size]
  claim if not result.changes.is_empty() { evidence.setup.is_in_lead(changes[0].latest) }
  claim result.is_plausible(changes, evidence.survey, evidence.setup)

  var wear = Wear {}
  for index, change in evidence.changes {
    invariant wear.dimming.spots.sum(spot => spot.reflection.strength)
      <= lead_strength(changes[..index], evidence.setup)
    invariant wear.is_plausible(changes, evidence.survey, evidence.setup)

    if wear.explains(change, evidence) {
      wear.dimming.add_side_effect(change, evidence)
    } else if is_worn_spot(change, wear.dimming, evidence) {
      wear.dimming.add_fault(change, evidence)
    } else {
      break
    }

    wear.changes.push(change)
  }

  wear
}

// The rest of the changes, of which the first is a fault to list.
pub fn Wear.unexplained(self, evidence: Evidence) -> [Reflection] {
  evidence.changes[@changes.size..]
}

// Each change that's put down to wear is one that wear could cause. `all` are all the changes.
pub spec fn Wear.is_plausible(self, all: [Reflection], survey: Survey, setup: Setup) -> Bool {
  every change in @changes {
    may_be_worn(change, lead_strength(all, setup), survey, setup)
  }
}

// The strengths of those of these changes that are in the lead, added up.
spec fn lead_strength(changes: [Reflection], setup: Setup) -> Int {
  changes.sum(change => if setup.is_in_lead(change.latest) { change.strength } else { 0 })
}

// All of a change is in the lead, or else it's where the lead's wear can show. That's at one of the
// reference's echoes, or past its end and no stronger than that end's bounce off the lead.
spec fn may_be_worn(change: Reflection, in_lead: Int, survey: Survey, setup: Setup) -> Bool {
  setup.is_in_lead(change.latest)
    or survey.has_echo_at(change, setup)
    or (survey.end is some(end)
      and change.earliest > end.latest
      and 1000 * change.strength <= in_lead * end.strength)
}

// A fault in the test lead is only wear if it returns less than a quarter. The small margin keeps
// rounding from letting by one that returns just that.
const wear_share = 0.25 - 1e-9

// The echoes that are close to a fault are added to it, since they may have cancelled or dimmed a
// part of it.
pub fn is_worn_spot(change: Reflection, before: Dimming, evidence: Evidence) -> Bool {
  claim if result { evidence.setup.is_in_lead(change.latest) }

  if evidence.setup.range(change).far >= 0 { return false }
  strength = (evidence.changes + evidence.survey.reflections)
    .filter(one => evidence.are_close(change, one))
    .sum(one => one.strength + one.opposed)
  before.returned_share(Reflection { ..change, strength }, evidence) < wear_share
}

fn Wear.explains(self, change: Reflection, evidence: Evidence) -> Bool {
  not @changes.is_empty()
    and (@explains_bounce(change, evidence.survey)
      or @explains_shadow(change, evidence)
      or @dimming.explains_growth(change, evidence))
}

// The wear sends a part of the end's echo out again, and what comes back shows past that end.
fn Wear.explains_bounce(self, change: Reflection, survey: Survey) -> Bool {
  end = survey.end else return false
  survey.is_past_end(change)
    and echoes.full_strength * change.strength <= @dimming.strength() * end.strength
}

// The connectors behind wear are called healthy, so its shadows get too little leeway to hide a
// break in. The end gets a quarter, since wear that's under the threshold dims it too.
fn Wear.explains_shadow(self, change: Reflection, evidence: Evidence) -> Bool {
  claim if result { evidence.survey.has_echo_at(change, evidence.setup) }

  Evidence { survey, setup, threshold, .. } = evidence
  survey.reflections.any(original => {
    if not change.opposes(original, setup.pulse.width) { return false }
    expected =
      (@dimming.passing() * F64(original.strength)).round().to_int() else panic("it's no stronger")
    least = if survey.end == original {
      3 * expected / 4 + 1
    } else {
      max(expected - threshold + 1, 0)
    }

    change.opposed <= original.opposed and original.strength - change.strength >= least
  })
}

// Echoes that the wear dims are found just as they would be on a good lead at this threshold.
pub fn Wear.raised(self, threshold: Threshold) -> Threshold {
  (F64(threshold) / @dimming.passing()).ceil().to_int(threshold, echoes.max_threshold)
    else panic("wear reaches the threshold, and lets through over twice what it returns")
}

// Whether a change could be one of the reference's echoes, dimmed by more wear than was found.
pub fn could_be_missed_wear(change: Reflection, evidence: Evidence) -> Bool {
  evidence.setup.cable.lead > 0
    and evidence.comparable.any(original => change.weakens(original, evidence.setup.pulse.width))
}

// The pulse and the least that a break returns, less a little that the fit's delay can take up.
const pulse_and_break = 1450

// Lining up takes a part of any echo that overlaps the pulse for gain. Upright wear there could be
// the rest of a break, if it and the fitted `gain` add up to one at the least gain that's allowed.
pub fn Wear.could_be_rest_of_break(self, sent: Pulse, gain: Int) -> Bool {
  @changes.any(
    change => change.echo.at <= sent.start + sent.shape.size
      and change.echo.polarity() is :upright
      and gain * (echoes.full_strength + change.strength) >= fit.min_gain * pulse_and_break
  )
}
