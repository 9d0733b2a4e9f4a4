// Says what each reflection most likely is, and where.
import ./cable { Metres, Range }
import ./connectors { Connector }
import ./echoes { Echo, Polarity, Threshold }
import ./evidence { Evidence }
import ./pulse { Pulse }
import ./reflections { Reflection, blocking_share }
import ./setup { Setup }
import ./survey { Survey }
import ./wear { Spot, Wear }

// An upright echo means that the impedance rises, and an inverted one that it falls. A fault blocks
// the cable if too little of the pulse gets past it to test the rest.
pub table Kind   | polarity: Polarity | blocks: Bool | label: Str {
  full_break     | :upright           | true         | "full break"
  poor_connector | :upright           | false        | "poor connector"
  damaged_wire   | :upright           | false        | "damaged wire"
  full_short     | :inverted          | true         | "full short"
  partial_short  | :inverted          | false        | "partial short"
}

table likely_kind(polarity: Polarity, blocks: Bool, is_at_connector: Bool) -> Kind {
  :upright  | true  | _     => :full_break
  :upright  | false | true  => :poor_connector
  :upright  | false | false => :damaged_wire
  :inverted | true  | _     => :full_short
  :inverted | false | _     => :partial_short
}

// A fault in the test lead is only wear if it returns less than a quarter. The small margin keeps
// rounding from letting by one that returns just that.
const wear_share = 0.25 - 1e-9

pub type Fault {
  pub readonly kind: Kind,
  pub readonly reflection: Reflection,
  pub readonly distance: Metres,
  pub readonly range: Range,
  pub readonly access_point: Connector,
  pub readonly is_at_splice: Bool,
  pub readonly is_at_tester: Bool,
}
  claim @kind.polarity == @reflection.echo.polarity()

// Whether its whole range lies before the car's plug.
pub fn Fault.is_in_lead(self) -> Bool { @range.far < 0 }

pub proof fn opposite_echoes_never_share_a_diagnosis(a: Fault, b: Fault) {
  claim if a.reflection.echo.strength > 0 and b.reflection.echo.strength < 0 {
    a.kind.label != b.kind.label
  }
}

// Its likely distance is its echo's, to the centimetre, and its access point is the nearest to that
// on the list.
pub spec fn Fault.is_placed_by(self, setup: Setup) -> Bool {
  (likely, delay) = (@distance.units, @reflection.echo.at - setup.pulse.start)
  gap = (@access_point.distance.units - likely).abs()
  setup.cable.compare(likely - 1, delay, 100) < 0 < setup.cable.compare(likely + 1, delay, 100)
    and setup.connectors.has(@access_point)
    and every other in setup.connectors { gap <= (other.distance.units - likely).abs() }
}

// The strengths of those of these changes that are in the lead, added up.
pub spec fn lead_strength(changes: [Reflection], setup: Setup) -> Int {
  changes.sum(change => if setup.is_in_lead(change.latest) { change.strength } else { 0 })
}

// All of a change is in the lead, or else it's where the lead's wear can show. That's at one of the
// reference's echoes, or past its end and no stronger than that end's bounce off the lead.
pub spec fn may_be_worn(change: Reflection, in_lead: Int, survey: Survey, setup: Setup) -> Bool {
  setup.is_in_lead(change.latest)
    or is_at_own_echo(change, survey, setup.pulse)
    or (survey.end is some(end)
      and change.earliest > end.latest
      and 1000 * change.strength <= in_lead * end.strength)
}

spec fn is_at_own_echo(change: Reflection, survey: Survey, pulse: Pulse) -> Bool {
  any original in survey.reflections {
    (change.echo.at - original.echo.at).abs() <= pulse.width + 1
  }
}

pub data Diagnosis {
  faults: List<Fault>,  // Those to list, which leaves out the test lead's wear.
  worn: Size,           // How many of the changes, from the first, are down to that wear.
  wear: Wear,
}

// Finds the faults in order of distance, as far as the first that blocks the cable. What comes
// back after that is the pulse bouncing, or the lack of an echo that the reference had.
pub fn diagnose(evidence: Evidence) -> Diagnosis {
  claim result.worn <= evidence.changes.size,
    result.faults.is_empty() == (result.worn == evidence.changes.size)
  claim if result.worn < evidence.changes.size {
    result.faults[0].reflection == evidence.changes[result.worn]
  }

  claim if result.worn > 0 { evidence.setup.is_in_lead(evidence.changes[0].latest) }
  spec in_lead = lead_strength(evidence.changes, evidence.setup)
  claim every change in evidence.changes[..result.worn] {
    may_be_worn(change, in_lead, evidence.survey, evidence.setup)
  }

  claim every fault in result.faults {
    fault.access_point == connectors.nearest(evidence.setup.connectors, fault.distance)
  }

  claim every fault in result.faults { fault.is_placed_by(evidence.setup) }
  claim every fault in result.faults {
    evidence.changes.has(fault.reflection) and evidence.setup.covers(fault.range, fault.reflection)
  }

  Evidence { changes, survey, setup, threshold, .. } = evidence
  var found = List<Fault>(), listed = List<Fault>(), worn = changes.size
  var worn_lead = Wear {}
  var wear_strength = 0  // That of the wear's echoes, added up.
  var passing = 1.0  // The share of an echo that gets through the faults so far, out and back.
  var lost = List<Echo>()  // The splices that a fault cancels,
  var maybe_lost = List<Echo>()  // and those that any change does, even one taken for a shadow.
  for index, change in changes {
    invariant if listed.is_empty() {
      worn == changes.size
    } else {
      worn < index and listed[0].reflection == changes[worn]
    }

    invariant index == 0 or worn == 0 or setup.is_in_lead(changes[0].latest)
    invariant wear_strength <= lead_strength(changes[..index], setup)
    invariant every i in 0..min(index, worn) { may_be_worn(changes[i], in_lead, survey, setup) }

    is_side_effect = if listed.is_empty() {
      is_bounce_off_wear(change, wear_strength, survey)
        or is_shadow_of_wear(change, passing, survey, setup.pulse, threshold)
    } else {
      survey.is_past_end(change) or is_shadow(change, found, survey, setup.pulse, threshold)
    }

    // A splice that only may be lost explains no more growth than the faults would let by.
    is_explained = not found.is_empty()
      and (is_side_effect
        or is_growth(change, lost, 1.0, survey, setup, threshold)
        or is_growth(change, maybe_lost, passing, survey, setup, threshold))

    cancelled = evidence.splice_cancelled_by(change)
    if cancelled is some(splice) { maybe_lost.push(splice) }
    if is_explained { continue }

    share = returned_share(change, passing, lost, survey, setup)
    fault = describe(change, share >= blocking_share, survey, setup)
    found.push(fault)
    is_wear = fault.is_in_lead()
      and not fault.kind.blocks
      and not returns_a_quarter(change, changes, passing, lost, survey, setup)
    prove if is_wear { setup.is_in_lead(change.latest) }
    if is_wear {
      wear_strength += change.strength
    } else {
      if listed.is_empty() { worn = index }
      listed.push(fault)
    }

    if fault.kind.blocks { break }
    if cancelled is some(splice) {
      lost.push(splice)
    } else {
      passing *= (1.0 - share) * (1.0 - share)
    }

    if listed.is_empty() { worn_lead.spots.push(Spot { echo: change.echo, passing }) }
  }

  Diagnosis { faults: listed, worn, wear: worn_lead }
}

// Whether a fault returns a quarter of what reaches it, with the echoes that are close to it added.
// Those may have cancelled or dimmed a part of it.
fn returns_a_quarter(
  change: Reflection,
  changes: [Reflection],
  passing: F64,
  lost: [Echo],
  survey: Survey,
  setup: Setup,
) -> Bool {
  strength = (changes + survey.reflections)
    .filter(one => reflections.are_close(change.echo, one.echo, setup.pulse.width))
    .sum(one => one.strength + one.opposed)
  returned_share(Reflection { ..change, strength }, passing, lost, survey, setup) >= wear_share
}

// How much of the pulse that reached this place came back from it.
fn returned_share(
  change: Reflection,
  passing: F64,
  lost: [Echo],
  survey: Survey,
  setup: Setup,
) -> F64 {
  of_what_splices_leave = F64(change.strength) / survey.strength_at(change.echo, setup, lost)
  of_what_splices_leave / (passing * setup.round_trip_share(change))
}

// A lost splice no longer dims the reference's echoes behind it, and each then shows in the
// difference, the same way up. `passing` is the share of such an echo that's taken to get through
// the faults.
fn is_growth(
  change: Reflection,
  lost: [Echo],
  passing: F64,
  survey: Survey,
  setup: Setup,
  threshold: Threshold,
) -> Bool {
  claim if result { is_at_own_echo(change, survey, setup.pulse) }

  not lost.is_empty()
    and survey.reflections.any(
      original => reflections.are_close(change.echo, original.echo, setup.pulse.width)
        and change.echo.polarity() == original.echo.polarity()
        and survey.undimmed(original, lost, setup) is some(grown)
        and F64(original.strength + change.strength - threshold) <= passing * grown
    )
}

// A fault dims the reference's echoes behind it, and each then shows in the difference, upside
// down. The end may lose any amount, since what absorbs its echo needn't be at the end.
fn is_shadow(
  change: Reflection,
  before: [Fault],
  survey: Survey,
  pulse: Pulse,
  threshold: Threshold,
) -> Bool {
  survey.reflections.any(
    original => reflections.are_close(change.echo, original.echo, pulse.width)
      and change.echo.polarity() != original.echo.polarity()
      and original.strength - change.strength
        >= if survey.end == original { 0 } else { least_left(original, before, threshold) }
  )
}

// The wear sends a part of the end's echo out again, and what comes back shows past that end.
fn is_bounce_off_wear(change: Reflection, wear_strength: Int, survey: Survey) -> Bool {
  end = survey.end else return false
  survey.is_past_end(change)
    and echoes.full_strength * change.strength <= wear_strength * end.strength
}

// The connectors behind wear are called healthy, so its shadows get too little leeway to hide a
// break in. The end gets a quarter, since wear that's under the threshold dims it too.
fn is_shadow_of_wear(
  change: Reflection,
  passing: F64,
  survey: Survey,
  pulse: Pulse,
  threshold: Threshold,
) -> Bool {
  claim if result { is_at_own_echo(change, survey, pulse) }

  survey.reflections.any(original => {
    left = original.strength - change.strength
    expected = (passing * F64(original.strength)).round().to_int() else panic("it's no stronger")
    least = if survey.end == original {
      3 * expected / 4 + 1
    } else {
      max(expected - threshold + 1, 0)
    }

    change.opposes(original, pulse.width) and change.opposed <= original.opposed and left >= least
  })
}

// The least that these faults can leave of an echo behind them, along with one more that's
// just too faint to be found. Whatever the cable's real loss, a full break in a fault's place would
// be as strong as the echo that passes it, and that limits the fault's share.
fn least_left(original: Reflection, before: [Fault], threshold: Threshold) -> Int {
  var left = original.strength
  for fault in before { left = dimmed(left, fault.reflection.strength) }
  dimmed(left, threshold)
}

// What's left of an echo behind a fault that returns this much of it.
fn dimmed(strength: Int, returned: Int) -> Int {
  if returned < strength { (strength - returned).pow(2) / strength } else { 0 }
}

fn describe(reflection: Reflection, blocks: Bool, survey: Survey, setup: Setup) -> Fault {
  distance = setup.distance(reflection)
  range = setup.range(reflection)
  is_at_connector = setup.connectors.any(connector => range.has(connector.distance))
  Fault {
    kind: likely_kind(reflection.echo.polarity(), blocks, is_at_connector),
    reflection,
    distance,
    range,
    access_point: connectors.nearest(setup.connectors, distance),
    is_at_splice: survey.is_at_splice(reflection.echo, setup),
    is_at_tester: range.near + setup.cable.lead == 0,
  }
}
