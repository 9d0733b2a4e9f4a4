// Says what each reflection most likely is, and where.
import ./cable { Cable, Metres, Range }
import ./connectors { Connector, Connectors }
import ./echoes { Echo, Polarity, Threshold }
import ./pulse { Pulse }
import ./reflections { Reflection }
import ./survey { Survey }
import ./wear { Spot, Wear }

// An upright echo means that the impedance rises, and an inverted one that it falls. A fault blocks
// the cable if too little of the pulse gets past it to test the rest.
pub table Kind   | polarity: Polarity | blocks: Bool | label: Str {
  full_break     | :upright           | true         | "full break"
  poor_connector | :upright           | false        | "poor connector"
  damaged_wire   | :upright           | false        | "damaged wire"
  full_short     | :inverted          | true         | "full short"
  partial_short  | :inverted          | false        | "partial short"
}

table likely_kind(polarity: Polarity, blocks: Bool, is_at_connector: Bool) -> Kind {
  :upright  | true  | _     => :full_break
  :upright  | false | true  => :poor_connector
  :upright  | false | false => :damaged_wire
  :inverted | true  | _     => :full_short
  :inverted | false | _     => :partial_short
}

// A fault blocks the cable if it returns this share of what reaches it.
pub const blocking_share = 0.5

// A fault in the test lead is only wear if it returns less than a quarter. The small margin keeps
// rounding from letting by one that returns just that.
const wear_share = 0.25 - 1e-9

pub type Fault {
  pub readonly kind: Kind,
  pub readonly reflection: Reflection,
  pub readonly distance: Metres,
  pub readonly range: Range,
  pub readonly access_point: Connector,
  pub readonly is_at_splice: Bool,
  pub readonly is_at_tester: Bool,
}
  claim @kind.polarity == @reflection.echo.polarity()

// Whether its whole range lies before the car's plug.
pub fn Fault.is_in_lead(self) -> Bool { @range.far < 0 }

pub proof fn opposite_echoes_never_share_a_diagnosis(a: Fault, b: Fault) {
  claim if a.reflection.echo.strength > 0 and b.reflection.echo.strength < 0 {
    a.kind.label != b.kind.label
  }
}

// All that's known about the cable, apart from its reflections.
pub data Setup { cable: Cable, pulse: Pulse, connectors: Connectors }

pub fn Setup.distance(self, reflection: Reflection) -> Metres {
  @cable.distance(reflection.echo.at - @pulse.start)
}

// The fault's likely distance is its echo's, to the centimetre, and its access point is the nearest
// to that on the list.
pub spec fn Setup.places(self, fault: Fault) -> Bool {
  (likely, delay) = (fault.distance.units, fault.reflection.echo.at - @pulse.start)
  gap = (fault.access_point.distance.units - likely).abs()
  @cable.compare(likely - 1, delay, 100) < 0 < @cable.compare(likely + 1, delay, 100)
    and @connectors.has(fault.access_point)
    and every other in @connectors { gap <= (other.distance.units - likely).abs() }
}

// An echo that starts anywhere that the reflection allows for comes from within the range.
pub spec fn Setup.covers(self, range: Range, reflection: Reflection) -> Bool {
  every at in reflection.earliest..=reflection.latest { @cable.covers(range, at - @pulse.start) }
}

pub fn Setup.range(self, reflection: Reflection) -> Range {
  claim @covers(result, reflection)
  claim @cable.is_before(result.near, reflection.earliest - @pulse.start)
  claim @cable.compare(result.near.units + 1, reflection.earliest - @pulse.start, 97) > 0

  @cable.range(reflection.earliest - @pulse.start, reflection.latest - @pulse.start)
}

// The share of a reflection's echo that the cable's own loss leaves.
pub fn Setup.round_trip_share(self, reflection: Reflection) -> F64 {
  @cable.round_trip_share(@distance(reflection))
}

// An echo that starts at this sample comes from before the plug, even if the pulse is 3% fast.
pub spec fn Setup.is_in_lead(self, at: Int) -> Bool {
  @cable.compare(0, at - @pulse.start, 103) > 0
}

// The strengths of those of these changes that are in the lead, added up.
pub spec fn Setup.lead_strength(self, changes: [Reflection]) -> Int {
  changes.sum(change => if @is_in_lead(change.latest) { change.strength } else { 0 })
}

// All of a change is in the lead, or else it's where the lead's wear can show. That's at one of the
// reference's echoes, or past its end and no stronger than that end's bounce off the lead.
pub spec fn Setup.may_be_worn(
  self,
  change: Reflection,
  lead_strength: Int,
  survey: Survey,
) -> Bool {
  @is_in_lead(change.latest)
    or is_at_own_echo(change, survey, @pulse)
    or (survey.end is some(end)
      and change.earliest > end.latest
      and 1000 * change.strength <= lead_strength * end.strength)
}

spec fn is_at_own_echo(change: Reflection, survey: Survey, pulse: Pulse) -> Bool {
  any original in survey.reflections {
    (change.echo.at - original.echo.at).abs() <= pulse.width + 1
  }
}

pub data Diagnosis {
  faults: List<Fault>,  // Those to list, which leaves out the test lead's wear.
  worn: Size,           // How many of the changes, from the first, are down to that wear.
  wear: Wear,
}

// Finds the faults in order of distance, as far as the first that blocks the cable. What comes
// back after that is the pulse bouncing, or the lack of an echo that the reference had.
//
// `changes` are the reflections in the difference, and `survey` has the reference's own.
// `heard` has those too, measured as the changes are, without any echo under the threshold.
pub fn diagnose(
  changes: [Reflection],
  survey: Survey,
  heard: [Reflection],
  setup: Setup,
  threshold: Threshold,
) -> Diagnosis {
  claim result.worn <= changes.size, result.faults.is_empty() == (result.worn == changes.size)
  claim if result.worn < changes.size { result.faults[0].reflection == changes[result.worn] }
  claim if result.worn > 0 { setup.is_in_lead(changes[0].latest) }
  spec in_lead = setup.lead_strength(changes)
  claim every change in changes[..result.worn] { setup.may_be_worn(change, in_lead, survey) }
  claim every fault in result.faults {
    fault.access_point == connectors.nearest(setup.connectors, fault.distance)
  }

  claim every fault in result.faults { setup.places(fault) }
  claim every fault in result.faults {
    changes.has(fault.reflection) and setup.covers(fault.range, fault.reflection)
  }

  splices = survey.splices_among(heard)
  var found = List<Fault>(), listed = List<Fault>(), worn = changes.size
  var worn_lead = Wear {}
  var wear_strength = 0  // That of the wear's echoes, added up.
  var passing = 1.0  // The share of an echo that gets through the faults so far, out and back.
  var lost = List<Echo>()  // The splices that a fault cancels,
  var maybe_lost = List<Echo>()  // and those that any change does, even one taken for a shadow.
  for index, change in changes {
    invariant if listed.is_empty() {
      worn == changes.size
    } else {
      worn < index and listed[0].reflection == changes[worn]
    }

    invariant index == 0 or worn == 0 or setup.is_in_lead(changes[0].latest)
    invariant wear_strength <= setup.lead_strength(changes[..index])
    invariant every i in 0..min(index, worn) { setup.may_be_worn(changes[i], in_lead, survey) }

    is_side_effect = if listed.is_empty() {
      is_bounce_off_wear(change, wear_strength, survey)
        or is_shadow_of_wear(change, passing, survey, setup.pulse, threshold)
    } else {
      survey.is_past_end(change) or is_shadow(change, found, survey, setup.pulse, threshold)
    }

    // A splice that only may be lost explains no more growth than the faults would let by.
    is_explained = not found.is_empty()
      and (is_side_effect
        or is_growth(change, lost, 1.0, survey, setup, threshold)
        or is_growth(change, maybe_lost, passing, survey, setup, threshold))

    // A branch that has come off just cancels its splice's echo.
    cancelled = splices.first_where(splice => change.cancels(splice, setup.pulse.width))?.echo
    if cancelled is some(splice) { maybe_lost.push(splice) }
    if is_explained { continue }

    share = returned_share(change, passing, lost, survey, setup)
    fault = describe(change, share >= blocking_share, survey, setup)
    found.push(fault)
    is_wear = fault.is_in_lead()
      and not fault.kind.blocks
      and not returns_a_quarter(change, changes, passing, lost, survey, setup)
    prove if is_wear { setup.is_in_lead(change.latest) }
    if is_wear {
      wear_strength += change.strength
    } else {
      if listed.is_empty() { worn = index }
      listed.push(fault)
    }

    if fault.kind.blocks { break }
    if cancelled is some(splice) {
      lost.push(splice)
    } else {
      passing *= (1.0 - share) * (1.0 - share)
    }

    if listed.is_empty() { worn_lead.spots.push(Spot { echo: change.echo, passing }) }
  }

  Diagnosis { faults: listed, worn, wear: worn_lead }
}

// Whether a fault returns a quarter of what reaches it, with the echoes that are close to it added.
// Those may have cancelled or dimmed a part of it.
fn returns_a_quarter(
  change: Reflection,
  changes: [Reflection],
  passing: F64,
  lost: [Echo],
  survey: Survey,
  setup: Setup,
) -> Bool {
  strength = (changes + survey.reflections)
    .filter(one => reflections.are_close(change.echo, one.echo, setup.pulse.width))
    .sum(one => one.strength + one.opposed)
  returned_share(Reflection { ..change, strength }, passing, lost, survey, setup) >= wear_share
}

// How much of the pulse that reached this place came back from it.
fn returned_share(
  change: Reflection,
  passing: F64,
  lost: [Echo],
  survey: Survey,
  setup: Setup,
) -> F64 {
  of_what_splices_leave = F64(change.strength) / survey.strength_at(change.echo, setup, lost)
  of_what_splices_leave / (passing * setup.round_trip_share(change))
}

// A lost splice no longer dims the reference's echoes behind it, and each then shows in the
// difference, the same way up. `passing` is the share of such an echo that's taken to get through
// the faults.
fn is_growth(
  change: Reflection,
  lost: [Echo],
  passing: F64,
  survey: Survey,
  setup: Setup,
  threshold: Threshold,
) -> Bool {
  claim if result { is_at_own_echo(change, survey, setup.pulse) }

  not lost.is_empty()
    and survey.reflections.any(
      original => reflections.are_close(change.echo, original.echo, setup.pulse.width)
        and change.echo.polarity() == original.echo.polarity()
        and survey.undimmed(original, lost, setup) is some(grown)
        and F64(original.strength + change.strength - threshold) <= passing * grown
    )
}

// A fault dims the reference's echoes behind it, and each then shows in the difference, upside
// down. The end may lose any amount, since what absorbs its echo needn't be at the end.
fn is_shadow(
  change: Reflection,
  before: [Fault],
  survey: Survey,
  pulse: Pulse,
  threshold: Threshold,
) -> Bool {
  survey.reflections.any(
    original => reflections.are_close(change.echo, original.echo, pulse.width)
      and change.echo.polarity() != original.echo.polarity()
      and original.strength - change.strength
        >= if survey.end == original { 0 } else { least_left(original, before, threshold) }
  )
}

// The wear sends a part of the end's echo out again, and what comes back shows past that end.
fn is_bounce_off_wear(change: Reflection, wear_strength: Int, survey: Survey) -> Bool {
  end = survey.end else return false
  survey.is_past_end(change)
    and echoes.full_strength * change.strength <= wear_strength * end.strength
}

// The connectors behind wear are called healthy, so its shadows get too little leeway to hide a
// break in. The end gets a quarter, since wear that's under the threshold dims it too.
fn is_shadow_of_wear(
  change: Reflection,
  passing: F64,
  survey: Survey,
  pulse: Pulse,
  threshold: Threshold,
) -> Bool {
  claim if result { is_at_own_echo(change, survey, pulse) }

  survey.reflections.any(original => {
    left = original.strength - change.strength
    expected = (passing * F64(original.strength)).round().to_int() else panic("it's no stronger")
    least = if survey.end == original {
      3 * expected / 4 + 1
    } else {
      max(expected - threshold + 1, 0)
    }

    change.opposes(original, pulse.width) and change.opposed <= original.opposed and left >= least
  })
}

// The least that these faults can leave of an echo behind them, along with one more that's
// just too faint to be found. Whatever the cable's real loss, a full break in a fault's place would
// be as strong as the echo that passes it, and that limits the fault's share.
fn least_left(original: Reflection, before: [Fault], threshold: Threshold) -> Int {
  var left = original.strength
  for fault in before { left = dimmed(left, fault.reflection.strength) }
  dimmed(left, threshold)
}

// What's left of an echo behind a fault that returns this much of it.
fn dimmed(strength: Int, returned: Int) -> Int {
  if returned < strength { (strength - returned).pow(2) / strength } else { 0 }
}

fn describe(reflection: Reflection, blocks: Bool, survey: Survey, setup: Setup) -> Fault {
  distance = setup.distance(reflection)
  range = setup.range(reflection)
  is_at_connector = setup.connectors.any(connector => range.has(connector.distance))
  Fault {
    kind: likely_kind(reflection.echo.polarity(), blocks, is_at_connector),
    reflection,
    distance,
    range,
    access_point: connectors.nearest(setup.connectors, distance),
    is_at_splice: survey.is_at_splice(reflection.echo, setup),
    is_at_tester: range.near + setup.cable.lead == 0,
  }
}
