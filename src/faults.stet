// Says what each reflection most likely is, and where.
import ./cable { Metres, Range }
import ./connectors { Connector }
import ./dimming { Dimming }
import ./echoes { Polarity, Threshold }
import ./evidence { Evidence }
import ./reflections { Reflection, blocking_share }
import ./setup { Setup }
import ./wear { Wear, is_worn_spot }

// An upright echo means that the impedance rises, and an inverted one that it falls. A fault blocks
// the cable if too little of the pulse gets past it to test the rest.
pub table Kind   | polarity: Polarity | blocks: Bool | label: Str {
  full_break     | :upright           | true         | "full break"
  poor_connector | :upright           | false        | "poor connector"
  damaged_wire   | :upright           | false        | "damaged wire"
  full_short     | :inverted          | true         | "full short"
  partial_short  | :inverted          | false        | "partial short"
}

table likely_kind(polarity: Polarity, blocks: Bool, is_at_connector: Bool) -> Kind {
  :upright  | true  | _     => :full_break
  :upright  | false | true  => :poor_connector
  :upright  | false | false => :damaged_wire
  :inverted | true  | _     => :full_short
  :inverted | false | _     => :partial_short
}

pub type Fault {
  pub readonly kind: Kind,
  pub readonly reflection: Reflection,
  pub readonly distance: Metres,
  pub readonly range: Range,
  pub readonly access_point: Connector,
  pub readonly is_at_splice: Bool,
  pub readonly is_at_tester: Bool,
}
  claim @kind.polarity == @reflection.echo.polarity()

// Whether its whole range lies before the car's plug.
pub fn Fault.is_in_lead(self) -> Bool { @range.far < 0 }

pub proof fn opposite_echoes_never_share_a_diagnosis(a: Fault, b: Fault) {
  claim if a.reflection.echo.strength > 0 and b.reflection.echo.strength < 0 {
    a.kind.label != b.kind.label
  }
}

// Its likely distance is its echo's, to the centimetre, and its access point is the nearest to that
// on the list.
pub spec fn Fault.is_placed_by(self, setup: Setup) -> Bool {
  (likely, delay) = (@distance.units, @reflection.echo.at - setup.pulse.start)
  gap = (@access_point.distance.units - likely).abs()
  setup.cable.compare(likely - 1, delay, 100) < 0 < setup.cable.compare(likely + 1, delay, 100)
    and setup.connectors.has(@access_point)
    and every other in setup.connectors { gap <= (other.distance.units - likely).abs() }
}

// Lists the faults among the changes that the wear doesn't explain, in order of distance. It stops
// at the horizon, or at the first that blocks the cable. What comes back after that is the pulse
// bouncing, or the lack of an echo that the reference had.
pub fn diagnose(evidence: Evidence, wear: Wear) -> List<Fault> {
  claim result.first()?.reflection == wear.unexplained(evidence).first()
  claim every fault in result {
    fault.access_point == connectors.nearest(evidence.setup.connectors, fault.distance)
  }

  claim every fault in result { fault.is_placed_by(evidence.setup) }
  claim every fault in result {
    evidence.changes.has(fault.reflection) and evidence.setup.covers(fault.range, fault.reflection)
  }

  changes = wear.unexplained(evidence)
  first = changes.first() else return []
  var listed: List<Fault> = [describe(first, wear.dimming, evidence)]
  var dimming = copy wear.dimming
  dimming.add_fault(first, evidence)
  for change in changes[1..] {
    if listed[listed.size - 1].kind.blocks or change.echo.at > evidence.horizon { break }
    if is_side_effect(change, dimming, evidence) {
      dimming.add_side_effect(change, evidence)
    } else {
      // There can be more wear behind a listed fault in the lead.
      if not is_worn_spot(change, dimming, evidence) {
        listed.push(describe(change, dimming, evidence))
      }

      dimming.add_fault(change, evidence)
    }
  }

  listed
}

// Whether the faults before a change explain it, once one of them has been listed.
fn is_side_effect(change: Reflection, before: Dimming, evidence: Evidence) -> Bool {
  evidence.survey.is_past_end(change)
    or is_shadow(change, before, evidence)
    or before.explains_growth(change, evidence)
}

// A fault dims the reference's echoes behind it, and each then shows in the difference, upside
// down. The end may lose any amount, since what absorbs its echo needn't be at the end.
fn is_shadow(change: Reflection, before: Dimming, evidence: Evidence) -> Bool {
  Evidence { survey, threshold, .. } = evidence
  survey.reflections.any(
    original => evidence.are_close(change, original)
      and change.echo.polarity() != original.echo.polarity()
      and original.strength - change.strength
        >= if survey.end == original { 0 } else { least_left(original, before, threshold) }
  )
}

// The least that these faults can leave of an echo behind them, along with one more that's
// just too faint to be found. Whatever the cable's real loss, a full break in a fault's place would
// be as strong as the echo that passes it, and that limits the fault's share.
fn least_left(original: Reflection, before: Dimming, threshold: Threshold) -> Int {
  var left = original.strength
  for spot in before.spots { left = dimmed(left, spot.reflection.strength) }
  dimmed(left, threshold)
}

// What's left of an echo behind a fault that returns this much of it.
fn dimmed(strength: Int, returned: Int) -> Int {
  if returned < strength { (strength - returned).pow(2) / strength } else { 0 }
}

fn describe(reflection: Reflection, before: Dimming, evidence: Evidence) -> Fault {
  Evidence { survey, setup, .. } = evidence
  blocks = before.returned_share(reflection, evidence) >= blocking_share
  distance = setup.distance(reflection)
  range = setup.range(reflection)
  is_at_connector = setup.connectors.any(connector => range.has(connector.distance))
  Fault {
    kind: likely_kind(reflection.echo.polarity(), blocks, is_at_connector),
    reflection,
    distance,
    range,
    access_point: connectors.nearest(setup.connectors, distance),
    is_at_splice: survey.is_at_splice(reflection.echo, setup),
    is_at_tester: range.near + setup.cable.lead == 0,
  }
}
