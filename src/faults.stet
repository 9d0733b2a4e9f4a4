// Says what each reflection most likely is, and where.
import ./cable { Cable, Metres, Range }
import ./connectors { Connector, Connectors }
import ./echoes { Polarity }
import ./pulse { Pulse }
import ./reflections { Reflection }

// An upright echo means that the impedance rises, and an inverted one that it falls. A fault blocks
// the cable if too little of the pulse gets past it to test the rest.
pub table Kind   | polarity: Polarity | blocks: Bool | label: Str {
  full_break     | :upright           | true         | "full break"
  poor_connector | :upright           | false        | "poor connector"
  damaged_wire   | :upright           | false        | "damaged wire"
  full_short     | :inverted          | true         | "full short"
  partial_short  | :inverted          | false        | "partial short"
}

table likely_kind(polarity: Polarity, blocks: Bool, is_at_connector: Bool) -> Kind {
  :upright  | true  | _     => :full_break
  :upright  | false | true  => :poor_connector
  :upright  | false | false => :damaged_wire
  :inverted | true  | _     => :full_short
  :inverted | false | _     => :partial_short
}

// A fault blocks the cable if it returns this share of what reaches it.
pub const blocking_share = 0.5

pub type Fault {
  pub readonly kind: Kind,
  pub readonly reflection: Reflection,
  pub readonly distance: Metres,
  pub readonly range: Range,
  pub readonly access_point: Connector,
}
  claim @kind.polarity == @reflection.echo.polarity()

pub proof fn opposite_echoes_never_share_a_diagnosis(a: Fault, b: Fault) {
  claim if a.reflection.echo.strength > 0 and b.reflection.echo.strength < 0 {
    a.kind.label != b.kind.label
  }
}

// All that's known about the cable, apart from its reflections.
pub data Setup { cable: Cable, pulse: Pulse, connectors: Connectors }

pub fn Setup.distance(self, reflection: Reflection) -> Metres {
  @cable.distance(reflection.echo.at - @pulse.start)
}

pub fn Setup.range(self, reflection: Reflection) -> Range {
  @cable.range(reflection.earliest - @pulse.start, reflection.latest - @pulse.start)
}

// Returns the faults in order of distance, as far as the first that blocks the cable. What comes
// back after that is the pulse bouncing, or the lack of an echo that the reference had.
//
// `changes` are the reflections in the difference, and `healthy` are the reference's own.
pub fn diagnose(changes: [Reflection], healthy: [Reflection], setup: Setup) -> List<Fault> {
  claim result.is_empty() == changes.is_empty()
  claim every fault in result {
    fault.access_point == connectors.nearest(setup.connectors, fault.distance)
  }

  end = far_end(healthy, setup)
  var found = List<Fault>()
  var passing = 1.0  // The share of an echo that gets through the faults so far, out and back.
  for change in changes {
    is_past_end = end is some(last) and change.earliest > last.latest
    if not found.is_empty() and (is_past_end or is_shadow(change, healthy, setup.pulse)) {
      continue
    }

    share = returned_share(change, passing, setup)
    fault = describe(change, share >= blocking_share, setup)
    found.push(fault)
    if fault.kind.blocks { break }
    passing *= (1.0 - share) * (1.0 - share)
  }

  found
}

// Returns the open or shorted end that stops the pulse even in the reference, if there is one.
pub fn far_end(healthy: [Reflection], setup: Setup) -> read Reflection? {
  healthy.first_where(reflection => returned_share(reflection, 1.0, setup) >= blocking_share)
}

// Whether a change just cancels the echo of the reference's far end. Something now absorbs the
// pulse without an echo of its own, and that could be anywhere along the cable.
pub fn is_lost_end(change: Reflection, healthy: [Reflection], setup: Setup) -> Bool {
  end = far_end(healthy, setup) else return false
  (change.echo.at - end.echo.at).abs() <= setup.pulse.width / 4 + 1
    and change.echo.polarity() != end.echo.polarity()
    and (change.strength - end.strength).abs() <= end.strength / 4
}

// How much of the pulse that reached this place came back from it.
fn returned_share(reflection: Reflection, passing: F64, setup: Setup) -> F64 {
  of_all_sent = F64(reflection.strength) / F64(echoes.full_strength)
  of_all_sent / (passing * setup.cable.round_trip_share(setup.distance(reflection)))
}

// A fault dims the healthy echoes behind it, and each then shows in the difference, upside down.
fn is_shadow(change: Reflection, healthy: [Reflection], pulse: Pulse) -> Bool {
  healthy.any(
    original => reflections.are_close(change.echo, original.echo, pulse.width)
      and change.echo.polarity() != original.echo.polarity()
      and change.strength <= original.strength
  )
}

fn describe(reflection: Reflection, blocks: Bool, setup: Setup) -> Fault {
  distance = setup.distance(reflection)
  range = setup.range(reflection)
  is_at_connector = setup.connectors.any(connector => range.has(connector.distance))
  Fault {
    kind: likely_kind(reflection.echo.polarity(), blocks, is_at_connector),
    reflection,
    distance,
    range,
    access_point: connectors.nearest(setup.connectors, distance),
  }
}
