// Says where on the cable a reflection comes from.
import ./cable { Cable, Metres, Range }
import ./connectors { Connectors }
import ./pulse { Pulse }
import ./reflections { Reflection }

// All that's known about the cable, apart from its reflections.
pub data Setup { cable: Cable, pulse: Pulse, connectors: Connectors }

pub fn Setup.distance(self, reflection: Reflection) -> Metres {
  @cable.distance(reflection.echo.at - @pulse.start)
}

// An echo that starts anywhere that the reflection allows for comes from within the range.
pub spec fn Setup.covers(self, range: Range, reflection: Reflection) -> Bool {
  every at in reflection.earliest..=reflection.latest { @cable.covers(range, at - @pulse.start) }
}

pub fn Setup.range(self, reflection: Reflection) -> Range {
  claim @covers(result, reflection)
  claim @cable.is_before(result.near, reflection.earliest - @pulse.start)
  claim @cable.compare(result.near.units + 1, reflection.earliest - @pulse.start, 97) > 0

  @cable.range(reflection.earliest - @pulse.start, reflection.latest - @pulse.start)
}

// The share of a reflection's echo that the cable's own loss leaves.
pub fn Setup.round_trip_share(self, reflection: Reflection) -> F64 {
  @cable.round_trip_share(@distance(reflection))
}

// An echo that starts at this sample comes from before the plug, even if the pulse is 3% fast.
pub spec fn Setup.is_in_lead(self, at: Int) -> Bool {
  @cable.compare(0, at - @pulse.start, 103) > 0
}
