import ./cable { Loss }
import ./echoes { Echo }

// Each sample is just about 10 cm, and the pulse is sent at sample 10.
fn car(loss: Loss = 0) -> Setup {
  Setup {
    cable: Cable { rate: 1000, velocity: 0.667, loss },
    pulse: Pulse { start: 10, shape: [50, 100, 50], width: 3 },
    connectors: connectors.parse("2 door\n6 seat") catch _ { panic("the list is valid") },
  }
}

fn at(metres: Size, strength: Int) -> Reflection {
  Reflection(Echo { at: 10 + 10 * metres, strength }, 3)
}

fn kinds(changes: [Reflection], healthy: [Reflection] = [], setup: Setup = car()) -> List<Kind> {
  diagnose(changes, healthy, setup).map(fault => fault.kind)
}

expect kinds([at(2, 500)]) == [:full_break]
expect kinds([at(2, 499)]) == [:poor_connector]
expect kinds([at(3, 499)]) == [:damaged_wire]
expect kinds([at(2, -500)]) == [:full_short]
expect kinds([at(2, -499)]) == [:partial_short]

test "a fault has a distance, a range and an access point" {
  fault = diagnose([at(5, 900)], [], car())[0]
  expect fault.distance == 5
  expect fault.range == Range { near: 4.65, far: 5.36 }
  expect fault.access_point.name == "seat"
}

test "nothing is diagnosed behind a full break or short" {
  expect kinds([at(2, each(900, -900)), at(4, 400), at(6, -900)]).size == 1
}

test "a break that's dimmed by a poor connector is still a break" {
  expect kinds([at(2, 400), at(4, 360)]) == [:poor_connector, :full_break]
  expect kinds([at(2, 400), at(4, 100)]) == [:poor_connector, :damaged_wire]
}

test "a break that's dimmed by the cable is still a break" {
  expect kinds([at(10, 300)], setup: car(loss: 0.5)) == [:full_break]
}

test "a dimmed open end and the bounces after it aren't faults" {
  expect kinds([at(2, 300), at(8, -510), at(14, 150)], [at(8, 1000)]) == [:poor_connector]
}

test "a fault where the reference has an echo is reported if dimming can't explain it" {
  expect kinds([at(6, -60)], [at(6, 80)]) == [:partial_short]
  expect kinds([at(2, 300), at(6, 60)], [at(6, 80)]) == [:poor_connector, :poor_connector]
  expect kinds([at(2, 300), at(6, -490)], [at(6, 80)]) == [:poor_connector, :full_short]
}
