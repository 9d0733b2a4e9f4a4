import ./echoes { Echo }
import ./setup { car }
import ./survey { Survey }

fn at(metres: Size, strength: Int) -> Reflection {
  Reflection(Echo { at: 10 + 10 * metres, strength }, 3)
}

fn diagnosed(changes: [Reflection], own: [Reflection], setup: Setup) -> List<Fault> {
  survey = Survey(own, setup)
  splices = survey.splices_among(own)
  evidence = Evidence {
    setup,
    threshold: 50,
    horizon: 200,
    changes,
    survey,
    comparable: own,
    splices,
  }

  diagnose(evidence, wear.find(evidence))
}

fn kinds(changes: [Reflection], own: [Reflection] = [], setup: Setup = car()) -> List<Kind> {
  diagnosed(changes, own, setup).map(fault => fault.kind)
}

expect kinds([at(2, 500)]) == [:full_break]
expect kinds([at(2, 499)]) == [:poor_connector]
expect kinds([at(3, 499)]) == [:damaged_wire]
expect kinds([at(2, -500)]) == [:full_short]
expect kinds([at(2, -499)]) == [:partial_short]

test "a fault has a distance, a range and an access point" {
  fault = diagnosed([at(5, 900)], [], car())[0]
  expect fault.distance == 5
  expect fault.range == Range { near: 4.65, far: 5.36 }
  expect fault.access_point.name == "seat"
}

test "nothing is diagnosed behind a full break or short" {
  expect kinds([at(2, each(900, -900)), at(4, 400), at(6, -900)]).size == 1
}

test "a break that's dimmed by a poor connector is still a break" {
  expect kinds([at(2, 400), at(4, 360)]) == [:poor_connector, :full_break]
  expect kinds([at(2, 400), at(4, 100)]) == [:poor_connector, :damaged_wire]
}

test "a break that's dimmed by the cable is still a break" {
  expect kinds([at(10, 300)], setup: car(loss: 0.5)) == [:full_break]
}

test "a dimmed open end and the bounces after it aren't faults" {
  expect kinds([at(2, 300), at(8, -510), at(14, 150)], [at(8, 1000)]) == [:poor_connector]
}

test "a fault where the reference has an echo is reported if dimming can't explain it" {
  expect kinds([at(6, -60)], [at(6, 80)]) == [:partial_short]
  expect kinds([at(2, 300), at(6, 60)], [at(6, 80)]) == [:poor_connector, :poor_connector]
  expect kinds([at(2, 300), at(6, -490)], [at(6, 80)]) == [:poor_connector, :full_short]
}

// Of 333, a fault of 60 leaves at least 223, and one at the threshold leaves 134 of that.
test "dimming explains what the faults found and one that wasn't could take, and no more" {
  expect kinds([at(2, 60), at(6, 199)], [at(6, -333)]) == [:poor_connector]
  expect kinds([at(2, 60), at(6, 200)], [at(6, -333)]) == [:poor_connector, :poor_connector]
}

test "an open end that's lost behind a lesser fault isn't taken for a short" {
  expect kinds([at(2, 60), at(8, -1000)], [at(8, 1000)]) == [:poor_connector]
}

test "behind a splice, the line is still at half" {
  (splice, half) = each((200, 320), (-300, 245), (-100, 405))
  expect kinds([at(6, half)], [at(3, splice)]) == [:full_break]
  expect kinds([at(6, half - 1)], [at(3, splice)]) == [:poor_connector]
}

test "splices, lesser faults and the cable's loss dim a break together" {
  // The splice returns a third and the poor connector 0.3, so 12.5% of the pulse is left at 6 m.
  splices = [at(1, -304)]
  expect kinds([at(2, 111), at(6, 64)], splices, car(loss: 0.4)) == [:poor_connector, :full_break]
  expect kinds([at(2, 111), at(6, 61)], splices, car(loss: 0.4))
    == [:poor_connector, :poor_connector]
}

// The splice leaves 640, and a fault of 150 at it leaves 462 of that.
test "a splice is lost if a fault cancels it to within a quarter, and then neither dims" {
  splices = [at(3, -200)]
  expect kinds([at(3, each(150, 250)), at(6, 499)], splices) == [:damaged_wire, :poor_connector]
  expect kinds([at(3, each(150, 250)), at(6, 500)], splices) == [:damaged_wire, :full_break]
  expect kinds([at(3, each(149, 251, -200)), at(6, 240)], splices)[1] == :full_break
}

test "an echo of under a tenth isn't lost" {
  expect kinds([at(3, 100), at(6, 400)], [at(3, -100)]) == [:damaged_wire, :poor_connector]
  expect kinds([at(3, 99), at(6, 400)], [at(3, -99)]) == [:damaged_wire, :full_break]
}

// Without the first splice, the echo of 128 would be 200.
test "an echo that a lost splice dimmed may grow back, and by the threshold more" {
  sign = each(1, -1)
  own = [at(3, -200), at(6, sign * 128)]
  expect kinds([at(3, 200), at(6, sign * 122)], own).size == 1
  expect kinds([at(3, 200), at(6, sign * 123)], own).size == 2
}

// Without both splices, the echo of 81 would be 204.
test "an echo may grow back from every lost splice" {
  own = [at(1, -100), at(3, -243), at(6, -81)]
  expect kinds([at(1, 100), at(3, 243), at(6, -173)], own).size == 2
  expect kinds([at(1, 100), at(3, 243), at(6, -174)], own).size == 3
}

test "an echo that's too close to a lost splice to be dimmed by it may not grow" {
  beside = Reflection(Echo { at: 44, strength: -50 }, 3)
  expect kinds([at(3, 200), beside], [at(3, -200), beside]).size == 2
}

// The first fault is strong enough to explain why the second splice's echo is gone.
test "a healthy splice isn't listed behind two branches that have come off" {
  own = [at(1, -333), at(3, -148), at(6, -66)]
  expect kinds([at(1, 333), at(3, 148), at(6, -267)], own) == [:damaged_wire]
  expect kinds([at(1, 333), at(3, 148), at(6, -934)], own) == [:damaged_wire, :full_short]
}

// Without the splice, the echo of 148 would be 333, and the fault of 200 would leave 213 of that.
test "a splice whose loss isn't listed only explains the growth that the faults would let by" {
  own = [at(3, -333), at(6, -148)]
  expect kinds([at(2, 200), at(3, 333), at(6, -114)], own).size == 1
  expect kinds([at(2, 200), at(3, 333), at(6, -116)], own).size == 2
}

test "a splice whose loss isn't listed still counts for a fault's kind" {
  expect kinds([at(2, 200), at(3, 333), at(6, 150)], [at(3, -333)])
    == [:poor_connector, :full_break]
}
