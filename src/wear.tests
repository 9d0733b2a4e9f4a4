import ./cable { Cable }
import ./connectors
import ./faults { Kind }
import ./inspection { Inspection, Refusal, inspect, kinds, verdicts }
import ./scopes { bump }

// Inspects captures with these echoes, with the car's plug 20 samples from the tester.
pub fn run_on_lead(
  faulty: [(Int, Int)],
  reference: [(Int, Int)] = [],
  threshold: Threshold = 50,
) -> Inspection {
  wire = Cable { rate: 1000, velocity: 0.667, loss: 0, lead: 2 }
  inspect(bump.trace(faulty), bump.trace(reference), connectors.parse("0\n2\n6"), wire, threshold)
}

// Two worn spots, which leave 44% of an echo.
pub const heavy_wear: List<(Int, Int)> = [(1, 200), (6, 110)]

test "a fault in the lead is left out unless it returns a quarter, and then has its usual kind" {
  (sign, lesser, full) =
    each((1, Kind.damaged_wire, Kind.full_break), (-1, Kind.partial_short, Kind.full_short))
  expect kinds(run_on_lead([(10, sign * 240)], threshold: 10)) == []
  expect kinds(run_on_lead([(10, sign * each(250, 490))])) == [lesser]
  expect kinds(run_on_lead([(10, sign * 500)])) == [full]
}

// Wear of 20% leaves 64%.
test "a fault in the lead is listed at a quarter of what the wear before it leaves" {
  expect kinds(run_on_lead([(5, 200), (12, 150)])) == []
  expect kinds(run_on_lead([(5, 200), (12, 160)])) == [:damaged_wire]
}

// Each reads as a lesser fault. One takes an echo's place, and one is dimmed by an echo just ahead.
test "a break at one of the lead's own echoes is listed" {
  (own, faulty) = each((200, [(10, 300), (10, 300)]), (-330, [(10, -330), (12, 440)]))
  found = run_on_lead(faulty, [(10, own)])
  expect kinds(found) == [:damaged_wire]
  expect verdicts(found) == [:behind_fault, :behind_fault, :behind_fault]
}

test "wear at one of the lead's own echoes is left out" {
  expect verdicts(run_on_lead([(10, 200)], [(10, 120)])) == [:healthy, :healthy, :healthy]
}

// Wear of 13% leaves 45% of a break that returns 60%, and then joins it as a scrap.
test "a break just behind wear of the other polarity is listed" {
  expect kinds(run_on_lead([(8, -130), (12, 450)])) == [:damaged_wire]
}

test "wear dims a break behind it, in the lead or in the car" {
  expect kinds(run_on_lead(heavy_wear + [(each(12, 60), 220)])) == [:full_break]
  expect kinds(run_on_lead(heavy_wear + [(60, 210)])) == [:damaged_wire]
}

// Wear of 10% leaves 81% of each echo, and a wave that the end returns bounces off it.
test "the echoes that wear dims, and its bounces, leave a sound car healthy" {
  found = run_on_lead([(10, 100), (30, -270), (50, 360), (90, 40)], [(30, -330), (50, 440)])
  expect found.faults.is_empty()
  expect verdicts(found) == [:healthy, :healthy, :out_of_reach]
}

// The cut leaves the branch to carry the pulse on, so it just cancels the splice's echo.
test "a cut at a faint splice isn't taken for the shadow of wear" {
  found = run_on_lead([(10, 80), (30, -280)], [(30, -330), (50, -150)])
  expect found.faults.map(fault => fault.distance) == [3]
  expect verdicts(found) == [:healthy, :healthy, :behind_fault]
}

// Wear of 20% leaves 16% of the splice's 25%.
test "behind wear, a splice is listed if it's a threshold fainter than it should be" {
  expect run_on_lead([(10, 200), (30, -120)], [(30, -250)], 41).faults.is_empty()
  expect run_on_lead([(10, 200), (30, -120)], [(30, -250)], 40).faults.size == 1
}

// The splice's own shadow is under the threshold.
test "behind wear, a break just behind a splice isn't taken for that splice's shadow" {
  found = run_on_lead([(10, 140), (40, -180), (44, 110)], [(40, -240)], 66)
  expect found.faults.map(fault => fault.distance) == [2.4]
}

test "behind wear, a break that joins a splice's stronger shadow is listed" {
  found = run_on_lead(heavy_wear + [(40, -180), (44, 60)], [(40, -400)])
  expect found.faults.map(fault => fault.distance) == [2]
}

// Wear of 20% leaves 64% of the end's echo.
test "behind wear, the end has to keep over three quarters of what it should" {
  expect run_on_lead([(10, 200), (100, each(640, 490))], [(100, 1000)]).faults.is_empty()
  expect run_on_lead([(10, 200), (100, each(480, 260))], [(100, 1000)]) fails Refusal.end_fainter
  expect run_on_lead([(10, 200), (100, each(250, 0))], [(100, 1000)]) fails Refusal.end_lost
}

// The two spots add up to 20%, whichever way up they are.
test "wear excuses its percentages of the end's echo past that end, and no more" {
  (worn, sign) = ([(5, 120), (12, -80), (50, -310)], each(1, -1))
  expect run_on_lead(worn + [(90, sign * 100)], [(50, -500)]).faults.is_empty()
  expect run_on_lead(worn + [(90, sign * 110)], [(50, -500)]).faults.size == 1
}

test "a worn lead doesn't excuse an echo that's cut off" {
  expect run_on_lead([(10, 80), (135, 800)]) fails Refusal.echo_cut_off
}
