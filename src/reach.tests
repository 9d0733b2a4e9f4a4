import ./inspection { run, verdicts }
import ./scopes { bump }
import ./wear { heavy_wear, run_on_lead }

test "a break that's in the reference too doesn't make what's beyond it healthy" {
  broken = bump.trace([(50, 950)])
  inspection = run(broken, broken)
  expect inspection.faults.is_empty()
  expect inspection.reach == Reach { distance: 4.65, limit: :reference_ends }
  expect verdicts(inspection) == [:healthy, :healthy, :out_of_reach, :out_of_reach, :out_of_reach]
}

test "a break that's too far off to hear doesn't make what's beyond it healthy" {
  inspection = run(bump.trace([(100, 10)]), loss: 2)
  expect inspection.faults.is_empty()
  expect inspection.reach.limit == :pulse_fades
  expect verdicts(inspection) == [:healthy, :healthy, :out_of_reach, :out_of_reach, :out_of_reach]
}

// The splice leaves 449 thousandths, and wear of 20% leaves 287 of those.
test "wear shortens the reach if it could put a break under the threshold" {
  (faulty, reference) = ([(10, 200), (50, -210)], [(50, -330)])
  expect verdicts(run_on_lead(faulty, reference, 140)) == [:healthy, :healthy, :healthy]
  found = run_on_lead(faulty, reference, 144)
  expect found.reach == Reach { distance: 2.65, limit: :pulse_fades }
  expect verdicts(found) == [:healthy, :healthy, :out_of_reach]
}

test "wear can leave the whole car out of reach" {
  reference = [(12, -200)]
  expect verdicts(run_on_lead(reference, reference, 200)).all(verdict => verdict is :healthy)
  expect verdicts(run_on_lead([(5, 240), (12, -120)], reference, 200))
    .all(verdict => verdict is :out_of_reach)
}

test "wear leaves the reach as it is if no healthy connector is beyond where it would end" {
  (faulty, reference) = ([(10, 200), (90, -210)], [(90, -330)])
  expect run_on_lead(faulty, reference, 144).reach
    == Reach { distance: 10.60, limit: :capture_ends }
}

test "the reach ends at an upright echo that's within the threshold of a break" {
  trace = bump.trace([(50, each(410, 450, 480))])
  expect run(trace, bump.trace([(50, 440)])).reach.limit == :capture_ends
  found = run(trace, bump.trace([(50, 450)]))
  expect found.faults.is_empty()
  expect found.reach == Reach { distance: 4.65, limit: :pulse_fades }
}

test "the reach goes past an echo that's inverted, before the pulse or behind all that's healthy" {
  both = bump.trace([each((50, -470), (-8, 470), (120, 470))])
  expect run(both, both).reach == Reach { distance: 12.60, limit: :capture_ends }
}

// The wear should leave 13% of the echo of 30%. A break that returns 68% makes it 30% again.
test "a dimmed break can't pass for the reference's echo whose place it takes" {
  expect verdicts(run_on_lead(heavy_wear + [(50, 130)], [(50, 300)]))
    == [:healthy, :healthy, :healthy]
  expect verdicts(run_on_lead(heavy_wear + [(50, 300)], [(50, 300)]))
    == [:healthy, :healthy, :out_of_reach]
}

// The first spot leaves 64%, so the echo of 30% should be 19%.
test "a break can't pass for one of the lead's own echoes between two worn spots" {
  found = run_on_lead([(2, 200), (8, 320), (14, 50)], [(8, 300)])
  expect verdicts(found) == [:out_of_reach, :out_of_reach, :out_of_reach]
}
