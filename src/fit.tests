import ./captures
import ./lines { Sample }
import ./plain

fn undone(samples: [Sample], delay: Int, gain: Gain) -> List<Level> {
  (capture, found) = (captures.of(samples), Fit { delay, gain })
  found.undo(capture, max(found.reach(capture), 0))
}

test "a whole delay moves the samples, and those outside the capture are 0" {
  expect undone([17, 10, 10, 30, 10], 0, 100) == [7, 0, 0, 20, 0]
  expect undone([17, 10, 10, 30, 10], 200, 100) == [0, 20, 0]
  expect undone([17, 10, 10, 30, 10], -200, 100) == [0, 0, 7, 0, 0, 20, 0]
}

test "heights follow the spline, and stop at the last sample that the capture reaches" {
  expect undone([0, 0, 1600, 0, 0], 50, 100) == [-100, 900, 900, -100]
  expect undone([0, 0, 1600, 0, 0], -50, 100) == [0, -100, 900, 900, -100]
}

test "halves are rounded away from zero" {
  expect undone([0, 0, 0, 0, 2, -2, 1, -1], 0, 80) == [0, 0, 0, 0, 3, -3, 1, -1]
}

type NearDelay = Int where -1000 <= it <= 1000

test "lined-up heights match the plain version's" (
  first: Sample,
  rest: List<Sample>,
  delay: NearDelay,
  gain: Gain,
) {
  samples = [first] + rest
  expected = plain.lined_up(captures.plain_levels(samples), delay, gain)
  expect undone(samples, delay, gain).map(level => Int(level)) == expected
}
