import random
import ./captures { Held }
import ./plain
import ./pulse { Shape }
import ./trace { Level }

const bump: Shape = [100, 600, 1000, 600, 100]

// The noise may be louder in one part, so that only some stretches are over the threshold.
test "noise is reported just when the plain version's reaches the threshold" (seed: Int) {
  var rng = random.new(seed)
  size = 1 + rng.below(if rng.chance(0.5) { 20 } else { 3 * stretch_size })
  loud_from = rng.below(2 * size)
  all = List.filled_by(size, i => Level(rng.below(if i < loud_from { 20 } else { 60 })))
  expected = plain.noise(all, bump)
  expect strength(Held { all }, size, Template(bump)) == expected
  for threshold in [expected - 1, expected, expected + 1, expected + 2, 2 * expected] {
    if Threshold.of(threshold) is some(least) {
      expect strength_if_reported(Held { all }, size, Template(bump), least)
        == if expected >= least { some(expected) } else { none }
    }
  }
}
