import random
import ./plain

fn random_levels(edit rng: random.Rng, count: Size, tallest: Int) -> List<Level> {
  List.filled_by(count, _ => Level(rng.below(2 * tallest + 1) - tallest))
}

test "estimates and their corrections add up to the plain scores" (seed: Int, shape: Shape) {
  var rng = random.new(seed)
  levels = random_levels(edit rng, shape.size + rng.below(150), 1 << rng.below(18))
  pulse = Template(shape)
  estimates = pulse.estimates(levels)
  corrections = pulse.corrections(levels)
  expect List.filled_by(estimates.size, at => estimates[at] + corrections[at])
    == plain.scores(levels, shape)
}

test "a signal that's just like the rest needs the most correction" (shape: Shape) {
  pulse = Template(shape)
  expect pulse.corrections(pulse.split.rest)[0]
    <= pulse.max_correction(norm(energy(pulse.split.rest)))
}

test "the overlaps are the shape's scores against itself" (shape: Shape) {
  margin = List.filled(shape.size - 1, Level(0))
  expect Template(shape).overlaps == plain.scores(margin + shape + margin, shape)
}

test "the widest stair fits" {
  shape: Shape = [196_606, -196_606, -196_606, 196_605]
  expect Template(shape).overlaps[3] == energy(shape)
}

test "a norm is rounded up" {
  expect [0, 1, 2, 4, 5].map(square => norm(square)) == [0, 1, 2, 2, 3]
}
