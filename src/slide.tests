import random
import ./pulse { Shape }

fn random_levels(edit rng: random.Rng, count: Size, tallest: Int) -> List<Level> {
  List.filled_by(count, _ => Level(rng.below(2 * tallest + 1) - tallest))
}

expect scores([1, 2, 3, 4], [10, -1]) == [8, 17, 26]

test "every size around a block's edge matches the plain version, in both kinds of lane" {
  (tallest, is_narrow) = each((2000, true), (196_606, false))
  var rng = random.new(1)
  for shape_size in 1..=6 {
    shape = [Level(tallest)] + random_levels(edit rng, shape_size - 1, tallest)
    for size in shape_size..140 {
      signal = random_levels(edit rng, size, tallest)
      expect (narrow_lanes(signal, shape) is not none) == is_narrow
      expect scores(signal, shape) == plain.scores(signal, shape)
    }
  }
}

test "random signals match the plain version" (seed: Int, shape: Shape, extra: u8, bits: u8) {
  var rng = random.new(seed)
  signal = random_levels(edit rng, shape.size + extra, 1 << (bits % 18))
  expect scores(signal, shape) == plain.scores(signal, shape)
}

test "narrow lanes are emptied or given up just before they would overflow" {
  sign = each(1, -1)
  signal = List.filled(200, Level(sign * 32_767)) + [Level(sign * -32_767)]

  // 32,767 * 8,192 * 8 is 2^31 - 2^16.
  (weight, run) = each((Level(8192), 8), (Level(6553), 10), (Level(6554), 8), (Level(8193), 0))
  weights = List.filled(each(8, 9, 10, 11, 40), weight)
  expect (narrow_lanes(signal, weights)?.run else 0) == run
  expect scores(signal, weights) == plain.scores(signal, weights)
}

test "a few heavy weights are exact" {
  signal = List.filled(200, Level(each(32_767, -32_767))) + [32_767, -32_767]
  weights = List.filled(each(1, 2), Level(32_767)) + List.filled(each(0, 1), Level(each(4, 5)))
  expect scores(signal, weights) == plain.scores(signal, weights)
}

test "narrow lanes take a tall signal if its range is short enough" {
  range = each(65_534, 65_535)
  signal = List.filled_by(200, i => Level(100_000 + i % 2 * range))
  expect (narrow_lanes(signal, [3, -5]) is not none) == (range == 65_534)
  expect scores(signal, [3, -5]) == plain.scores(signal, [3, -5])
}

test "spaced weights match plain ones with zeros between them" (seed: Int) {
  var rng = random.new(seed)
  weights = random_levels(edit rng, 1 + rng.below(6), 196_606)
  spacing = 1 + rng.below(5)
  spread = List.filled_by((weights.size - 1) * spacing + 1, k => {
    if k % spacing == 0 { weights[k / spacing] } else { Level(0) }
  })

  signal = random_levels(edit rng, spread.size + rng.below(200), 196_606)
  expect spaced_scores(signal, weights, spacing) == plain.scores(signal, spread)
}

test "the scores are exact if one sample is too tall for a narrow lane" {
  var signal = List.filled(200, Level(1))
  signal[each(0, 77, 199)] = each(32_768, -32_769, 65_536, -65_534)
  expect scores(signal, [1]) == signal.map(level => Int(level))
  expect scores(List.filled(200, Level(1)), [32_768]).all(score => score == 32_768)
}

test "the largest sums are exact" {
  shape = List.filled(65_536, Level(-196_606))
  signal = List.filled(65_536 + block_size, Level(196_606))
  expect scores(signal, shape) == List.filled(block_size + 1, -196_606 * 196_606 * 65_536)
}
