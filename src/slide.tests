import random

fn random_levels(edit rng: random.Rng, count: Size, tallest: Int) -> List<Level> {
  List.filled_by(count, _ => Level(rng.below(2 * tallest + 1) - tallest))
}

expect scores([1, 2, 3, 4], [10, -1]) == [8, 17, 26]

test "every size around a block's edge matches the plain version, in both kinds of lane" {
  (tallest, is_narrow) = each((2000, true), (196_606, false))
  var rng = random.new(1)
  for shape_size in 1..=6 {
    shape = [Level(tallest)] + random_levels(edit rng, shape_size - 1, tallest)
    for size in shape_size..140 {
      signal = random_levels(edit rng, size, tallest)
      expect fits_narrow_lanes(signal, shape) == is_narrow
      expect scores(signal, shape) == plain.scores(signal, shape)
    }
  }
}

test "random signals match the plain version" (seed: Int, shape: Shape, extra: u8, bits: u8) {
  var rng = random.new(seed)
  signal = random_levels(edit rng, shape.size + extra, 1 << (bits % 18))
  expect scores(signal, shape) == plain.scores(signal, shape)
}

test "narrow lanes are given up just before they would overflow" {
  sign = each(1, -1)
  signal = List.filled(200, Level(sign * 32_767))

  // 32,767 * 65,538 is 2^31 - 2.
  expect fits_narrow_lanes(signal, [32_767, 32_767, 4])
  expect scores(signal, [32_767, 32_767, 4]).all(score => score == sign * 2_147_483_646)
  expect scores(signal, [32_767, 32_767, 5]).all(score => score == sign * 2_147_516_413)
}

test "one sample that's too tall for a narrow lane" {
  var signal = List.filled(200, Level(1))
  signal[each(0, 77, 199)] = each(32_768, -32_769)
  expect scores(signal, [1]) == signal.map(level => Int(level))
  expect scores(List.filled(200, Level(1)), [32_768]).all(score => score == 32_768)
}

test "the largest sums are exact" {
  shape = List.filled(65_536, Level(-196_606))
  signal = List.filled(65_536 + wide_block, Level(196_606))
  expect scores(signal, shape) == List.filled(wide_block + 1, -196_606 * 196_606 * 65_536)
}
