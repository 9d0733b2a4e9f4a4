// Why the sums in vector lanes fit, and add up to the scores.
part of slide

proof fn runs_fit(
  signal: [Int],
  centre: Int,
  weights: [Int],
  tallest: Int,
  heaviest: Int,
  run: Int,
) {
  require every level in signal { (level - centre).abs() <= tallest }
  require every weight in weights { weight.abs() <= heaviest }
  require run >= 0, run * (tallest * heaviest) <= i32.max_value()
  claim fits_in_lanes(signal, centre, weights, run)
}

proof fn products_fit(
  signal: [Int],
  weights: [Int],
  narrow: Narrow,
  centred: [Int],
  paired: [Int],
) {
  require fits_in_lanes(signal, narrow.centre, weights, narrow.run)
  require every i, short in centred {
    short == if i < signal.size { signal[i] - narrow.centre } else { 0 }
  }

  require every i, short in paired { short == item(weights, i) }
  claim fits_in_lanes(centred, 0, paired, narrow.run)
}

// Measuring from the centre takes the same amount off every score.
proof fn centring_is_undone(
  signal: [Int],
  centred: [Int],
  centre: Int,
  weights: [Int],
  paired: [Int],
  at: Int,
  count: Int,
) {
  require 0 <= count <= weights.size, at >= 0, at + count <= signal.size <= centred.size
  require every i, level in signal { centred[i] == level - centre }
  require weights.size <= paired.size, every i, short in paired { short == item(weights, i) }
  claim dot(signal, at, weights, 0, count)
    == centre * weights[..count].sum() + dot(centred, at, paired, 0, count)

  if count > 0 {
    centring_is_undone(signal, centred, centre, weights, paired, at, count - 1)
  }
}

proof fn run_fits(window: [Int], pairs: [Int], run: Int, at: Int) {
  require pairs.size <= run, fits_in_lanes(window, 0, pairs, run)
  claim every count in 0..=pairs.size { dot(window, at, pairs, 0, count).abs() <= i32.max_value() }

  prove every count in 1..=pairs.size {
    dot(window, at, pairs, 0, count).abs() <= i32.max_value()
  } by {
    most = i32.max_value() / run
    exact.dot_is_within(window, at, pairs, 0, count, most)
  }
}

proof fn run_adds_up(
  signal: [i16],
  weights: [i16],
  window: [Int],
  pairs: [Int],
  at: Int,
  from: Int,
  i: Int,
) {
  require 0 <= i < block_size, 0 <= from, from + pairs.size <= weights.size <= max_weights
  require window.size == block_size + pairs.size
  require every k, level in window { level == item(signal, at + from + k) }
  require every k, weight in pairs { weight == weights[from + k] }
  claim dot(signal, at + i, weights, 0, from + pairs.size)
    == dot(signal, at + i, weights, 0, from) + dot(window, i, pairs, 0, pairs.size)
  claim dot(signal, at + i, weights, 0, from + pairs.size).abs() < 1 << 62

  exact.dot_splits(signal, at + i, weights, 0, from, from + pairs.size)
  prove every count in 0..=pairs.size {
    dot(window, i, pairs, 0, count) == dot(signal, at + i + from, weights, from, count)
  }
}

proof fn narrow_sum_fits(signal: [i16], weights: [i16], at: Int, count: Int) {
  require count >= 0
  claim dot(signal, at, weights, 0, count).abs() <= count * (1 << 30)

  if count > 0 { narrow_sum_fits(signal, weights, at, count - 1) }
}

proof fn spaced_score_fits(signal: [Int], weights: [Level], at: Int, spacing: Int, count: Int) {
  require count >= 0, spacing >= 0, are_sums_of(spacing, signal)
  claim spaced_score(signal, weights, at, spacing, count).abs()
    <= count * spacing * max_level * max_level

  if count > 0 { spaced_score_fits(signal, weights, at, spacing, count - 1) }
}
