// Slides some weights along a signal, with vector instructions. Each lane is one position, so the
// sums stay in registers, and are never added across lanes.
part proofs/slide

import cpu/simd512
import ./exact { dot, item, spaced_score }
import ./plain
import ./trace { Level, max_level }

// How many positions are summed at once. Any that are left over take much longer.
pub const block_size = 64

// With more weights, the sums of the search might not fit in 64 bits.
pub const max_weights = 65_536

// No score is further from zero than this, which is under 2^52.
pub const max_score = max_weights * max_level * max_level

// Narrow lanes don't pay if they have to be emptied more often than this.
const min_run = 8

// Returns how well the weights match at each position where they all fit: the sum of each weight
// times its sample.
pub fn scores(signal: [Level], weights: [Level]) -> List<Int> {
  require 1 <= weights.size <= signal.size, weights.size <= max_weights
  claim result.size == signal.size - weights.size + 1
  claim every at, found in result { found == exact.score(signal, weights, at) }
  tested claim same as plain.scores

  narrow = narrow_lanes(signal, weights) else return spaced_scores(signal, weights, 1)

  // Pairs of weights need an even count, and the last pair of samples may reach one past the end.
  paired = shortened(weights, 0, weights.size.round_up(2))
  centred = shortened(signal, narrow.centre, signal.size + 2)
  var found = List.filled(signal.size - weights.size + 1, narrow.centre * total(weights))
  whole = found.size.round_down(block_size)
  proof products_fit(signal, weights, narrow, centred, paired)
  add_narrow_blocks(centred, paired, narrow.run, edit found[..whole])
  prove every at in 0..whole { found[at] == exact.score(signal, weights, at) } by {
    centring_is_undone(signal, centred, narrow.centre, weights, paired, at, weights.size)
  }

  score_singly(signal, weights, 1, whole, edit found)
  found
}

// The same, for weights that apply to every `spacing`th item, where an item is the sum of that many
// Levels.
pub fn spaced_scores(signal: [i32], weights: [Level], spacing: Size) -> List<Int> {
  require weights.size >= 1, weights.size * spacing <= max_weights
  require (weights.size - 1) * spacing < signal.size
  proved require are_sums_of(spacing, signal)
  claim result.size == signal.size - (weights.size - 1) * spacing
  claim every at, found in result {
    found == spaced_score(signal, weights, at, spacing, weights.size) and found.abs() <= max_score
  }

  prove every at in 0..signal.size {
    spaced_score(signal, weights, at, spacing, weights.size).abs() <= max_score
  } by {
    spaced_score_fits(signal, weights, at, spacing, weights.size)
  }

  var found = List.filled(signal.size - (weights.size - 1) * spacing, 0)
  whole = found.size.round_down(block_size)
  score_wide_blocks(signal, weights, spacing, edit found[..whole])
  score_singly(signal, weights, spacing, whole, edit found)
  found
}

// No item is larger than the sum of this many Levels can be.
pub spec fn are_sums_of(count: Int, signal: [Int]) -> Bool {
  every sum in signal { sum.abs() <= count * max_level }
}

// Measured from `centre`, every sample fits in 16 bits, and any `run` products add up within 32.
data Narrow { centre: Level, run: Size }

// Any `run` products of a level, measured from `centre`, and a weight add up within 32 bits.
spec fn fits_in_lanes(signal: [Int], centre: Int, weights: [Int], run: Int) -> Bool {
  every level in signal {
    every weight in weights { run * ((level - centre) * weight).abs() <= i32.max_value() }
  }
}

fn narrow_lanes(signal: [Level], weights: [Level]) -> Narrow? {
  claim if result is some(narrow) {
    narrow.run % 2 == 0 and fits_in_lanes(signal, narrow.centre, weights, narrow.run)
  }

  (lowest, highest) = extremes(signal)
  (least, greatest) = extremes(weights)
  centre = (lowest + highest) >> 1
  tallest = Int(highest - centre)
  heaviest = Int(max(greatest, -least))
  if max(tallest, heaviest) > i16.max_value() { return none }

  run = (i32.max_value() / max(tallest * heaviest, 1)).round_down(2)
  proof runs_fit(signal, centre, weights, tallest, heaviest, run)
  if run >= min(min_run, weights.size) { Narrow { centre, run } } else { none }
}

// Returns the lowest level and the highest.
pub simd fn extremes(levels: [Level]) -> (Level, Level) {
  require not levels.is_empty()
  claim every level in levels { result.0 <= level <= result.1 }
  claim levels.has(result.0) and levels.has(result.1)

  var lowest = levels[0], highest = levels[0]
  for level in levels {
    lowest = min(lowest, level)
    highest = max(highest, level)
  }

  (lowest, highest)
}

simd fn total(levels: [Level]) -> Int {
  claim result == levels.sum()

  var sum = 0
  for level in levels { sum += level }
  sum
}

// Measures levels from `centre` in 16 bits, and fills the list up to `size` with zeros.
simd fn shortened(levels: [Level], centre: Level, size: Size) -> List<i16> {
  require levels.size <= size
  claim result.size == size
  claim every i, short in result {
    short == if i < levels.size { levels[i] - centre } else { 0 }
  }

  var found = List.filled(size, i16(0))
  for i, level in levels { found[i] = i16(level - centre) }
  found
}

// Takes the weights in pairs, which is one instruction for 32 products on AVX-512, and six times as
// fast as wide lanes. The claims show that no sum wraps, so `+%` just saves the test for it.
simd fn add_narrow_blocks(signal: [i16], weights: [i16], run: Size, edit found: [Int]) {
  require weights.size % 2 == 0, run % 2 == 0, run > 0
  proved require found.size % block_size == 0, weights.size <= max_weights
  proved require fits_in_lanes(signal, 0, weights, run), every sum in found { sum.abs() < 1 << 62 }
  claim every at, sum in found { sum == (old found)[at] + exact.score(signal, weights, at) }

  simd512.enable()
  for block in 0..found.size / block_size {
    invariant every i, sum in found {
      sum
        == (old found)[i] + if i < block * block_size { exact.score(signal, weights, i) } else { 0 }
    }

    at = block * block_size
    var totals = Totals {}
    for from in 0..weights.size by run {
      // The totals have every weight before `from`.
      invariant totals.holds(signal, weights, at, from)

      totals.add_run(signal, weights, at, from, run)
    }

    prove every i in 0..block_size {
      totals.at(i) == exact.score(signal, weights, at + i) and totals.at(i).abs() < 1 << 62
    } by {
      narrow_sum_fits(signal, weights, at + i, weights.size)
    }

    totals.add_to(edit found[at..at + block_size])
  }
}

// A block's sums. A lane reads two neighboring samples, so even and odd positions are summed apart.
data Totals { even: [Int; 32] = [0; 32], odd: [Int; 32] = [0; 32] }

spec fn Totals.at(self, offset: Int) -> Int {
  item(if offset % 2 == 0 { @even } else { @odd }, offset / 2)
}

// These are the sums for the block at `at`, over the first `count` weights.
spec fn Totals.holds(self, signal: [Int], weights: [Int], at: Int, count: Int) -> Bool {
  every i in 0..block_size {
    @at(i) == dot(signal, at + i, weights, 0, min(count, weights.size))
  }
}

inline fn Totals.add_run(
  edit self,
  signal: [i16],
  weights: [i16],
  at: Size,
  from: Size,
  run: Size,
) {
  proved require from % 2 == 0, run % 2 == 0, weights.size % 2 == 0
  proved require from < weights.size <= max_weights, fits_in_lanes(signal, 0, weights, run)
  proved require @holds(signal, weights, at, from)
  claim @holds(signal, weights, at, from + run)

  pairs = weights[from..].first_items(run)
  window = signal[at + from..at + from + block_size + pairs.size]
  var even = [[i32(0); 16]; 2], odd = [[i32(0); 16]; 2]
  prove every i in 0..block_size {
    every k in 0..=pairs.size { dot(window, i, pairs, 0, k).abs() <= i32.max_value() }
  } by {
    run_fits(window, pairs, run, i)
  }

  for pair in 0..pairs.size / 2 {
    invariant every row in 0..2 {
      row_holds(even[row], window, pairs, 32 * row, 2 * pair)
        and row_holds(odd[row], window, pairs, 32 * row + 1, 2 * pair)
    }

    k = 2 * pair
    for row in 0..2 {
      add_pairs(edit even[row], window, 32 * row, pairs, k)
      add_pairs(edit odd[row], window, 32 * row + 1, pairs, k)
    }
  }

  prove every i in 0..block_size {
    dot(signal, at + i, weights, 0, from + pairs.size)
        == dot(signal, at + i, weights, 0, from) + dot(window, i, pairs, 0, pairs.size)
      and dot(signal, at + i, weights, 0, from + pairs.size).abs() < 1 << 62
  } by {
    run_adds_up(signal, weights, window, pairs, at, from, i)
  }

  prove every row in 0..2 {
    row_holds(even[row], window, pairs, 32 * row, pairs.size)
      and row_holds(odd[row], window, pairs, 32 * row + 1, pairs.size)
  }

  prove every i in 0..32 {
    even[i / 16][i % 16] == dot(window, 2 * i, pairs, 0, pairs.size)
      and odd[i / 16][i % 16] == dot(window, 2 * i + 1, pairs, 0, pairs.size)
  }

  widen(edit @even, even)
  widen(edit @odd, odd)
  prove every i in 0..block_size {
    @at(i) == dot(signal, at + i, weights, 0, from + pairs.size)
  } by {
    prove (old self).at(i) == dot(signal, at + i, weights, 0, from)
  }
}

inline fn widen(edit totals: [Int; 32], sums: [[i32; 16]; 2]) {
  claim every i in 0..32 { totals[i] == (old totals)[i] +% Int(sums[i / 16][i % 16]) }

  for row in 0..2 {
    for lane in 0..16 {
      totals[16 * row + lane] = totals[16 * row + lane] +% Int(sums[row][lane])
    }
  }
}

inline fn Totals.add_to(self, edit block: [Int]) {
  require block.size == block_size
  proved require every i, sum in block { sum.abs() < 1 << 62 and @at(i).abs() < 1 << 62 }
  claim every i, sum in block { sum == (old block)[i] + @at(i) }

  for lane in 0..32 {
    block[2 * lane] = block[2 * lane] +% @even[lane]
    block[2 * lane + 1] = block[2 * lane + 1] +% @odd[lane]
  }
}

// These are the sums for every other position from `start`, over the first `count` weights.
spec fn row_holds(sums: [i32; 16], window: [Int], pairs: [Int], start: Int, count: Int) -> Bool {
  every lane in 0..16 { sums[lane] == dot(window, start + 2 * lane, pairs, 0, count) }
}

// Adds the products with weights `k` and `k + 1`.
inline fn add_pairs(edit sums: [i32; 16], window: [i16], start: Size, pairs: [i16], k: Size) {
  require start + k + 32 <= window.size, k + 1 < pairs.size
  proved require row_holds(sums, window, pairs, start, k)
  proved require every i in start..start + 31 {
    dot(window, i, pairs, 0, k + 2).abs() <= i32.max_value()
  }

  claim row_holds(sums, window, pairs, start, k + 2)

  (at, first, second) = (start + k, i32(pairs[k]), i32(pairs[k + 1]))
  for lane in 0..16 {
    invariant every i in 0..16 {
      sums[i] == dot(window, start + 2 * i, pairs, 0, if i < lane { k + 2 } else { k })
    }

    prove dot(window, start + 2 * lane, pairs, 0, k + 2)
      == sums[lane] + first * window[at + 2 * lane] + second * window[at + 2 * lane + 1]

    pair = first * i32(window[at + 2 * lane]) +% second * i32(window[at + 2 * lane + 1])
    sums[lane] = sums[lane] +% pair
  }
}

// The limits on a Level and on the count of weights keep these sums under 2^52, so `+%` never
// wraps.
simd fn score_wide_blocks(signal: [i32], weights: [Level], spacing: Size, edit found: [Int]) {
  proved require found.size % block_size == 0
  proved require weights.size * spacing <= max_weights, are_sums_of(spacing, signal)
  claim every at, sum in found {
    sum == spaced_score(signal, weights, at, spacing, weights.size)
  }

  for block in 0..found.size / block_size {
    at = block * block_size
    var sums = [0; block_size]
    for k, weight in weights {
      window = signal[at + k * spacing..at + k * spacing + block_size]
      for lane in 0..block_size {
        invariant every i in 0..block_size {
          sums[i]
            == spaced_score(signal, weights, at + i, spacing, if i < lane { k + 1 } else { k })
        }

        proof spaced_score_fits(signal, weights, at + lane, spacing, k + 1)
        sums[lane] = sums[lane] +% Int(weight) * Int(window[lane])
      }
    }

    found[at..at + block_size].copy_from(sums)
  }
}

// Scores the positions from `start` on.
fn score_singly(signal: [i32], weights: [Level], spacing: Size, start: Size, edit found: [Int]) {
  claim every at, sum in found {
    sum
      == if at < start {
        (old found)[at]
      } else {
        spaced_score(signal, weights, at, spacing, weights.size)
      }
  }

  for at in start..found.size {
    var sum = 0
    for k, weight in weights { sum += Int(weight) * signal[at + k * spacing] }

    found[at] = sum
  }
}
