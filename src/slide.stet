// Slides some weights along a signal, with vector instructions. Each lane is one position, so the
// sums stay in registers, and are never added across lanes.
import cpu/simd512
import ./plain
import ./trace { Level }

// How many positions are summed at once. Any that are left over take much longer.
pub const block_size = 64

// With more weights, the sums of the search might not fit in 64 bits.
pub const max_weights = 65_536

// Narrow lanes don't pay if they have to be emptied more often than this.
const min_run = 8

// Returns how well the weights match at each position where they all fit: the sum of each weight
// times its sample.
pub fn scores(signal: [Level], weights: [Level]) -> List<Int> {
  require 1 <= weights.size <= signal.size, weights.size <= max_weights
  tested claim same as plain.scores

  narrow = narrow_lanes(signal, weights) else return spaced_scores(signal, weights, 1)

  // Pairs of weights need an even count, and the last pair of samples may reach one past the end.
  paired = shortened(weights, 0, weights.size.round_up(2))
  centred = shortened(signal, narrow.centre, signal.size + 2)
  var found = List.filled(signal.size - weights.size + 1, narrow.centre * total(weights))
  whole = found.size.round_down(block_size)
  add_narrow_blocks(centred, paired, narrow.run, edit found[..whole])
  score_singly(signal[whole..], weights, 1, edit found[whole..])
  found
}

// The same, for weights that apply to every `spacing`th item, where an item is the sum of that many
// Levels.
pub fn spaced_scores(signal: [i32], weights: [Level], spacing: Size) -> List<Int> {
  require weights.size >= 1, weights.size * spacing <= max_weights
  require (weights.size - 1) * spacing < signal.size

  var found = List.filled(signal.size - (weights.size - 1) * spacing, 0)
  whole = found.size.round_down(block_size)
  score_wide_blocks(signal, weights, spacing, edit found[..whole])
  score_singly(signal[whole..], weights, spacing, edit found[whole..])
  found
}

// Measured from `centre`, every sample fits in 16 bits, and any `run` products add up within 32.
data Narrow { centre: Level, run: Size }

fn narrow_lanes(signal: [Level], weights: [Level]) -> Narrow? {
  (lowest, highest) = extremes(signal)
  (least, greatest) = extremes(weights)
  centre = (lowest + highest) >> 1
  tallest = Int(highest - centre)
  heaviest = Int(max(greatest, -least))
  if max(tallest, heaviest) > i16.max_value() { return none }

  run = (i32.max_value() / max(tallest * heaviest, 1)).round_down(2)
  if run >= min(min_run, weights.size) { Narrow { centre, run } } else { none }
}

// Returns the lowest level and the highest.
pub simd fn extremes(levels: [Level]) -> (Level, Level) {
  require not levels.is_empty()

  var lowest = levels[0], highest = levels[0]
  for level in levels {
    lowest = min(lowest, level)
    highest = max(highest, level)
  }

  (lowest, highest)
}

simd fn total(levels: [Level]) -> Int {
  var sum = 0
  for level in levels { sum += level }
  sum
}

// Measures levels from `centre` in 16 bits, and fills the list up to `size` with zeros.
simd fn shortened(levels: [Level], centre: Level, size: Size) -> List<i16> {
  require levels.size <= size

  var found = List.filled(size, i16(0))
  for i, level in levels { found[i] = i16(level - centre) }
  found
}

// Takes the weights in pairs, which is one instruction for 32 products on AVX-512, and six times as
// fast as wide lanes. A lane reads two neighboring samples, so even and odd positions are summed
// apart. `narrow_lanes` rules out wrapping within a run, and `+%` just saves the test for it.
simd fn add_narrow_blocks(signal: [i16], weights: [i16], run: Size, edit found: [Int]) {
  require weights.size % 2 == 0, run % 2 == 0, run > 0

  simd512.enable()
  for at in 0..=found.size - block_size by block_size {
    var even_totals = [0; 32], odd_totals = [0; 32]
    for from in 0..weights.size by run {
      pairs = weights[from..].first_items(run)
      window = signal[at + from..at + from + block_size + pairs.size]
      var even = [[i32(0); 16]; 2], odd = [[i32(0); 16]; 2]
      for k in 0..pairs.size - 1 by 2 {
        for row in 0..2 {
          add_pairs(edit even[row], window, k + 32 * row, pairs[k], pairs[k + 1])
          add_pairs(edit odd[row], window, k + 32 * row + 1, pairs[k], pairs[k + 1])
        }
      }

      for row in 0..2 {
        for lane in 0..16 {
          even_totals[16 * row + lane] = even_totals[16 * row + lane] +% Int(even[row][lane])
          odd_totals[16 * row + lane] = odd_totals[16 * row + lane] +% Int(odd[row][lane])
        }
      }
    }

    edit block = found[at..at + block_size]
    for lane in 0..32 {
      block[2 * lane] = block[2 * lane] +% even_totals[lane]
      block[2 * lane + 1] = block[2 * lane + 1] +% odd_totals[lane]
    }
  }
}

inline fn add_pairs(edit sums: [i32; 16], window: [i16], at: Size, first: i16, second: i16) {
  require at + 32 <= window.size

  for lane in 0..16 {
    pair = i32(first) * i32(window[at + 2 * lane]) +% i32(second) * i32(window[at + 2 * lane + 1])
    sums[lane] = sums[lane] +% pair
  }
}

// The limits on a Level and on the count of weights keep these sums under 2^52, so `+%` never
// wraps.
simd fn score_wide_blocks(signal: [i32], weights: [Level], spacing: Size, edit found: [Int]) {
  for at in 0..=found.size - block_size by block_size {
    var sums = [0; block_size]
    for k, weight in weights {
      window = signal[at + k * spacing..at + k * spacing + block_size]
      for lane in 0..block_size { sums[lane] = sums[lane] +% Int(weight) * Int(window[lane]) }
    }

    found[at..at + block_size].copy_from(sums)
  }
}

fn score_singly(signal: [i32], weights: [Level], spacing: Size, edit found: [Int]) {
  for at, edit score in found {
    score = 0
    for k, weight in weights { score += Int(weight) * signal[at + k * spacing] }
  }
}
