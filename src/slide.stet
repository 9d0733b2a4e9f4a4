// Slides the pulse's shape along a signal, with vector instructions. Each lane is one position, so
// the sums stay in registers, and are never added across lanes.
import ./plain
import ./pulse { Shape }
import ./trace { Level }

const narrow_block = 64
const wide_block = 32

// Returns how well the shape matches at each position where all of it fits: the sum of its samples
// times the signal's.
pub fn scores(signal: [Level], shape: Shape) -> List<Int> {
  require shape.size <= signal.size
  tested claim same as plain.scores

  count = signal.size - shape.size + 1
  var found = List<Int>()
  found.reserve(count)
  if fits_narrow_lanes(signal, shape) {
    var weights = shape.map(weight => i16(weight))
    if weights.size % 2 == 1 { weights.push(0) }
    add_narrow_blocks(signal.map(level => i16(level)), weights, edit found)
  } else {
    add_wide_blocks(signal, shape, edit found)
  }

  // These are too few to fill a block.
  for at in found.size..count {
    var sum = 0
    for k, weight in shape { sum += Int(weight) * signal[at + k] }
    found.push(sum)
  }

  found
}

// Whether every sample fits in 16 bits, and every partial sum in 32. That's usual with a digitiser
// of up to 12 bits.
fn fits_narrow_lanes(signal: [Level], shape: Shape) -> Bool {
  tallest = height(signal)
  max(tallest, height(shape)) <= i16.max_value()
    and tallest * shape.sum(weight => Int(weight).abs()) <= i32.max_value()
}

simd fn height(levels: [Level]) -> Int {
  var tallest: i32 = 0
  for level in levels { tallest = max(tallest, max(level, -level)) }
  tallest
}

// Takes the weights in pairs, which is one instruction for 16 products on AVX2, and three times as
// fast as wide lanes. A lane reads two neighboring samples, so even and odd positions are summed
// apart. `fits_narrow_lanes` rules out wrapping, and `+%` just saves the test for it.
simd fn add_narrow_blocks(signal: [i16], weights: [i16], edit found: List<Int>) {
  require weights.size % 2 == 0

  span = narrow_block + weights.size
  for at in 0..=signal.size - span by narrow_block {
    window = signal[at..at + span]
    var even = [[i32(0); 8]; 4], odd = [[i32(0); 8]; 4]
    for k in 0..weights.size - 1 by 2 {
      for row in 0..4 {
        add_pairs(edit even[row], window, k + 16 * row, weights[k], weights[k + 1])
        add_pairs(edit odd[row], window, k + 16 * row + 1, weights[k], weights[k + 1])
      }
    }

    var block = [0; narrow_block]
    for row in 0..4 {
      for lane in 0..8 {
        block[16 * row + 2 * lane] = even[row][lane]
        block[16 * row + 2 * lane + 1] = odd[row][lane]
      }
    }

    found.extend(block)
  }
}

inline fn add_pairs(edit sums: [i32; 8], window: [i16], at: Size, first: i16, second: i16) {
  require at + 16 <= window.size

  for lane in 0..8 {
    pair = i32(first) * i32(window[at + 2 * lane]) +% i32(second) * i32(window[at + 2 * lane + 1])
    sums[lane] = sums[lane] +% pair
  }
}

// The limits on a Level and on a Shape's size keep these sums under 2^52, so `+%` never wraps.
simd fn add_wide_blocks(signal: [Level], shape: Shape, edit found: List<Int>) {
  span = wide_block + shape.size - 1
  for at in 0..=signal.size - span by wide_block {
    window = signal[at..at + span]
    var sums = [0; wide_block]
    for k, weight in shape {
      for lane in 0..wide_block {
        sums[lane] = sums[lane] +% Int(weight) * Int(window[k + lane])
      }
    }

    found.extend(sums)
  }
}
