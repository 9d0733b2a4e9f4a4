// What's remembered of a piece of a trace, in place of its samples. It's enough to tell that the
// piece is too quiet to hold an echo.
import masks
import cpu/filters
import cpu/simd512
import ./digits { Numbers }
import ./exact { measured_from }
import ./lines { Sample }
import ./tally { Tally }

// Energy is measured in blocks of this many samples. They're laid end to end from the piece's
// start, but the last is moved back to end where the piece does. A short piece is one block.
pub const block_size = 64

pub data Summary {
  lowest: Sample,
  highest: Sample,
  loudest: Int,  // The most energy in any block, with each sample measured from a given centre.
}

pub spec fn Summary.describes(self, samples: [Int], centre: Int) -> Bool {
  opaque

  (every sample in samples { @lowest <= sample <= @highest })
    and every block in 0..samples.size.ceil_div(block_size) {
      block_energy(measured_from(centre, samples), block) <= @loudest
    }
}

pub spec fn block_energy(offsets: [Int], block: Int) -> Int {
  end = min((block + 1) * block_size, offsets.size)
  exact.energy(offsets, max(end - block_size, 0), end)
}

// Summarizes the samples, and adds them to the tally.
pub simd fn of_samples(samples: [Sample], centre: Sample, edit counted: Tally) -> Summary {
  require not samples.is_empty()
  claim result.describes(samples, centre)

  var lowest = samples[0], highest = samples[0], loudest = 0
  for sample in samples {
    lowest = min(lowest, sample)
    highest = max(highest, sample)
  }

  spec offsets = measured_from(centre, samples)
  for block in 0..samples.size.ceil_div(block_size) {
    invariant every done in 0..block { block_energy(offsets, done) <= loudest }

    end = min((block + 1) * block_size, samples.size)
    start = max(end - block_size, 0)
    var energy = 0
    for k, sample in samples[start..end] {
      invariant energy == exact.energy(offsets, start, start + k)

      energy += Int(sample - centre) * Int(sample - centre)
    }

    loudest = max(loudest, energy)
  }

  counted.add(samples)
  Summary { lowest, highest, loudest }
}

// Within this distance of the centre, a block's energy fits in 31 bits.
const max_offset = 5792

// Does the same much faster, in 16-bit lanes. Returns none, and counts nothing, unless the numbers
// fill a block and are all samples, and they and the tally's window are near the centre. `places`
// is scratch space.
pub simd fn of_numbers(
  numbers: Numbers,
  centre: Sample,
  edit counted: Tally,
  edit places: [u16],
) -> Summary? {
  require places.size >= numbers.ones.size + 32
  claim if result is some(found) { found.describes(numbers.values(), centre) }
  claim if result is not none { numbers.ones.size > 0 }

  simd512.enable()
  count = numbers.ones.size
  if count < block_size { return none }
  if (counted.from - centre).abs() > max_offset or counted.width() > max_offset { return none }

  var lanes = Lanes { centre, from: i16(counted.from - centre), width: u16(counted.width()) }

  spec offsets = measured_from(centre, numbers.values())
  for block in 0..count / block_size {
    invariant if lanes.is_near() { lanes.has_measured(offsets, block) }

    lanes.add(numbers, block * block_size, u64.max_value(), edit places)
  }

  if count % block_size != 0 {
    uncounted = u64.max_value() <<% (block_size - count % block_size)
    lanes.add(numbers, count - block_size, uncounted, edit places)
  }

  prove if lanes.is_near() { lanes.has_measured(offsets, count.ceil_div(block_size)) }
  lanes.energies.finish()

  var fewest = i8.max_value()
  var most = i8.min_value()
  var least = i16.max_value()
  var greatest = i16.min_value()
  for k in 0..64 { fewest = min(fewest, lanes.fewest_thousands[k]) }
  for k in 0..64 { most = max(most, lanes.most_thousands[k]) }
  for k in 0..32 { least = min(least, lanes.least[k]) }
  for k in 0..32 { greatest = max(greatest, lanes.greatest[k]) }

  // The lanes wrap. The thousands can't, and they tell whether the offsets did. Those in turn tell
  // whether the energies did.
  if 1000 * Int(fewest) - 999 < centre - max_offset { return none }
  if 1000 * Int(most) + 999 > centre + max_offset { return none }
  if least < -max_offset or greatest > max_offset { return none }

  prove lanes.is_near()
  prove every offset in offsets { least <= offset <= greatest }

  lowest = try Sample.of(centre + least)
  highest = try Sample.of(centre + greatest)
  counted.add_sorted_out(lanes.below, places[..lanes.inside])
  Summary { lowest, highest, loudest: lanes.energies.loudest[1] }
}

// A summary that's under way. `from`, `least` and `greatest` are measured from the centre.
data Lanes {
  centre: Sample,
  from: i16,
  width: u16,
  fewest_thousands: [i8; 64] = [i8.max_value(); 64],
  most_thousands: [i8; 64] = [i8.min_value(); 64],
  least: [i16; 32] = [i16.max_value(); 32],
  greatest: [i16; 32] = [i16.min_value(); 32],
  energies: Energies = Energies {},
  below: Int = 0,   // How many samples are under the tally's window,
  inside: Int = 0,  // and how many are in it.
}

// The tests that `of_numbers` ends with would pass.
spec fn Lanes.is_near(self) -> Bool {
  (every k in 0..64 {
    1000 * @fewest_thousands[k] - 999 >= @centre - max_offset
      and 1000 * @most_thousands[k] + 999 <= @centre + max_offset
  }) and every k in 0..32 { @least[k] >= -max_offset and @greatest[k] <= max_offset }
}

spec fn Lanes.spans(self, offset: Int) -> Bool {
  any k in 0..32 { @least[k] <= offset <= @greatest[k] }
}

spec fn Lanes.has_measured(self, offsets: [Int], blocks: Int) -> Bool {
  @energies.fit()
    and (every i in 0..min(blocks * block_size, offsets.size) { @spans(offsets[i]) })
    and every block in 0..blocks { block_energy(offsets, block) <= @energies.greatest() }
}

// Adds the block at `at`. Only the samples that have a bit in `uncounted` go in the tally.
inline fn Lanes.add(edit self, numbers: Numbers, at: Size, uncounted: u64, edit places: [u16]) {
  spec offsets = measured_from(old @centre, numbers.values())
  claim @centre == old @centre,
    every offset: i16 {
      if (old self).spans(offset) { @spans(offset) }
    }

  claim if @is_near() { (old self).is_near() }
  claim if @is_near() {
    every i in at..at + block_size { @spans(exact.item(offsets, i)) }
  }

  claim if @is_near() and (old @energies).fit() {
    @energies.fit()
      and @energies.greatest()
        == max((old @energies).greatest(), exact.energy(offsets, at, at + block_size))
  }

  block = numbers.part(at, at + 64)
  @add_thousands(block.thousands)
  (first, second) = (offsets_of(block, 0, @centre), offsets_of(block, 32, @centre))
  @add_offsets(first, u32.wrap(uncounted), edit places)
  @add_offsets(second, u32.wrap(uncounted >> 32), edit places)
  prove if @is_near() {
    every k in 0..32 {
      first[k] == offsets[at + k]
        and second[k] == offsets[at + 32 + k]
        and first[k].abs() <= max_offset
        and second[k].abs() <= max_offset
    }
  }

  prove if @is_near() {
    exact.energy(offsets, at, at + block_size)
      == exact.energy(first, 0, 32) + exact.energy(second, 0, 32)
  } by {
    exact.energy_of_part(offsets, first, at, 0, 32)
    exact.energy_of_part(offsets, second, at + 32, 0, 32)
    exact.energy_splits(offsets, at, at + 32, at + block_size)
  }

  @energies.add(squares_of(first, second))
}

inline fn Lanes.add_thousands(edit self, thousands: [u8]) {
  require thousands.size == 64
  claim identical(self, Lanes {
    ..old self,
    fewest_thousands: @fewest_thousands,
    most_thousands: @most_thousands,
  })

  claim every k in 0..64 {
    @fewest_thousands[k] == min((old @fewest_thousands)[k], i8.wrap(thousands[k]))
      and @most_thousands[k] == max((old @most_thousands)[k], i8.wrap(thousands[k]))
  }

  for k in 0..64 {
    @fewest_thousands[k] = min(@fewest_thousands[k], i8.wrap(thousands[k]))
    @most_thousands[k] = max(@most_thousands[k], i8.wrap(thousands[k]))
  }
}

// How far 32 of the numbers are from the centre, or the low 16 bits of that.
inline fn offsets_of(numbers: Numbers, at: Size, centre: Sample) -> [i16; 32] {
  require at + 32 <= numbers.ones.size
  claim every k in 0..32 { result[k] == i16.wrap(numbers.at(at + k) - centre) }

  var offsets = [i16(0); 32]
  for k in 0..32 {
    offsets[k] = i16(i8.wrap(numbers.ones[at + k]))
      +% 10 *% i16(i8.wrap(numbers.tens[at + k]))
      +% 1000 *% i16(i8.wrap(numbers.thousands[at + k]))
      -% i16.wrap(centre)
  }

  offsets
}

inline fn Lanes.add_offsets(edit self, offsets: [i16; 32], wanted: u32, edit places: [u16]) {
  claim identical(self, Lanes {
    ..old self,
    least: @least,
    greatest: @greatest,
    below: @below,
    inside: @inside,
  })

  claim every k in 0..32 {
    @least[k] == min((old @least)[k], offsets[k])
      and @greatest[k] == max((old @greatest)[k], offsets[k])
  }

  var row = [u16(0); 32]
  for k in 0..32 {
    @least[k] = min(@least[k], offsets[k])
    @greatest[k] = max(@greatest[k], offsets[k])
    row[k] = place_of(offsets[k], @from)
  }

  @below += (masks.bitmask_x32(k => offsets[k] < @from) & wanted).count_ones()
  inside = masks.bitmask_x32(k => row[k] < @width) & wanted
  @inside = filters.append_selected_u16(row, inside, edit places, @inside)
}

// An offset's place in a window that begins at `from`. One that's under it wraps to beyond its end.
inline fn place_of(offset: i16, from: i16) -> u16 {
  claim if Int(offset).abs() <= max_offset and Int(from).abs() <= max_offset {
    if offset >= from { result == offset - from } else { result > max_offset }
  }

  u16.wrap(offset -% from)
}

// The lane can hold the squares of this many offsets.
spec fn holds_squares(lane: Int, count: Int) -> Bool {
  0 <= lane <= count * max_offset * max_offset
}

// Each lane gets the squares of two offsets from each half of a block.
inline fn squares_of(first: [i16; 32], second: [i16; 32]) -> [i32; 16] {
  spec are_near = every k in 0..32 {
    first[k].abs() <= max_offset and second[k].abs() <= max_offset
  }

  claim if are_near {
    every lane in result { holds_squares(lane, 4) }
  }

  claim if are_near {
    result.sum() == exact.energy(first, 0, 32) + exact.energy(second, 0, 32)
  }

  var squares = [i32(0); 16]
  for k in 0..16 {
    squares[k] = two_squares(first, 2 * k) +% two_squares(second, 2 * k)
  }

  squares
}

inline fn two_squares(offsets: [i16; 32], at: Size) -> i32 {
  require at < 31
  claim if offsets[at].abs() <= max_offset and offsets[at + 1].abs() <= max_offset {
    holds_squares(result, 2)
      and exact.energy(offsets, 0, at + 2) == exact.energy(offsets, 0, at) + result
  }

  (even, odd) = (i32(offsets[at]), i32(offsets[at + 1]))
  even * even +% odd * odd
}

// Adds up each block's squares over four calls, which is quicker than all at once. Each call adds
// pairs of lanes and moves them down, so a block's sums go from the top eight lanes to lane 1. Lane
// 0 just gets what falls off the end.
data Energies { sums: [i32; 16] = [0; 16], loudest: [i32; 16] = [0; 16] }

spec fn Energies.fit(self) -> Bool {
  every k in 2..16 {
    holds_squares(@sums[k], if k < 4 { 32 } else if k < 8 { 16 } else { 8 })
  }
}

// The energy of the block whose sums are now in this many lanes.
spec fn Energies.pending(self, lanes: Int) -> Int {
  require lanes is 2 | 4 | 8

  @sums[lanes..2 * lanes].sum()
}

spec fn Energies.greatest(self) -> Int {
  max(max(Int(@loudest[1]), @pending(2)), max(@pending(4), @pending(8)))
}

inline fn Energies.add(edit self, squares: [i32; 16]) {
  claim if (old self).fit() and every lane in squares { holds_squares(lane, 4) } {
    @fit()
      and @pending(8) == squares.sum()
      and @pending(4) == (old self).pending(8)
      and @pending(2) == (old self).pending(4)
      and @loudest[1] == max(Int((old @loudest)[1]), (old self).pending(2))
  }

  var sums = [i32(0); 16]
  for k in 0..16 {
    even = if k < 8 { @sums[2 * k] } else { squares[2 * k - 16] }
    odd = if k < 8 { @sums[2 * k + 1] } else { squares[2 * k - 15] }
    sums[k] = even +% odd
  }

  for k in 0..16 { @loudest[k] = max(@loudest[k], sums[k]) }
  @sums = sums
}

// Moves the last three blocks down to lane 1.
inline fn Energies.finish(edit self) {
  claim if (old self).fit() { @loudest[1] == (old self).greatest() }

  for _ in 0..3 { @add([0; 16]) }
}
