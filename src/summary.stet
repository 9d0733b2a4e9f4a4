// What's remembered of a piece of a trace, in place of its samples. It's enough to tell that the
// piece is too quiet to hold an echo.
import masks
import cpu/filters
import cpu/simd512
import ./digits { Numbers }
import ./lines { Sample }
import ./tally { Tally }

// Energy is measured in blocks of this many samples. They're laid end to end from the piece's
// start, but the last is moved back to end where the piece does. A short piece is one block.
pub const block_size = 64

pub data Summary {
  lowest: Sample,
  highest: Sample,
  loudest: Int,  // The most energy in any block, with each sample measured from a given centre.
}

// Summarizes the samples, and adds them to the tally.
pub simd fn of_samples(samples: [Sample], centre: Sample, edit counted: Tally) -> Summary {
  require not samples.is_empty()

  var lowest = samples[0], highest = samples[0], loudest = 0
  for sample in samples {
    lowest = min(lowest, sample)
    highest = max(highest, sample)
  }

  for at in 0..samples.size by block_size {
    var energy = 0
    for sample in samples[..min(at + block_size, samples.size)].last_items(block_size) {
      energy += Int(sample - centre) * Int(sample - centre)
    }

    loudest = max(loudest, energy)
  }

  counted.add(samples)
  Summary { lowest, highest, loudest }
}

// Within this distance of the centre, a block's energy fits in 31 bits.
const max_offset = 5792

// Does the same much faster, in 16-bit lanes. Returns none, and counts nothing, unless the numbers
// fill a block and are all samples, and they and the tally's window are near the centre. `places`
// is scratch space.
pub simd fn of_numbers(
  numbers: Numbers,
  centre: Sample,
  edit counted: Tally,
  edit places: [u16],
) -> Summary? {
  require places.size >= numbers.ones.size + 32

  simd512.enable()
  count = numbers.ones.size
  if count < block_size { return none }
  if (counted.from - centre).abs() > max_offset or counted.width() > max_offset { return none }

  var lanes = Lanes {
    centre: i16.wrap(centre),
    from: i16(counted.from - centre),
    width: u16(counted.width()),
  }

  for at in 0..=count - block_size by block_size {
    lanes.add(numbers, at, u64.max_value(), edit places)
  }

  if count % block_size != 0 {
    uncounted = u64.max_value() <<% (block_size - count % block_size)
    lanes.add(numbers, count - block_size, uncounted, edit places)
  }

  for _ in 0..3 { lanes.add_squares([0; 16]) }

  var fewest = i8.max_value()
  var most = i8.min_value()
  var least = i16.max_value()
  var greatest = i16.min_value()
  for k in 0..64 { fewest = min(fewest, lanes.fewest_thousands[k]) }
  for k in 0..64 { most = max(most, lanes.most_thousands[k]) }
  for k in 0..32 { least = min(least, lanes.least[k]) }
  for k in 0..32 { greatest = max(greatest, lanes.greatest[k]) }

  // The lanes wrap. The thousands can't, and they tell whether anything else did.
  if 1000 * Int(fewest) - 999 < centre - max_offset { return none }
  if 1000 * Int(most) + 999 > centre + max_offset { return none }

  lowest = try Sample.of(centre + least)
  highest = try Sample.of(centre + greatest)
  counted.add_sorted_out(lanes.below, places[..lanes.inside])
  Summary { lowest, highest, loudest: lanes.loudest[1] }
}

// A summary that's under way. `from`, `least` and `greatest` are measured from the centre.
data Lanes {
  centre: i16,
  from: i16,
  width: u16,
  fewest_thousands: [i8; 64] = [i8.max_value(); 64],
  most_thousands: [i8; 64] = [i8.min_value(); 64],
  least: [i16; 32] = [i16.max_value(); 32],
  greatest: [i16; 32] = [i16.min_value(); 32],
  sums: [i32; 16] = [0; 16],
  loudest: [i32; 16] = [0; 16],
  below: Int = 0,   // How many samples are under the tally's window,
  inside: Int = 0,  // and how many are in it.
}

// Adds the block at `at`. Only the samples that have a bit in `uncounted` go in the tally.
inline fn Lanes.add(edit self, numbers: Numbers, at: Size, uncounted: u64, edit places: [u16]) {
  ones = numbers.ones[at..at + 64]
  tens = numbers.tens[at..at + 64]
  thousands = numbers.thousands[at..at + 64]
  for k in 0..64 {
    @fewest_thousands[k] = min(@fewest_thousands[k], i8.wrap(thousands[k]))
    @most_thousands[k] = max(@most_thousands[k], i8.wrap(thousands[k]))
  }

  var squares = [i32(0); 16]
  for half in 0..2 {
    var offsets = [i16(0); 32], row = [u16(0); 32]
    for k in 0..32 {
      i = 32 * half + k
      offsets[k] = i16(i8.wrap(ones[i]))
        +% 10 *% i16(i8.wrap(tens[i]))
        +% 1000 *% i16(i8.wrap(thousands[i]))
        -% @centre
      @least[k] = min(@least[k], offsets[k])
      @greatest[k] = max(@greatest[k], offsets[k])
      row[k] = u16.wrap(offsets[k] -% @from)
    }

    for k in 0..16 {
      (even, odd) = (i32(offsets[2 * k]), i32(offsets[2 * k + 1]))
      squares[k] = squares[k] +% (even * even +% odd * odd)
    }

    wanted = u32.wrap(uncounted >> (32 * half))
    @below += (masks.bitmask_x32(k => offsets[k] < @from) & wanted).count_ones()
    inside = masks.bitmask_x32(k => row[k] < @width) & wanted
    @inside = filters.append_selected_u16(row, inside, edit places, @inside)
  }

  @add_squares(squares)
}

// Adds up a block's squares over four calls, which is quicker than all at once. Each call adds
// pairs of lanes and moves them down, so a block's sums go from the top eight lanes to lane 1. Lane
// 0 just gets what falls off the end.
inline fn Lanes.add_squares(edit self, squares: [i32; 16]) {
  var sums = [i32(0); 16]
  for k in 0..16 {
    even = if k < 8 { @sums[2 * k] } else { squares[2 * k - 16] }
    odd = if k < 8 { @sums[2 * k + 1] } else { squares[2 * k - 15] }
    sums[k] = even +% odd
  }

  for k in 0..16 { @loudest[k] = max(@loudest[k], sums[k]) }
  @sums = sums
}
