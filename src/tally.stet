// Finds a median by counting. Only the samples in a window of values are counted one by one, so if
// the window is narrow, most are handled a vector at a time.
import masks
import cpu/simd512
import ./lines { Sample }

pub type Tally {
  pub readonly from: Sample,  // The lowest value in the window.
  below: Size,                // How many samples were lower than that.
  counts: List<Size>,         // How many had each value in the window.
}

pub fn Tally.new(from: Sample, to: Sample) -> Tally {
  require from <= to

  Tally { from, below: 0, counts: List.filled(to - from + 1, 0) }
}

pub fn Tally.width(self) -> Size { @counts.size }

pub fn Tally.add(edit self, samples: [Sample]) {
  var below: Size = 0
  for sample in samples {
    below += Int(sample < @from)
    if edit @counts.get(sample - @from) is some(count) { count += 1 }
  }

  @below += below
}

// In a window that's no wider than this, it's quicker to count one value at a time with vectors.
const max_vector_width = 16

// Adds some samples that are under the window, and some that are at these places in it.
pub simd fn Tally.add_sorted_out(edit self, below: Size, places: [u16]) {
  simd512.enable()
  @below += below
  whole = if @counts.size <= max_vector_width { places.size.round_down(32) } else { 0 }
  if whole > 0 {
    for place, edit count in @counts {
      wanted = u16(place)
      var found = 0
      for at in 0..=whole - 32 by 32 {
        row = places[at..at + 32]
        found += masks.bitmask_x32(k => row[k] == wanted).count_ones()
      }

      count += found
    }
  }

  for place in places[whole..] { @counts[Int(place)] += 1 }
}

pub fn Tally.merge(edit self, other: Tally) {
  require @from == other.from, @counts.size == other.counts.size

  @below += other.below
  for place, count in other.counts { @counts[place] += count }
}

// The sample that would be at this index if they were sorted, or none if it's outside the window.
pub fn Tally.sample_at(self, index: Size) -> Sample? {
  if index < @below { return none }
  var seen = @below
  for place, count in @counts {
    seen += count
    if seen > index { return Sample(@from + place) }
  }

  none
}
