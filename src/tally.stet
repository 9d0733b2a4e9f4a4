// Finds a median by counting. Only the samples in a window of values are counted one by one, so if
// the window is narrow, most are handled a vector at a time.
import ./lines { Sample }

pub type Tally {
  pub readonly from: Sample,  // The lowest value in the window.
  below: Size,                // How many samples were lower than that.
  counts: List<Size>,         // How many had each value in the window.
}

pub fn Tally.new(from: Sample, to: Sample) -> Tally {
  require from <= to

  Tally { from, below: 0, counts: List.filled(to - from + 1, 0) }
}

pub fn Tally.width(self) -> Size { @counts.size }

pub fn Tally.add(edit self, samples: [Sample]) {
  var below: Size = 0
  for sample in samples {
    below += Int(sample < @from)
    if edit @counts.get(sample - @from) is some(count) { count += 1 }
  }

  @below += below
}

// Adds some samples that are under the window, and some that are at these places in it.
pub fn Tally.add_sorted_out(edit self, below: Size, places: [u16]) {
  @below += below
  for place in places { @counts[Int(place)] += 1 }
}

pub fn Tally.merge(edit self, other: Tally) {
  require @from == other.from, @counts.size == other.counts.size

  @below += other.below
  for place, count in other.counts { @counts[place] += count }
}

// The sample that would be at this index if they were sorted, or none if it's outside the window.
pub fn Tally.sample_at(self, index: Size) -> Sample? {
  if index < @below { return none }
  var seen = @below
  for place, count in @counts {
    seen += count
    if seen > index { return Sample(@from + place) }
  }

  none
}
