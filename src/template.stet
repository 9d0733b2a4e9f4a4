// The pulse's shape, prepared for the search. It's split into a staircase and what's left over. The
// staircase is quick to slide, since each stair is one product, and it gives an estimate of every
// score. The rest only has to be slid where an estimate is close to the best.
part proofs/template

import cpu/simd512
import ./exact { dot, has_norm_within, item, score }
import ./pulse { Shape }
import ./slide
import ./trace { Level, max_level }

pub type Template {
  pub readonly size: Size,
  pub readonly energy: Int,  // The score that the shape gets against itself.
  // The scores that it gets against a copy of itself, at each shift where they overlap. Scores are
  // linear, so subtracting these does the same as subtracting an echo and sliding again.
  pub readonly overlaps: List<Int>,
  split: Split,
  pub readonly shape_norm: Int,
  pub readonly rest_norm: Int,
}
  claim @size == @split.shape.size, @overlaps.size == 2 * @size - 1
  claim @energy == exact.energy(@split.shape, 0, @size), @energy > 0
  claim every i, overlap in @overlaps {
    overlap == score(@split.shape, @split.shape, i - (@size - 1))
  }
  claim has_norm_within(@split.shape, 0, @size, @shape_norm)
  claim has_norm_within(@split.rest, 0, @size, @rest_norm)

pub spec fn Template.shape(self) -> [Level] { @split.shape }

pub spec fn Template.rest(self) -> [Level] { @split.rest }

// Beyond the ends of the list, the shape doesn't overlap its copy.
pub proof fn overlap_at(pulse: Template, shift: Int) {
  claim item(pulse.overlaps, shift + pulse.size - 1) == score(pulse.shape(), pulse.shape(), shift)
}

type Split {
  shape: ProofOnly<List<Level>>,
  stair_size: Size,
  stairs: List<Level>,
  rest: List<Level>,
}
  claim @stair_size >= 1, @stairs.size >= 1
  claim @stairs.size * @stair_size <= @rest.size, @rest.size == @shape.size <= slide.max_weights
  claim every k, weight in @shape { weight == item(@stairs, k / @stair_size) + @rest[k] }

fn Split.new(shape: Shape) -> Split {
  claim result.shape == shape

  stair_size = shape.size.isqrt()
  var stairs = List<Level>(), rest = copy shape[..]
  for index in 0..shape.size / stair_size {
    invariant stairs.size == index, rest.size == shape.size

    // The middle of the range leaves the least height, which suits narrow lanes.
    at = index * stair_size
    (lowest, highest) = slide.extremes(shape[at..at + stair_size])
    stair = Level((lowest + highest) >> 1)
    stairs.push(stair)
    lower(edit rest[at..at + stair_size], stair)
  }

  Split { shape: proof_only(shape), stair_size, stairs, rest }
}

fn lower(edit weights: [Level], stair: Level) {
  claim every k, weight in weights { weight == (old weights)[k] - stair }

  for edit weight in weights { weight -= stair }
}

pub fn Template.new(shape: Shape) -> Template {
  claim result.shape() == shape

  split = Split(shape)
  proof pulse.has_energy(shape)
  Template {
    size: shape.size,
    energy: energy(shape),
    overlaps: split.self_overlaps(shape),
    shape_norm: norm(energy(shape)),
    rest_norm: norm(energy(split.rest)),
    split,
  }
}

// A shift to the left gives the same score as one to the right.
fn Split.self_overlaps(self, shape: Shape) -> List<Int> {
  proved require shape == @shape
  claim result.size == 2 * shape.size - 1
  claim every i, overlap in result { overlap == score(shape, shape, i - (shape.size - 1)) }

  padded = shape + List.filled(shape.size.round_up(slide.block_size) - 1, Level(0))
  (estimates, corrections) = (@estimates(padded), slide.scores(padded, @rest))
  right = List.filled_by(shape.size, shift => estimates[shift] + corrections[shift])
  prove every shift, overlap in right {
    overlap == score(shape, shape, shift) and overlap == score(shape, shape, -shift)
  } by {
    exact.dot_of_part(shape, padded, 0, shift, shape, shape.size)
    overlap_is_even(shape, shift)
  }

  right[1..].reversed() + right
}

fn Split.estimates(self, levels: [Level]) -> List<Int> {
  require @rest.size <= levels.size
  claim result.size == levels.size - @rest.size + 1
  claim every estimate in result { estimate.abs() <= slide.max_score }
  claim every at, estimate in result {
    estimate + score(levels, @rest, at) == score(levels, @shape, at)
  }

  count = levels.size - @rest.size + 1 + (@stairs.size - 1) * @stair_size
  sums = running_sums(levels, @stair_size, count)
  found = slide.spaced_scores(sums, @stairs, @stair_size)
  prove every at, estimate in found {
    estimate + score(levels, @rest, at) == score(levels, @shape, at)
  } by {
    parts_add_up(self, levels, sums, at)
  }

  found
}

// Each of these is the sum of the levels under a stair that starts there.
fn running_sums(levels: [Level], stair_size: Size, count: Size) -> List<i32> {
  require stair_size >= 1, stair_size - 1 + count <= levels.size
  claim result.size == count, slide.are_sums_of(stair_size, result)
  claim every at, sum in result { sum == total(levels, at, stair_size) }

  var sums = List.filled(count, i32(0)), sum: i32 = 0
  for at in 0..stair_size - 1 { sum += levels[at] }

  entering = levels[stair_size - 1..stair_size - 1 + count]
  for at in 0..count {
    invariant sums.size == count, sum == total(levels, at, stair_size - 1)

    sums[at] = sum + entering[at]
    sum += entering[at] - levels[at]
    proof total_slides(levels, at, stair_size - 1)
  }

  sums
}

// Estimates the score at each position where all of the shape fits.
pub fn Template.estimates(self, levels: [Level]) -> List<Int> {
  require @size <= levels.size
  claim result.size == levels.size - @size + 1
  claim every estimate in result { estimate.abs() <= slide.max_score }
  claim every at, estimate in result {
    estimate + score(levels, @rest(), at) == score(levels, @shape(), at)
  }

  @split.estimates(levels)
}

// What has to be added to each estimate to make it exact.
pub fn Template.corrections(self, levels: [Level]) -> List<Int> {
  claim result.size == levels.size - @size + 1
  claim every at, correction in result { correction == score(levels, @rest(), at) }

  slide.scores(levels, @split.rest)
}

// The most that a correction can be, either way, over levels with this norm.
pub fn Template.max_correction(self, levels_norm: Int) -> Int { levels_norm * @rest_norm }

// The most that a score can be, likewise.
pub fn Template.max_score(self, levels_norm: Int) -> Int { levels_norm * @shape_norm }

// The sum of the squares. The limit on the size keeps it under 2^53, so `+%` never wraps.
pub simd fn energy(levels: [Level]) -> Int {
  require levels.size <= slide.max_weights
  claim result == exact.energy(levels, 0, levels.size)

  simd512.enable()
  var sum = 0
  for at, level in levels {
    invariant sum == exact.energy(levels, 0, at), sum <= at * max_level * max_level

    sum = sum +% Int(level) * Int(level)
  }

  sum
}

// The square root of an energy, rounded up.
pub fn norm(energy: Int) -> Int {
  require energy >= 0
  claim result >= 0, energy <= result * result

  root = energy.isqrt()
  if root * root == energy { root } else { root + 1 }
}
