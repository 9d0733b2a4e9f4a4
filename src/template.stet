// The pulse's shape, prepared for the search. It's split into a staircase and what's left over. The
// staircase is quick to slide, since each stair is one product, and it gives an estimate of every
// score. The rest only has to be slid where an estimate is close to the best.
import cpu/simd512
import ./pulse { Shape }
import ./slide
import ./trace { Level }

pub type Template {
  pub readonly size: Size,
  pub readonly energy: Int,  // The score that the shape gets against itself.
  // The scores that it gets against a copy of itself, at each shift where they overlap. Scores are
  // linear, so subtracting these does the same as subtracting an echo and sliding again.
  pub readonly overlaps: List<Int>,
  stair_size: Size,
  stairs: List<Level>,
  rest: List<Level>,
  shape_norm: Int,
  rest_norm: Int,
}

pub fn Template.new(shape: Shape) -> Template {
  stair_size = shape.size.isqrt()
  var stairs = List<Level>(), rest = copy shape[..]
  for at in 0..=shape.size - stair_size by stair_size {
    // The middle of the range leaves the least height, which suits narrow lanes.
    (lowest, highest) = slide.extremes(shape[at..at + stair_size])
    stair = Level((lowest + highest) >> 1)
    stairs.push(stair)
    for edit weight in rest[at..at + stair_size] { weight -= stair }
  }

  var template = Template {
    size: shape.size,
    energy: energy(shape),
    overlaps: [],
    stair_size,
    stairs,
    shape_norm: norm(energy(shape)),
    rest_norm: norm(energy(rest)),
    rest,
  }

  template.overlaps = template.self_overlaps(shape)
  template
}

// A shift to the left gives the same score as one to the right.
fn Template.self_overlaps(self, shape: Shape) -> List<Int> {
  padded = shape + List.filled(shape.size.round_up(slide.block_size) - 1, Level(0))
  var right = @estimates(padded)
  for shift, correction in @corrections(padded) { right[shift] += correction }
  right[1..shape.size].reversed() + right[..shape.size]
}

// Estimates the score at each position where all of the shape fits.
pub fn Template.estimates(self, levels: [Level]) -> List<Int> {
  require @size <= levels.size

  // Each of these is the sum of the levels under a stair that starts there.
  var sums = List.filled(levels.size - @size + 1 + (@stairs.size - 1) * @stair_size, i32(0))
  var sum: i32 = 0
  for level in levels[..@stair_size - 1] { sum += level }
  entering = levels[@stair_size - 1..@stair_size - 1 + sums.size]
  for at, edit total in sums {
    total = sum + entering[at]
    sum += entering[at] - levels[at]
  }

  slide.spaced_scores(sums, @stairs, @stair_size)
}

// What has to be added to each estimate to make it exact.
pub fn Template.corrections(self, levels: [Level]) -> List<Int> { slide.scores(levels, @rest) }

// The most that a correction can be, either way, over levels with this norm. A sum of products is
// never more than the product of the two norms, which is the Cauchy-Schwarz inequality.
pub fn Template.max_correction(self, levels_norm: Int) -> Int { levels_norm * @rest_norm }

// The most that a score can be, likewise.
pub fn Template.max_score(self, levels_norm: Int) -> Int { levels_norm * @shape_norm }

// The sum of the squares. The limit on the size keeps it under 2^53, so `+%` never wraps.
pub simd fn energy(levels: [Level]) -> Int {
  require levels.size <= slide.max_weights

  simd512.enable()
  var sum = 0
  for level in levels { sum = sum +% Int(level) * Int(level) }
  sum
}

// The square root of an energy, rounded up.
pub fn norm(energy: Int) -> Int {
  require energy >= 0

  root = energy.isqrt()
  if root * root == energy { root } else { root + 1 }
}
