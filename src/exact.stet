// The sums that the search is about, in arithmetic that can't overflow, and some facts about them.
// Only claims use these.

// A list counts as zeros beyond both of its ends.
pub spec fn item(all: [Int], at: Int) -> Int { all.get(at) else 0 }

// `part` is a copy of the items in `start..end`.
pub spec fn is_part(part: [Int], whole: [Int], start: Int, end: Int) -> Bool {
  part.size == end - start and every i, one in part { one == item(whole, start + i) }
}

// The same items, measured from `zero`.
pub spec fn measured_from(zero: Int, all: [Int]) -> [Int] {
  opaque

  claim result.size == all.size, every i, one in all { result[i] == one - zero }

  all.map(one => one - zero)
}

// The sum of `count` products, of the items from `a[i]` on with those from `b[j]` on.
pub spec fn dot(a: [Int], i: Int, b: [Int], j: Int, count: Int) -> Int {
  if count <= 0 { return 0 }
  dot(a, i, b, j, count - 1) + item(a, i + count - 1) * item(b, j + count - 1)
}

// How well the weights match the signal at this position.
pub spec fn score(signal: [Int], weights: [Int], at: Int) -> Int {
  dot(signal, at, weights, 0, weights.size)
}

// The score of the first `count` weights, if each applies to every `spacing`th item.
pub spec fn spaced_score(signal: [Int], weights: [Int], at: Int, spacing: Int, count: Int) -> Int {
  if count <= 0 { return 0 }
  spaced_score(signal, weights, at, spacing, count - 1)
    + item(signal, at + (count - 1) * spacing) * item(weights, count - 1)
}

// The sum of the squares of the items in `from..to`.
pub spec fn energy(all: [Int], from: Int, to: Int) -> Int {
  claim result >= 0
  decreases to - from

  if to <= from { return 0 }
  energy(all, from, to - 1) + item(all, to - 1) * item(all, to - 1)
}

// The norm of some items is the square root of their energy.
pub spec fn has_norm_within(all: [Int], from: Int, to: Int, norm: Int) -> Bool {
  norm >= 0 and energy(all, from, to) <= norm * norm
}

// No `run` items in a row within `start..end` have a greater norm.
pub spec fn has_runs_within(all: [Int], start: Int, end: Int, run: Int, norm: Int) -> Bool {
  every at in start..=end - run { has_norm_within(all, at, at + run, norm) }
}

// How far from zero the values reach.
pub spec fn peak(values: [Int]) -> Int {
  claim result >= 0, every value in values { value.abs() <= result }
  claim result == 0 or any value in values { value.abs() == result }

  last = values.last() else return 0
  max(peak(values[..values.size - 1]), last.abs())
}

pub proof fn dot_splits(a: [Int], i: Int, b: [Int], j: Int, first: Int, count: Int) {
  require 0 <= first <= count
  claim dot(a, i, b, j, count)
    == dot(a, i, b, j, first) + dot(a, i + first, b, j + first, count - first)
}

// `part` is a copy of `whole[start..]`, or of the front of that.
pub proof fn dot_of_part(whole: [Int], part: [Int], start: Int, i: Int, b: [Int], count: Int) {
  require every k in i..i + count { item(part, k) == item(whole, start + k) }
  claim dot(part, i, b, 0, count) == dot(whole, start + i, b, 0, count)
}

pub proof fn dot_is_within(a: [Int], i: Int, b: [Int], j: Int, count: Int, most: Int) {
  require count >= 0, every k in 0..count { (item(a, i + k) * item(b, j + k)).abs() <= most }
  claim dot(a, i, b, j, count).abs() <= count * most
}

pub proof fn dot_commutes(a: [Int], i: Int, b: [Int], j: Int, count: Int) {
  claim dot(a, i, b, j, count) == dot(b, j, a, i, count)
}

pub proof fn product_is_within(x: Int, y: Int, most_x: Int, most_y: Int) {
  require x.abs() <= most_x, y.abs() <= most_y
  claim (x * y).abs() <= most_x * most_y
}

pub proof fn energy_splits(all: [Int], from: Int, middle: Int, to: Int) {
  require from <= middle <= to
  claim energy(all, from, to) == energy(all, from, middle) + energy(all, middle, to)
}

pub proof fn energy_grows(all: [Int], outer_from: Int, from: Int, to: Int, outer_to: Int) {
  require outer_from <= from <= to <= outer_to
  claim energy(all, from, to) <= energy(all, outer_from, outer_to)
}

pub proof fn energy_of_part(whole: [Int], part: [Int], start: Int, from: Int, to: Int) {
  require every k in from..to { item(part, k) == item(whole, start + k) }
  claim energy(part, from, to) == energy(whole, start + from, start + to)
}

// `root` is at least the square root of `count`.
pub proof fn heights_limit_norm(all: [Int], from: Int, count: Int, height: Int, root: Int) {
  require 0 <= count <= root * root, root >= 0, height >= 0
  require every k in from..from + count { item(all, k).abs() <= height }
  claim has_norm_within(all, from, from + count, height * root)

  heights_limit_energy(all, from, count, height)
}

proof fn heights_limit_energy(all: [Int], from: Int, count: Int, height: Int) {
  require count >= 0, every k in from..from + count { item(all, k).abs() <= height }
  claim energy(all, from, from + count) <= count * (height * height)
  decreases count

  if count > 0 { heights_limit_energy(all, from, count - 1, height) }
}

// Putting zeros in place of some items never adds energy.
pub proof fn zeros_are_quieter(fewer: [Int], all: [Int], from: Int, to: Int) {
  require every k in from..to { item(fewer, k) == 0 or item(fewer, k) == item(all, k) }
  claim energy(fewer, from, to) <= energy(all, from, to)
  decreases to - from

  if from < to { zeros_are_quieter(fewer, all, from, to - 1) }
}

// The Cauchy-Schwarz inequality: a sum of products is never more than the product of the two norms.
pub proof fn cauchy_schwarz(a: [Int], i: Int, b: [Int], j: Int, count: Int, p: Int, q: Int) {
  require has_norm_within(a, i, i + count, p), has_norm_within(b, j, j + count, q)
  claim dot(a, i, b, j, count).abs() <= p * q

  // If one norm is 0, so are all the products. Otherwise weigh each side by the other's norm.
  if p > 0 and q > 0 {
    squares_are_positive(a, i, b, j, count, q, p)
    squares_are_positive(a, i, b, j, count, q, -p)
    (of_a, of_b) = (energy(a, i, i + count), energy(b, j, j + count))
    prove q * q * of_a <= q * q * p * p, p * p * of_b <= p * p * q * q
  }
}

// This is the sum of (x * a - y * b)², multiplied out.
proof fn squares_are_positive(a: [Int], i: Int, b: [Int], j: Int, count: Int, x: Int, y: Int) {
  claim 2 * x * y * dot(a, i, b, j, count)
    <= x * x * energy(a, i, i + count) + y * y * energy(b, j, j + count)

  if count > 0 {
    squares_are_positive(a, i, b, j, count - 1, x, y)
    gap = x * item(a, i + count - 1) - y * item(b, j + count - 1)
    prove gap * gap >= 0
  }
}

// The triangle inequality: the norm of a difference is at most the sum of the two norms.
pub proof fn triangle(gaps: [Int], a: [Int], b: [Int], from: Int, to: Int, p: Int, q: Int) {
  require every k in from..to { item(gaps, k) == item(a, k) - item(b, k) }
  require has_norm_within(a, from, to, p), has_norm_within(b, from, to, q)
  claim has_norm_within(gaps, from, to, p + q)

  // Multiply the squares out, and the middle term is at most 2 * p * q.
  energy_of_difference(gaps, a, b, from, to)
  cauchy_schwarz(a, from, b, from, to - from, p, q)
}

proof fn energy_of_difference(gaps: [Int], a: [Int], b: [Int], from: Int, to: Int) {
  require every k in from..to { item(gaps, k) == item(a, k) - item(b, k) }
  claim energy(gaps, from, to)
    == energy(a, from, to) - 2 * dot(a, from, b, from, to - from) + energy(b, from, to)
}
