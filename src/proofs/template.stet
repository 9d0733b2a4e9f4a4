// Why an estimate and its correction add up to the score.
part of template

// The sum of `count` levels from `at` on.
spec fn total(levels: [Int], at: Int, count: Int) -> Int {
  if count <= 0 { 0 } else { total(levels, at, count - 1) + item(levels, at + count - 1) }
}

proof fn total_slides(levels: [Int], at: Int, count: Int) {
  require count >= 0
  claim total(levels, at + 1, count)
    == total(levels, at, count) + item(levels, at + count) - item(levels, at)
}

proof fn overlap_is_even(shape: [Int], shift: Int) {
  require 0 <= shift <= shape.size
  claim score(shape, shape, -shift) == score(shape, shape, shift)

  common = shape.size - shift
  exact.dot_splits(shape, -shift, shape, 0, shift, shape.size)
  exact.dot_commutes(shape, 0, shape, shift, common)
}

// Over the `count` weights from `from` on, the shape is `stair` higher than the rest.
proof fn stair_adds(split: Split, levels: [Int], at: Int, from: Int, count: Int, stair: Int) {
  require from >= 0, count >= 0
  require every k in from..from + count { item(split.shape, k) == stair + item(split.rest, k) }
  claim dot(levels, at, split.shape, 0, from + count) - dot(levels, at, split.rest, 0, from + count)
    == dot(levels, at, split.shape, 0, from)
      - dot(levels, at, split.rest, 0, from)
      + stair * total(levels, at + from, count)
  decreases count

  if count > 0 { stair_adds(split, levels, at, from, count - 1, stair) }
}

proof fn stairs_add_up(split: Split, levels: [Int], sums: [Int], at: Int, count: Int) {
  require 0 <= count <= split.stairs.size, at >= 0
  require at + (split.stairs.size - 1) * split.stair_size < sums.size
  require every i, sum in sums { sum == total(levels, i, split.stair_size) }
  claim exact.spaced_score(sums, split.stairs, at, split.stair_size, count)
    == dot(levels, at, split.shape, 0, count * split.stair_size)
      - dot(levels, at, split.rest, 0, count * split.stair_size)
  decreases count

  if count > 0 {
    stairs_add_up(split, levels, sums, at, count - 1)
    from = (count - 1) * split.stair_size
    stair = split.stairs[count - 1]

    stair_adds(split, levels, at, from, split.stair_size, stair)
  }
}

proof fn parts_add_up(split: Split, levels: [Int], sums: [Int], at: Int) {
  require at >= 0, at + (split.stairs.size - 1) * split.stair_size < sums.size
  require every i, sum in sums { sum == total(levels, i, split.stair_size) }
  claim exact.spaced_score(sums, split.stairs, at, split.stair_size, split.stairs.size)
    == score(levels, split.shape, at) - score(levels, split.rest, at)

  stairs_add_up(split, levels, sums, at, split.stairs.size)
  covered = split.stairs.size * split.stair_size

  stair_adds(split, levels, at, covered, split.rest.size - covered, 0)
}
