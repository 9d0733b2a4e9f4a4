// Why subtracting an echo from the samples does what the model does to the scores.
part of plain

spec fn is_left_of(left: [Int], residue: Residue) -> Bool {
  left.size == residue.signal.size and every at in 0..residue.positions() {
    exact.score(left, residue.shape, at) == residue.score(at)
  }
}

proof fn starting_out(signal: [Int], shape: Shape, left: [Int]) {
  require left.size == signal.size, every i, level in left { level == 1000 * signal[i] }
  claim is_left_of(left, Residue { signal, shape })
  claim shape.sum(weight => Int(weight) * weight) == exact.energy(shape, 0, shape.size)
  claim exact.energy(shape, 0, shape.size) > 0

  prove every at in 0..left.size {
    exact.score(left, shape, at) == 1000 * exact.score(signal, shape, at)
  } by {
    dot_is_linear(left, signal, signal, 0, -999, shape, at, shape.size)
  }
}

proof fn really_subtracting(residue: Residue, before: [Int], after: [Int], echo: Echo) {
  require is_left_of(before, residue), after.size == before.size
  require every i, level in after {
    level == before[i] - echo.strength * item(residue.shape, i - echo.at)
  }

  claim is_left_of(after, residue.without(echo))

  shape = residue.shape
  prove every at in 0..residue.positions() {
    exact.score(after, shape, at) == residue.without(echo).score(at)
  } by {
    dot_is_linear(after, before, shape, echo.at, echo.strength, shape, at, shape.size)
  }
}

// `after` is `before`, less `factor` times a copy of `taken` that begins at `start`.
proof fn dot_is_linear(
  after: [Int],
  before: [Int],
  taken: [Int],
  start: Int,
  factor: Int,
  weights: [Int],
  at: Int,
  count: Int,
) {
  require every i in at..at + count {
    item(after, i) == item(before, i) - factor * item(taken, i - start)
  }

  claim dot(after, at, weights, 0, count)
    == dot(before, at, weights, 0, count) - factor * dot(taken, at - start, weights, 0, count)

  if count > 0 {
    dot_is_linear(after, before, taken, start, factor, weights, at, count - 1)
  }
}
