// The search, written in the slow and obvious way. The program never runs this. It's what the fast
// code is compared with, so it mustn't share any of that code.
import ./echoes { Echo, Threshold, TooMuchEnergy }
import ./pulse { Shape }
import ./trace { Level }

pub fn scores(signal: [Level], weights: [Level]) -> List<Int> {
  require 1 <= weights.size <= signal.size, weights.size <= 65_536

  var found = List<Int>()
  for at in 0..signal.size - weights.size + 1 {
    var sum = 0
    for k, weight in weights { sum += Int(weight) * signal[at + k] }
    found.push(sum)
  }

  found
}

// Really subtracts each echo from the signal, and slides the shape along all that's left.
pub fn echoes(
  signal: [Level],
  shape: Shape,
  threshold: Threshold,
  faintest: Threshold?,
) -> List<Echo> {
  require shape.size <= signal.size

  shape_energy = shape.sum(weight => Int(weight) * weight)
  var left = signal.map(level => 1000 * Int(level)), found = List<Echo>()
  loop {
    var best_at = 0, best_score = 0
    for at in 0..left.size - shape.size + 1 {
      var score = 0
      for k, weight in shape { score += weight * left[at + k] }
      if score.abs() > best_score.abs() { (best_at, best_score) = (at, score) }
    }

    strength = best_score / shape_energy
    counts = strength.abs() >= threshold or (faintest is some(least) and strength.abs() >= least)
    if not counts { return found }
    found.push(Echo { at: best_at, strength })
    if found.sum(echo => echo.strength * echo.strength) > 5_000_000 {
      if found.all(echo => echo.strength.abs() >= threshold) { fail TooMuchEnergy {} }
      return found[..found.size - 1]
    }

    for k, weight in shape { left[best_at + k] -= strength * weight }
  }
}
