// Reading and searching, written in the slow and obvious way. The program never runs this. It's
// what the fast code is compared with, so it mustn't share any of that code.
import ./echoes { Echo, Threshold, TooMuchEnergy }
import ./lines { ReadError, Sample }
import ./pulse { Shape }
import ./trace { Level }

pub fn samples(text: [u8]) -> List<Sample> {
  var found = List<Sample>(), line_number = 0
  body = text.strip_prefix("\u{feff}") else text
  for padded in body.split('\n') {
    line_number += 1
    line = padded.trim()
    if line.is_empty() or line[0] == '#' { continue }
    number = line.to_int() else fail ReadError.bad_sample(line_number)
    found.push(Sample.of(number) else fail ReadError.bad_sample(line_number))
  }

  if found.is_empty() { fail ReadError.empty }
  found
}

pub fn median(all: [Sample]) -> Sample {
  require not all.is_empty()

  all.sorted()[all.size / 2]
}

pub fn scores(signal: [Level], weights: [Level]) -> List<Int> {
  require 1 <= weights.size <= signal.size, weights.size <= 65_536

  var found = List<Int>()
  for at in 0..signal.size - weights.size + 1 {
    var sum = 0
    for k, weight in weights { sum += Int(weight) * signal[at + k] }
    found.push(sum)
  }

  found
}

// Really subtracts each echo from the signal, and slides the shape along all that's left.
pub fn echoes(
  signal: [Level],
  shape: Shape,
  threshold: Threshold,
  faintest: Threshold?,
) -> List<Echo> {
  require shape.size <= signal.size

  shape_energy = shape.sum(weight => Int(weight) * weight)
  var left = signal.map(level => 1000 * Int(level)), found = List<Echo>()
  loop {
    var best_at = 0, best_score = 0
    for at in 0..left.size - shape.size + 1 {
      var score = 0
      for k, weight in shape { score += weight * left[at + k] }
      if score.abs() > best_score.abs() { (best_at, best_score) = (at, score) }
    }

    strength = best_score / shape_energy
    counts = strength.abs() >= threshold or (faintest is some(least) and strength.abs() >= least)
    if not counts { return found }
    found.push(Echo { at: best_at, strength })
    if found.sum(echo => echo.strength * echo.strength) > 5_000_000 {
      if found.all(echo => echo.strength.abs() >= threshold) { fail TooMuchEnergy {} }
      return found[..found.size - 1]
    }

    for k, weight in shape { left[best_at + k] -= strength * weight }
  }
}
