// Reading, lining up and searching, written in the slow and obvious way. The program never runs
// this. It's what the fast code is compared with, so it mustn't share any of that code.
part proofs/plain

import ./echoes { Echo, Threshold, TooMuchEnergy }
import ./exact { dot, item }
import ./lines { ReadError, Sample }
import ./pulse { Missing, Pulse, Shape }
import ./pursuit { Residue }
import ./trace { Level }

pub fn samples(text: [u8]) -> List<Sample> {
  var found = List<Sample>(), line_number = 0
  body = text.strip_prefix("\u{feff}") else text
  for padded in body.split('\n') {
    line_number += 1
    line = padded.trim()
    if line.is_empty() or line[0] == '#' { continue }
    number = line.to_int() else fail ReadError.bad_sample(line_number)
    found.push(Sample.of(number) else fail ReadError.bad_sample(line_number))
  }

  if found.is_empty() { fail ReadError.empty }
  found
}

pub fn median(all: [Sample]) -> Sample {
  require not all.is_empty()

  all.sorted()[all.size / 2]
}

pub fn sent(reference: [Level]) -> Pulse {
  var height = 0
  for level in reference { height = max(height, Int(level).abs()) }
  if height == 0 { fail Missing.flat }

  rise = reference.find_where(level => 2 * Int(level).abs() >= height) else panic("the tallest is")
  clear = min(8 * quartile_bend(reference.last_items(4096)), height / 4)
  start = edge(reference, rise, -1, height, clear)
  end = edge(reference, rise, 1, height, clear) + 1
  if start == 0 { fail Missing.cut_off }
  if end - start > 65_536 { fail Missing.too_long }
  if reference.size - end <= end - start { fail Missing.no_room }

  shape = reference[start..end]
  Pulse { start, shape, width: shape.count(level => 2 * Int(level).abs() >= height), clear }
}

fn edge(reference: [Level], from: Int, step: Int, height: Int, clear: Int) -> Int {
  var last_loud = from, at = from + step
  while reference.get(at) is some(level) {
    if 20 * Int(level).abs() >= height {
      if (at - last_loud).abs() == 1 or Int(level).abs() >= clear { last_loud = at }
    } else if (at - last_loud).abs() > 1 + (last_loud - from).abs() / 4 {
      break
    }

    at += step
  }

  last_loud
}

// The size of the second difference that's a quarter of the way up from the least.
fn quartile_bend(levels: [Level]) -> Int {
  bends = steps(steps(levels.map(level => Int(level)))).map(bend => bend.abs()).sorted()
  if bends.is_empty() { 0 } else { bends[bends.size / 4] }
}

fn steps(levels: [Int]) -> List<Int> {
  var found = List<Int>()
  for at in 1..levels.size { found.push(levels[at] - levels[at - 1]) }
  found
}

// The height at a place that's given in hundredths of a sample, times two million.
pub fn height_at(levels: [Level], place: Int) -> Int {
  (at, t) = (place.floor_div(100), place.floor_mod(100))
  around = [-1, 0, 1, 2].map(step => Int(levels.get(at + step) else 0))
  (a, b, c, d) = (around[0], around[1], around[2], around[3])
  2 * b * 100 * 100 * 100
    + (c - a) * t * 100 * 100
    + (2 * a - 5 * b + 4 * c - d) * t * t * 100
    + (3 * b - a - 3 * c + d) * t * t * t
}

// Tries every delay with every gain up to `max_gain` either way, and returns the best of each.
pub fn best_fit(levels: [Level], reference: [Level], max_gain: Int) -> (Int, Int)? {
  found = sent(reference)
  height = found.shape.map(level => Int(level).abs()).max() else panic("a pulse has samples")
  rise = try levels.find_where(level => 2 * Int(level).abs() >= height)
  own_rise = reference.find_where(level => 2 * Int(level).abs() >= height) else panic("it's there")
  (lag, margin) = (100 * (rise - own_rise), 100 * (found.width / 2 + 1))

  // The sum of squared differences is `least` over the square of 20,000 times the gain.
  var least: i128? = none, best = (0, 0, 0, 0)
  for delay in lag - margin..=lag + margin {
    heights =
      List.filled_by(found.shape.size, k => height_at(levels, 100 * (found.start + k) + delay))
    for gain in -max_gain..=max_gain {
      if gain == 0 { continue }
      var sum: i128 = 0
      for k, level in found.shape {
        gap = i128(heights[k] - 20_000 * gain * level)
        sum += gap * gap
      }

      rank = ((gain - 100).abs(), delay.abs(), gain, delay)
      if least is not some(old_sum)
          or (sum * best.2 * best.2, rank) < (old_sum * gain * gain, best) {
        (least, best) = (sum, rank)
      }
    }
  }

  (best.3, best.2)
}

// The heights with a delay and a gain undone, as far as the capture reaches.
pub fn lined_up(levels: [Level], delay: Int, gain: Int) -> List<Int> {
  var found = List<Int>()
  while 100 * found.size + delay <= 100 * (levels.size - 1) {
    found.push(rounded(100 * height_at(levels, 100 * found.size + delay), 2_000_000 * gain))
  }

  found
}

pub fn mean(all: [List<Int>], size: Size) -> List<Int> {
  List.filled_by(size, at => rounded(all.sum(levels => levels[at]), all.size))
}

// The strength of the strongest echo in a difference, if it reaches the threshold plus the noise.
pub fn passing_echo(difference: [Level], pulse: Pulse, threshold: Threshold) -> Int? {
  best = scores(difference, pulse.shape).map(score => score.abs()).max() else panic("it fits")
  strength = 1000 * best / pulse.shape.sum(weight => Int(weight) * weight)
  if strength >= threshold + noise(difference[..pulse.start], pulse.shape) {
    strength
  } else {
    none
  }
}

// Halves go away from zero.
fn rounded(total: Int, count: Int) -> Int {
  total.sign() * (total.abs() / count + Int(2 * (total.abs() % count) >= count))
}

// The strength of an echo at four standard deviations of the noise.
pub fn noise(lead_in: [Level], shape: Shape) -> Int {
  variance = energy(lead_in) / F64(lead_in.size)
  share = 4.0 * (variance / energy(shape)).sqrt()
  (share * 1000.0).to_int() else panic("a pulse has energy, and a lead-in")
}

fn energy(levels: [Level]) -> F64 {
  var sum = 0.0
  for level in levels { sum += F64(level) * F64(level) }
  sum
}

pub fn scores(signal: [Level], weights: [Level]) -> List<Int> {
  require 1 <= weights.size <= signal.size, weights.size <= 65_536

  var found = List<Int>()
  for at in 0..signal.size - weights.size + 1 {
    var sum = 0
    for k, weight in weights { sum += Int(weight) * signal[at + k] }
    found.push(sum)
  }

  found
}

// Really subtracts each echo from the signal, and slides the shape along all that's left.
pub fn echoes(
  signal: [Level],
  shape: Shape,
  threshold: Threshold,
  faintest: Threshold?,
) -> List<Echo> {
  require shape.size <= signal.size
  spec weakest = min(threshold, faintest else threshold)
  spec answer = Residue { signal, shape }.echoes(threshold, weakest)
  claim if answer is some(expected) { succeeds and result == expected } else { fails }

  shape_energy = shape.sum(weight => Int(weight) * weight)
  var left = signal.map(level => 1000 * Int(level)), found = List<Echo>()
  proof starting_out(signal, shape, left)
  loop {
    spec residue = Residue { signal, shape, found }

    invariant residue.echoes(threshold, weakest) == answer, residue.energy_used() >= 0
    invariant is_left_of(left, residue)

    var best_at = 0, best_score = 0
    for at in 0..left.size - shape.size + 1 {
      invariant if at == 0 {
        best_at == 0 and best_score == 0
      } else {
        residue.is_strongest(best_at, at) and best_score == residue.score(best_at)
      }

      var score = 0
      for k, weight in shape {
        invariant score == dot(left, at, shape, 0, k)

        score += weight * left[at + k]
      }

      if score.abs() > best_score.abs() { (best_at, best_score) = (at, score) }
    }

    strength = best_score / shape_energy
    proof pursuit.next_echo(residue, Echo { at: best_at, strength }, threshold, weakest)
    counts = strength.abs() >= threshold or (faintest is some(least) and strength.abs() >= least)
    if not counts { return found }
    found.push(Echo { at: best_at, strength })
    if found.sum(echo => echo.strength * echo.strength) > 5_000_000 {
      if found.all(echo => echo.strength.abs() >= threshold) { fail TooMuchEnergy {} }
      return found[..found.size - 1]
    }

    spec before = left
    for k, weight in shape {
      invariant left.size == before.size,
        every i, level in left {
          level == before[i] - if i < best_at + k { strength * item(shape, i - best_at) } else { 0 }
        }

      left[best_at + k] -= strength * weight
    }

    proof really_subtracting(residue, before, left, Echo { at: best_at, strength })
  }
}
