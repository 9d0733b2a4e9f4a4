// Finds echoes by matching pursuit: take the position where the pulse's shape matches best,
// subtract that echo, and repeat. It's all in whole numbers, so every processor finds the same
// ones.
import ./plain
import ./pulse { Shape }
import ./slide
import ./trace { Level }

// Strengths are in thousandths of the pulse's height.
pub const full_strength = 1000

// The strength of the weakest echo to look for.
pub type Threshold = Int where 10 <= it <= 500

// An echo's energy is the square of its strength. A cable can't return more than it's sent, so two
// traces differ by at most twice the pulse, or 4 times its energy. The rest is room for noise.
// Every echo uses some of this up, so it also ends the search.
const max_energy = 5 * full_strength * full_strength

pub type Polarity = upright | inverted

pub data Echo {
  at: Size,       // The sample at which it starts.
  strength: Int,  // Negative if it's inverted.
}

pub fn Echo.polarity(self) -> Polarity {
  if @strength > 0 { :upright } else { :inverted }
}

// The signal holds more than any cable could have made of the pulse.
pub data TooMuchEnergy {}

// Returns the echoes in the order that they were subtracted. Of two equal ones, the earlier is
// first.
//
// If `faintest` is under the threshold, the search goes on down to it. That never makes it fail:
// once it has gone under the threshold, running out of energy just ends it.
pub fn find(
  signal: [Level],
  shape: Shape,
  threshold: Threshold,
  faintest: Threshold? = none,
) -> List<Echo> {
  require shape.size <= signal.size
  claim if signal.all(level => level == 0) { succeeds and result.is_empty() }
  tested claim same as plain.echoes

  if signal.all(level => level == 0) { return [] }

  var scores = Scores(slide.scores(signal, shape))
  overlaps = self_overlaps(shape)
  shape_energy = overlaps[shape.size - 1]
  weakest = min(threshold, faintest else threshold)
  var found = List<Echo>(), energy_left = max_energy, has_gone_under = false
  loop {
    at = scores.strongest()
    strength = scores.values[at] / shape_energy
    if strength.abs() < weakest { return found }
    if strength.abs() < threshold { has_gone_under = true }
    energy_left -= strength * strength
    if energy_left < 0 {
      if has_gone_under { return found }
      fail TooMuchEnergy {}
    }

    found.push(Echo { at, strength })
    scores.subtract(overlaps, at - (shape.size - 1), strength)
  }
}

// Returns the scores that the shape gets against a copy of itself, at each shift where they
// overlap. Scores are linear, so subtracting these does the same as subtracting an echo and sliding
// again.
fn self_overlaps(shape: Shape) -> List<Int> {
  margin = List.filled(shape.size - 1, Level(0))
  slide.scores(margin + shape + margin, shape)
}

// The score at each position, in thousandths. An echo only changes a few blocks of them, so keeping
// each block's peak saves reading them all again.
type Scores { values: List<Int>, block_size: Size, peaks: List<Int> }

fn Scores.new(take values: List<Int>) -> Scores {
  for edit value in values { value *= full_strength }
  block_size = values.size.isqrt()
  peaks = values.chunks(block_size).map(block => peak(block))
  Scores { values, block_size, peaks }
}

// Returns the first position whose score is furthest from zero.
fn Scores.strongest(self) -> Size {
  highest = peak(@peaks)
  start = @block_size * (@peaks.find(highest) else panic("some block has the highest peak"))
  offset = @values[start..].find_where(value => value.abs() == highest)
    else panic("a block's peak is one of its scores")
  start + offset
}

// Subtracts `strength` times `overlaps` from the scores at `from`, which may reach past either end.
fn Scores.subtract(edit self, overlaps: [Int], from: Int, strength: Int) {
  start = max(from, 0)
  end = min(from + overlaps.size, @values.size)
  for at in start..end { @values[at] -= strength * overlaps[at - from] }

  for block in start / @block_size..end.ceil_div(@block_size) {
    @peaks[block] = peak(@values[block * @block_size..].first_items(@block_size))
  }
}

// Returns how far from zero the values reach.
simd fn peak(values: [Int]) -> Int {
  var lowest = 0, highest = 0
  for value in values {
    lowest = min(lowest, value)
    highest = max(highest, value)
  }

  max(highest, -lowest)
}
