// How late and how strong a capture's pulse is, compared with the first reference's.
import big { Integer }
import ./pulse { Pulse, Shape }
import ./slide
import ./spline { Step, steps }
import ./trace { Level, Trace }

// A percentage. A break or a short at the tester can pass for gain, so only a drift is allowed for.
pub type Gain = Int where min_gain <= it <= 120

pub const min_gain = 80

pub data Fit {
  delay: Int,  // In hundredths of a sample, and positive if the capture is late.
  gain: Gain,
}

// A weighted sum on the spline, divided by this and by the gain, is a lined-up height.
const scale_per_percent = spline.scale / 100

// Fits a capture to the pulse of a reference that rises at `reference_rise`. Returns none if the
// capture has no rise, or its best gain isn't a Gain.
pub fn find(capture: Trace, sent: Pulse, reference_rise: Size) -> Fit? {
  lag = (try sent.rise_in(capture)) - reference_rise
  margin = sent.width / 2 + 1
  first = sent.start + lag - margin
  around = spline.padded(capture, first - 1, first + 2 * margin + sent.shape.size + 2)
  sums = Sums(around, sent.shape)

  var best: Trial? = none
  for offset in 0..=2 * margin * steps {
    (energy, score) = sums.on_spline(offset / steps, offset % steps)
    if score == 0 { continue }  // At any gain, that leaves more than a delay with a score does.

    // The misfit is least at this quotient, and grows on each side of it.
    below = energy.floor_div(scale_per_percent * score)
    for gain in [below, below + 1] {
      if gain == 0 { continue }
      misfit = energy - 2 * scale_per_percent * gain * score
      trial = Trial { delay: (lag - margin) * steps + offset, gain, misfit }
      if best is not some(so_far) or trial.beats(so_far) { best = trial }
    }
  }

  found = try best
  Fit { delay: found.delay, gain: try Gain.of(found.gain) }
}

// The sums over the pulse's samples, at each whole shift. Those at any place between follow from
// them, so the time for each delay doesn't depend on the pulse's size.
data Sums {
  scores: List<Int>,          // Of the heights times the pulse's.
  products: List<List<Int>>,  // Of the heights times those that are 0, 1, 2 and 3 samples later.
}

fn Sums.new(levels: [Level], shape: Shape) -> Sums {
  Sums {
    scores: slide.scores(levels, shape),
    products: List.filled_by(4, gap => running_products(levels, gap, shape.size)),
  }
}

fn running_products(levels: [Level], gap: Size, run: Size) -> List<Int> {
  var found = List<Int>(), sum = 0
  for at in 0..levels.size - gap {
    sum += Int(levels[at]) * levels[at + gap]
    if at >= run { sum -= Int(levels[at - run]) * levels[at - run + gap] }
    if at >= run - 1 { found.push(sum) }
  }

  found
}

// The energy of the spline's weighted sums over the pulse's samples, and their score against it.
fn Sums.on_spline(self, shift: Size, step: Step) -> (i128, i128) {
  weights = spline.weights(step)
  var energy: i128 = 0, score: i128 = 0
  for j, weight in weights {
    score += i128(weight) * @scores[shift + j]
    for k, other in weights {
      energy += i128(weight * other) * @products[(j - k).abs()][shift + min(j, k)]
    }
  }

  (energy, score)
}

// The sum of squared differences that a delay and a gain leave is the pulse's own energy, plus
// `misfit` over the square of `scale_per_percent * gain`.
data Trial { delay: Int, gain: i128, misfit: i128 }

fn Trial.beats(self, other: Trial) -> Bool {
  order = @compare_misfit(other)
  order < 0 or (order == 0 and @tie_rank() < other.tie_rank())
}

fn Trial.tie_rank(self) -> (i128, Int, i128, Int) {
  ((@gain - 100).abs(), @delay.abs(), @gain, @delay)
}

// It's negative if this trial leaves less. A delay that hardly scores has a huge gain, and only
// then are the products too large for an i128.
fn Trial.compare_misfit(self, other: Trial) -> Int {
  if @misfit.checked_mul(other.gain)?.checked_mul(other.gain) is some(mine)
      and other.misfit.checked_mul(@gain)?.checked_mul(@gain) is some(theirs) {
    return Int(mine > theirs) - Int(mine < theirs)
  }

  times_square(@misfit, other.gain).compare(times_square(other.misfit, @gain))
}

fn times_square(misfit: i128, gain: i128) -> Integer {
  Integer.from_i128(misfit).mul(Integer.from_i128(gain).pow(2))
}

// How many lined-up samples the capture reaches.
pub fn Fit.reach(self, capture: Trace) -> Int {
  claim every at: Int {
    (at < result) == (100 * at + @delay <= 100 * (capture.size - 1))
  }

  capture.size - @delay.ceil_div(steps)
}

// The capture's first `size` heights, with its delay and gain undone.
pub fn Fit.undo(self, capture: Trace, size: Size) -> List<Level> {
  shift = @delay.floor_div(steps)
  around = spline.padded(capture, shift - 1, shift + size + 2)
  weights = spline.weights(@delay.floor_mod(steps))
  List.filled_by(size, at => {
    var sum = 0
    for k in 0..4 { sum += weights[k] * around[at + k] }
    Level(rounded(sum, scale_per_percent * @gain))
  })
}

// The nearest whole number to a quotient. Halves go away from zero.
pub fn rounded(total: Int, count: Int) -> Int {
  require count > 0
  claim 2 * (result * count - total).abs() <= count
  claim if 2 * (result * count - total).abs() == count { (result * count).abs() > total.abs() }

  (2 * total + total.sign() * count) / (2 * count)
}
