// How late and how strong a capture's pulse is, compared with the first reference's.
import ./spline { steps }
import ./trace { Level, Trace }

// A percentage. A break or a short at the tester can pass for gain, so only a drift is allowed for.
pub type Gain = Int where 80 <= it <= 120

pub data Fit {
  delay: Int,  // In hundredths of a sample, and positive if the capture is late.
  gain: Gain,
}

// A weighted sum on the spline, divided by this and by the gain, is a lined-up height.
const scale_per_percent = spline.scale / 100

// How many lined-up samples the capture reaches.
pub fn Fit.reach(self, capture: Trace) -> Int {
  claim every at: Int {
    (at < result) == (100 * at + @delay <= 100 * (capture.size - 1))
  }

  capture.size - @delay.ceil_div(steps)
}

// The capture's first `size` heights, with its delay and gain undone.
pub fn Fit.undo(self, capture: Trace, size: Size) -> List<Level> {
  shift = @delay.floor_div(steps)
  around = spline.padded(capture, shift - 1, shift + size + 2)
  weights = spline.weights(@delay.floor_mod(steps))
  List.filled_by(size, at => {
    var sum = 0
    for k in 0..4 { sum += weights[k] * around[at + k] }
    Level(rounded(sum, scale_per_percent * @gain))
  })
}

// The nearest whole number to a quotient. Halves go away from zero.
pub fn rounded(total: Int, count: Int) -> Int {
  require count > 0
  claim 2 * (result * count - total).abs() <= count
  claim if 2 * (result * count - total).abs() == count { (result * count).abs() > total.abs() }

  (2 * total + total.sign() * count) / (2 * count)
}
