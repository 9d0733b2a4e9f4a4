// A capture's heights between its samples, which follow a Catmull-Rom spline. It's all in whole
// numbers, so every processor lines a capture up the same way.
import ./trace { Level, Trace }

// A place on the spline is given in hundredths of a sample.
pub const steps = 100

// The weights are multiplied by this, which makes them whole.
pub const scale = 2 * steps * steps * steps

pub type Step = Int where 0 <= it < steps

// The weights of the four samples around a place that's this far past the second of them.
pub fn weights(step: Step) -> [Int; 4] {
  // The spline goes through the samples, and keeps a flat line flat and a slope straight.
  claim if step == 0 { result == [0, scale, 0, 0] }
  claim result[0] + result[1] + result[2] + result[3] == scale
  claim steps * (result[2] + 2 * result[3] - result[0]) == step * scale

  (linear, square, cube) = (step * steps * steps, step * step * steps, step * step * step)
  [
    2 * square - cube - linear,
    scale + 3 * cube - 5 * square,
    linear + 4 * square - 3 * cube,
    cube - square,
  ]
}

// The heights of the samples in `start..end`, with 0 for any that are outside the capture.
pub fn padded(capture: Trace, start: Int, end: Int) -> List<Level> {
  require start <= end

  var found = List.filled(end - start, Level(0))
  (from, to) = (max(start, 0), min(end, capture.size))
  if from < to {
    found[from - start..to - start].copy_from(capture.levels(from, to))
  }

  found
}
