// Cuts the test pulse out of the reference. Its shape is what's searched for, and its position is
// distance zero.
import ./exact
import ./slide
import ./trace { Level, Trace }

const max_size = slide.max_weights

// A sample is quiet if it's under 1/20 of the tallest one.
const quiet_ratio = 20

// How many of the reference's last samples its noise is measured in.
const noise_samples = 4096

pub type Shape = List<Level> where 1 <= it.size <= max_size and it.any(level => level != 0)

pub proof fn has_energy(shape: Shape) { claim exact.energy(shape, 0, shape.size) > 0 }

pub data Pulse {
  start: Size,  // The sample at which the pulse is sent.
  shape: Shape,
  width: Size,     // How many of its samples reach half of its height.
  clear: Int = 0,  // The level from which a sample stands clear of the reference's noise.
}

pub table Missing | message: LogLine {
  flat            | "there's no pulse, just a flat line"
  cut_off         | "the pulse has begun by the first sample, so start the capture earlier"
  no_room         | "the capture ends too soon after the pulse to hold an echo"
  too_long        | "the pulse lasts for more than 65536 samples"
}

// The pulse is the first thing to reach half of the greatest height. It needn't be the tallest,
// since noise can lift the echo of an open end above it.
pub fn find(reference: Trace) -> Pulse {
  height = reference.height()
  if height == 0 { fail Missing.flat }

  var window = Window { first: 0, levels: [] }
  rise = first_tall(reference, edit window, height) else fail reference.changed()
  clear = clear_of_noise(reference, height)
  start = edge(reference, edit window, rise, -1, height, clear)
  end = edge(reference, edit window, rise, 1, height, clear) + 1
  if start == 0 { fail Missing.cut_off }
  if end - start > max_size { fail Missing.too_long }
  if reference.size - end <= end - start { fail Missing.no_room }

  shape = Shape.of(reference.levels(start, end)) else fail reference.changed()
  Pulse { start, shape, width: shape.count(level => is_tall(level, height)), clear }
}

// A capture's first sample to reach half of this pulse's height, either way up.
pub fn Pulse.rise_in(self, capture: Trace) -> Size? {
  (lowest, highest) = slide.extremes(@shape)
  var window = Window { first: 0, levels: [] }
  first_tall(capture, edit window, max(highest, -lowest))
}

fn first_tall(capture: Trace, edit window: Window, height: Int) -> Size? {
  var at = capture.lower_until(height.ceil_div(2))
  while not is_tall(try window.get(capture, at), height) { at += 1 }
  at
}

// Whether two samples that differ by this much could both be quiet, apart from noise.
pub fn Pulse.is_quiet_difference(self, difference: Level) -> Bool {
  size = Int(difference).abs()
  size < @clear or @shape.any(level => quiet_ratio * size < 2 * Int(level).abs())
}

fn is_tall(level: Level, height: Int) -> Bool { 2 * Int(level).abs() >= height }

// About six standard deviations of the reference's noise, or a quarter of the height if that's
// less. Noise bends a trace at every sample and echoes only at some, so it's measured by the lower
// quartile of the bends, at the end of the capture, where the echoes have died away.
fn clear_of_noise(reference: Trace, height: Int) -> Int {
  tail = reference.levels(max(reference.size - noise_samples, 0), reference.size)
  if tail.size < 3 { return 0 }

  bends = List.filled_by(tail.size - 2, i => (Int(tail[i]) - 2 * tail[i + 1] + tail[i + 2]).abs())
  min(8 * bends.sorted()[bends.size / 4], height / 4)
}

// Walks from a tall sample in one direction, and returns the pulse's last loud sample. A pulse that
// rings is quiet each time it crosses zero, so a gap that's short for the pulse doesn't end it.
// Noise has such gaps too, so behind one the pulse only goes on from a sample that reaches `clear`.
fn edge(
  reference: Trace,
  edit window: Window,
  from: Int,
  step: Int,
  height: Int,
  clear: Int,
) -> Int {
  var last_loud = from, at = from + step
  while window.get(reference, at) is some(level) {
    if quiet_ratio * Int(level).abs() >= height {
      if at == last_loud + step or Int(level).abs() >= clear { last_loud = at }
    } else if (at - last_loud).abs() > 1 + (last_loud - from).abs() / 4 {
      break
    }

    at += step
  }

  last_loud
}

// The levels that were read last.
data Window { first: Size, levels: List<Level> }

const window_size = 4096

// Returns none beyond either end of the trace.
fn Window.get(edit self, reference: Trace, at: Int) -> Level? {
  if @levels.get(at - @first) is some(level) { return level }
  if not (0 <= at < reference.size) { return none }

  @first = at.round_down(window_size)
  @levels = reference.levels(@first, min(@first + window_size, reference.size))
  @levels[at - @first]
}
