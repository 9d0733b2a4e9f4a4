// Makes captures with echoes planted in them. Each echo is always a pair: its delay behind the
// pulse in samples, and its strength in thousandths of the pulse, which is negative if it's
// inverted. So (30, -333) is a splice at 3 m, since a sample is about 10 cm in all the tests.
import ./captures
import ./lines { Sample }
import ./trace { Trace }

// How a capture is taken.
pub data Scope {
  shape: List<Int>,  // The pulse's heights.
  start: Size,       // The sample at which it's sent.
  size: Size,        // How many samples are kept. An echo may run off the end.
  gain: Int = 100,   // A percentage.
  baseline: Int = 0,
}

pub const spike = Scope { shape: [1000, 2000, 1000], start: 5, size: 130 }
pub const bump = Scope { shape: [200, 700, 1000, 700, 200], start: 10, size: 150 }

pub fn square(width: Size, height: Int, start: Size, size: Size) -> Scope {
  Scope { shape: List.filled(width, height), start, size }
}

// The same scope, once its trigger, gain and baseline have wandered.
pub fn Scope.drifted(self, late: Int = 0, gain: Int = 100, baseline: Int = 0) -> Scope {
  Scope { ..self, start: @start + late, gain, baseline }
}

pub fn Scope.samples(self, planted: [(Int, Int)] = []) -> List<Sample> {
  var levels = List.filled(@size, @baseline)
  for (delay, strength) in [(0, 1000)] + planted {
    for k, height in @shape.first_items(@size - @start - delay) {
      levels[@start + delay + k] += height.mul_div(strength * @gain, 1000 * 100, :half_even)
        else panic("an echo fits in a sample")
    }
  }

  levels.map(level => Sample(level))
}

pub fn Scope.text(self, planted: [(Int, Int)] = []) -> Text { captures.text(@samples(planted)) }

pub fn Scope.trace(self, planted: [(Int, Int)] = []) -> Trace { captures.of(@samples(planted)) }

test "echoes are added to the pulse, with its gain, as far as the capture goes" {
  scope = Scope { shape: [500, 1000], start: 1, size: 5 }
  expect scope.samples([(1, -333), (3, 500)]) == [0, 500, 834, -333, 250]
  expect scope.drifted(late: -1, gain: 80, baseline: 7).samples([(3, 500)])
    == [407, 807, 7, 207, 407]
}
