import math { pi }
import random
import ./captures
import ./lines { Sample }
import ./plain

fn then_quiet(samples: [Sample]) -> Trace { captures.of(samples + List.filled(40, Sample(0))) }

test "the pulse is cut out, and noise and later echoes are left" {
  reference = then_quiet([1, -2, 10, 60, 100, 60, 10, 2, 0, -1, 0, 8, 14, 8])
  expect find(reference) == Pulse { start: 2, shape: [10, 60, 100, 60, 10], width: 3 }
}

test "the pulse may point down" {
  expect find(then_quiet([0, -40, -100, -40]))
    == Pulse { start: 1, shape: [-40, -100, -40], width: 1 }
}

test "a pulse that crosses zero is kept whole" {
  expect find(then_quiet([0, 0, 50, 100, 0, -100, -50])).shape == [50, 100, 0, -100, -50]
}

test "a taller echo isn't taken for the pulse" {
  expect find(then_quiet([0, 100, 100, 0, 0, 0, 0, 0, 103, 103])).start == 1
}

expect find(captures.of([0, 0, 0])) fails Missing.flat
expect find(then_quiet([80, 100, 20])) fails Missing.cut_off
expect find(captures.of([0, 100, 100, 0, 0])) fails Missing.no_room
expect find(captures.of([0, 100, 100, 0, 0, 0])).shape == [100, 100]

test "a shape has a greatest size" {
  size = each(max_size, max_size + 1)
  reference =
    captures.of(List.filled_by(140_000, i => Sample(if 1 <= i <= size { 100 } else { 0 })), 16_384)
  if size == max_size {
    expect find(reference).shape.size == max_size
  } else {
    expect find(reference) fails Missing.too_long
  }
}

test "any reference gives a part of itself, or is refused" (samples: List<Sample>) {
  reference = then_quiet(samples)
  pulse = find(reference) catch Missing(_) { return }
  expect pulse.shape == reference.levels(pulse.start, pulse.start + pulse.shape.size)
}

test "a pulse across the edge of a window matches the plain version" (seed: Int) {
  var rng = random.new(seed)
  middle = window_size - 40 + rng.below(80)
  height = rng.choice([101, -2000]) else panic("there's a choice")
  noise = 1 + rng.below(height.abs() / 15)
  samples = List.filled_by(window_size + 400, i => {
    Sample(700 + height * max(30 - (i - middle).abs(), 0) / 30 + rng.below(2 * noise + 1) - noise)
  })

  baseline = plain.median(samples)
  expected = plain.sent(samples.map(sample => Level(sample - baseline)))
  expect find(captures.of(samples)) == expected
}

type Form = square | arch | triangle | ringing

// Its height at a share of the way through it.
fn Form.level(self, x: F64) -> F64 {
  if not (0.0 < x < 1.0) { return 0.0 }
  match self {
    :square => 1.0
    :arch => (pi * x).sin()
    :triangle => 1.0 - (2.0 * x - 1.0).abs()
    :ringing => (3.0 * pi * x).sin()
  }
}

// A pulse of `size` samples at `start`, and an open end's echo twice as many samples after its
// last.
fn Form.reference(self, start: Size, size: Size, noise: F64, edit rng: random.Rng) -> List<Sample> {
  height = rng.choice([100.0, -1000.0, 20_000.0]) else panic("there's a choice")
  List.filled_by(start + 6 * size + 200, at => {
    x = (F64(at - start) + 0.5) / F64(size)
    level = @level(x) + @level(x - 3.0) + noise * rng.normal()
    captures.nearest_sample(height * level)
  })
}

test "noise of up to 5% isn't taken for more of the pulse, and takes away none that's tall" {
  var rng = random.new(each(0..100))
  form = each(Form.all)
  (start, size) = (10 + rng.below(100), 12 + rng.below(70))
  pulse = find(captures.of(form.reference(start, size, 0.01 * F64(1 + rng.below(5)), edit rng)))
  end = pulse.start + pulse.shape.size

  // A few loud samples that touch the pulse can't be told from it.
  expect start - 8 <= pulse.start and end <= start + size + 8
  for k in 0..size {
    if form.level((F64(k) + 0.5) / F64(size)).abs() >= 0.5 { expect pulse.start <= start + k < end }
  }
}

// Ending the pulse at its first gap would pass the test above.
test "without noise, a pulse keeps its faint lobes, however early it is and whatever follows" {
  shape: List<Sample> = [5, 6, 0, -40, -70, -100, -70, 0, 20, 0, -10, 0, 5]
  echoes = List.filled_by(each(0, 20, 60), k => Sample([0, 60, -60][k % 3]))
  reference = List.filled(each(1, 9), Sample(0)) + shape + List.filled(9, Sample(0)) + echoes
  expect find(then_quiet(reference)).shape == shape.map(sample => Level(sample))
}

// Each bend of this noise is four times its size, and 0 is its median.
test "behind a gap, a sample has to reach eight bends of the noise, or a quarter of the height" {
  (noise, clear) = each((3, 96), (20, 250))
  hiss = List.filled_by(100, i => Sample(if i % 2 == 0 { noise } else { -noise }))
  lobe = Sample(clear - each(0, 1))
  sent: List<Sample> = [0, 0, 50, 1000, 50, 0, -60, -lobe, -60, 0, 0, 0, 0]
  expect find(captures.of(sent + hiss)).shape.size == if lobe == clear { 7 } else { 3 }
}
