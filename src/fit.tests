import random
import ./captures
import ./lines { Sample }
import ./plain

fn undone(samples: [Sample], delay: Int, gain: Gain) -> List<Level> {
  (capture, found) = (captures.of(samples), Fit { delay, gain })
  found.undo(capture, max(found.reach(capture), 0))
}

test "a whole delay moves the samples, and those outside the capture are 0" {
  expect undone([17, 10, 10, 30, 10], 0, 100) == [7, 0, 0, 20, 0]
  expect undone([17, 10, 10, 30, 10], 200, 100) == [0, 20, 0]
  expect undone([17, 10, 10, 30, 10], -200, 100) == [0, 0, 7, 0, 0, 20, 0]
}

test "heights follow the spline, and stop at the last sample that the capture reaches" {
  expect undone([0, 0, 1600, 0, 0], 50, 100) == [-100, 900, 900, -100]
  expect undone([0, 0, 1600, 0, 0], -50, 100) == [0, -100, 900, 900, -100]
}

test "halves are rounded away from zero" {
  expect undone([0, 0, 0, 0, 2, -2, 1, -1], 0, 80) == [0, 0, 0, 0, 3, -3, 1, -1]
}

type NearDelay = Int where -1000 <= it <= 1000

test "lined-up heights match the plain version's" (
  first: Sample,
  rest: List<Sample>,
  delay: NearDelay,
  gain: Gain,
) {
  samples = [first] + rest
  expected = plain.lined_up(captures.plain_levels(samples), delay, gain)
  expect undone(samples, delay, gain).map(level => Int(level)) == expected
}

// Some levels at a sample, in a capture that's otherwise quiet.
fn with_levels(at: Size, levels: [Int]) -> List<Sample> {
  List.filled(at, Sample(0))
    + levels.map(level => Sample(level))
    + List.filled(2 * levels.size + 20, Sample(0))
}

fn fitted(samples: [Sample], reference_samples: [Sample]) -> Fit? {
  reference = captures.of(reference_samples)
  sent = pulse.find(reference)
  find(captures.of(samples), sent, sent.rise_in(reference) else panic("it has its own pulse"))
}

test "a copy of the pulse has its own delay, and a gain from 80 to 120%" {
  (at, gain, sign) = (each(0, 5, 31), each(79, 80, 100, 120, 121), each(1, -1))
  scaled = [10, 20, 10].map(level => sign * gain * level)
  found = fitted(with_levels(at, scaled), with_levels(5, [sign * 1000, sign * 2000, sign * 1000]))
  expect found == Gain.of(gain).map(allowed => Fit { delay: 100 * (at - 5), gain: allowed })
}

test "a capture that never reaches half of the pulse's height has no fit" {
  expect fitted(with_levels(5, [each(0, 999, -999)]), with_levels(5, [1000, 2000, 1000])) is none
}

// Half a cycle away, it would match at a gain that's allowed.
test "a ringing pulse that's upside down has no fit" {
  ringing = [300, -600, 900, -1000, 900, -600, 300]
  expect fitted(with_levels(5, ringing.map(level => -level)), with_levels(5, ringing)) is none
}

test "the rise goes by the pulse's own height, even if an echo is taller" {
  reference = captures.of(with_levels(5, [600, 1000, 600, 0, 0, 0, 0, 0, 1100]))
  expect pulse.find(reference).rise_in(captures.of(with_levels(3, [499, -500, 600]))) == 4
}

// A spike rises first, and the pulse is two or three samples behind it.
test "a delay is within half of a width and a sample of the rise" {
  reference = with_levels(5, [2000, 2000])
  expect fitted(with_levels(5, [-1000, 0, 2000, 2000]), reference) == Fit { delay: 200, gain: 100 }
  expect fitted(with_levels(5, [-1000, 0, 0, 2000, 2000]), reference) is none
}

// A pulse of one sample matches wherever the spline is a whole percentage of it.
test "ties go to the gain nearest 100, the delay nearest 0, and then the lower of each" {
  reference = with_levels(5, [1600])
  expect fitted(with_levels(5, [1440, 1600]), reference) == Fit { delay: 100, gain: 100 }
  expect fitted(with_levels(3, [1600, 1600]), reference) == Fit { delay: -100, gain: 100 }
  expect fitted(with_levels(5, [1616, 1584]), reference) == Fit { delay: 0, gain: 101 }
  expect Trial { delay: 7, gain: 99, misfit: 0 }.beats(Trial { delay: -7, gain: 101, misfit: 0 })
  expect Trial { delay: -7, gain: 99, misfit: 0 }.beats(Trial { delay: 7, gain: 99, misfit: 0 })
}

test "misfits are compared exactly, however large the gains" {
  (huge, misfit) = (i128(1 << 40), -i128(1 << 45) * (1 << 45))
  other = Trial { delay: 0, gain: 2 * huge, misfit: 4 * misfit }
  nudge = each(-1, 0, 1)
  expect Trial { delay: 0, gain: huge, misfit: misfit + nudge }.compare_misfit(other) == nudge
}

test "a reference fits itself with no delay and no gain" (levels: List<Sample>) {
  samples = with_levels(1, levels.map(level => Int(level)))
  expect (fitted(samples, samples) catch pulse.Missing(_) { return }) == Fit { delay: 0, gain: 100 }
}

// A bell that may be at the capture's very start, with noise of up to a tenth of its height.
fn any_bell(centre: F64, spread: F64, height: F64, edit rng: random.Rng) -> List<Sample> {
  noise = rng.choice([0.0, 0.01, 0.1]) else panic("there's a choice")
  List.filled_by(60, at => {
    x = (F64(at) - centre) / spread
    level = height * ((-x * x / 2.0).exp() + if at > 0 { noise * (rng.float() - 0.5) } else { 0.0 })
    captures.nearest_sample(level)
  })
}

test "the fit is the one that the plain version finds by trying them all" {
  var rng = random.new(each(0..100))
  spread = 0.3 + rng.float()
  height = rng.choice([30.0, -1500.0, 20_000.0]) else panic("there's a choice")
  reference = any_bell(6.0 + rng.float(), spread, height, edit rng)
  samples = any_bell(12.0 * rng.float(), spread, height * (0.7 + 0.6 * rng.float()), edit rng)
  best = plain.best_fit(captures.plain_levels(samples), captures.plain_levels(reference), 200)
  expect fitted(samples, reference).map(found => (found.delay, Int(found.gain)))
    == if best is some((_, gain)) and 80 <= gain <= 120 { best } else { none }
}
