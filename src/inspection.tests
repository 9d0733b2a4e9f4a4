import random
import ./captures { plain_levels }
import ./cable { Loss }
import ./faults { Kind }
import ./lines { Sample }
import ./plain
import ./report
import ./scopes { Scope, bump, square }

pub fn run(
  trace: Trace,
  reference: read Trace? = none,
  loss: Loss = 0,
  threshold: Threshold = 50,
) -> Inspection {
  list = connectors.parse("2\n4\n6\n11\n20")
  wire = Cable { rate: 1000, velocity: 0.667, loss }
  if reference is some(given) { return inspect(trace, given, list, wire, threshold) }
  inspect(trace, bump.trace(), list, wire, threshold)
}

pub fn verdicts(inspection: Inspection) -> List<Verdict> {
  inspection.checks.map(check => check.verdict)
}

pub fn kinds(inspection: Inspection) -> List<Kind> { inspection.faults.map(fault => fault.kind) }

// Both captures get noise of up to 50, which is 0.5% of a pulse of 10,000.
fn run_with_noise(trace: [Sample], reference: [Sample], edit rng: random.Rng) -> Inspection {
  run(with_noise(trace, edit rng), with_noise(reference, edit rng))
}

fn with_noise(samples: [Sample], edit rng: random.Rng) -> Trace {
  captures.of(samples.map(sample => Sample(sample + rng.below(101) - 50)))
}

fn has_settings_caution(found: Inspection) -> Bool {
  report.text(found).contains("Check the settings.")
}

// A pulse that can tell echoes apart within its own width.
const coded = Scope { ..bump, shape: [1000, 1000, 1000, -1000, -1000, 1000, -1000] }

test "a healthy cable is healthy as far as the capture goes" {
  inspection = run(bump.trace([(20, 80)]), bump.trace([(20, 80)]))
  expect inspection.faults.is_empty()
  expect inspection.reach == Reach { distance: 12.60, limit: :capture_ends }
  expect verdicts(inspection) == [:healthy, :healthy, :healthy, :healthy, :out_of_reach]
}

test "nothing beyond a break or a short is tested" {
  expect verdicts(run(bump.trace([(40, each(950, -950))])))
    == [:healthy, :suspect, :blocked, :blocked, :blocked]
}

test "nothing behind a lesser fault is healthy" {
  expect verdicts(run(bump.trace([(30, 200), (80, 600)])))
    == [:healthy, :behind_fault, :behind_fault, :blocked, :blocked]
}

test "only a healthy connector is too near, up to and at the limit" {
  var inspection = run(bump.trace([(60, 200)]))
  centimetres = each(399, 400, 3000)
  second: Verdict = if centimetres < 400 { :healthy } else { :too_near }
  inspection.mark_too_near(Metres.units(centimetres))
  expect verdicts(inspection) == [:too_near, second, :suspect, :behind_fault, :behind_fault]
}

// The echo at 3.70 m joins the one at 4.50 m, which isn't listed since it's behind the short.
test "nothing is healthy beyond an echo that joins a fault that isn't listed" {
  list = connectors.parse("3.5\n3.8\n4")
  wire = Cable { rate: 1000, velocity: 0.667, loss: 0 }
  found = inspect(coded.trace([(37, 550), (44, -600), (45, 700)]), coded.trace(), list, wire, 50)
  expect found.faults.map(fault => (fault.kind.name, fault.range.near)) == [("full_short", 3.87)]
  expect verdicts(found) == [:healthy, :suspect, :suspect]
}

test "a fault at the tester's own plug is at zero" {
  inspection = run(bump.trace([(0, each(1000, -1000))]))
  expect inspection.faults.map(fault => fault.distance) == [0]
  expect verdicts(inspection).all(verdict => verdict is :blocked)
}

test "the reference's echoes count down to 2%, or to a lower threshold" {
  (strength, threshold, kind) =
    each((20, 50, "full break"), (10, 50, "poor connector"), (10, 10, "full break"))
  splices = [(10, strength), (20, strength)]
  inspection = run(bump.trace(splices + [(60, 490)]), bump.trace(splices), threshold: threshold)
  expect inspection.faults.map(fault => fault.kind.label) == [kind]
}

test "a splice's scraps under the threshold don't hide that it's lost" {
  blurred = bump.trace([(30, -250), (34, -120), (70, -100)])
  expect run(bump.trace([(70, -250)]), blurred, threshold: 140).faults.size == 1
}

test "a break that absorbs the pulse isn't taken for a short at the open end" {
  open_ended = bump.trace([(120, 900)])
  expect run(bump.trace(), open_ended) fails Refusal.end_lost
  expect run(bump.trace([(120, -900)]), open_ended).faults.map(fault => fault.kind) == [:full_short]
}

test "an end is fainter, lost or faulty by how much of its echo the change takes" {
  sign = each(1, -1)
  ended = bump.trace([(120, sign * 800)])
  expect run(bump.trace([(120, sign * each(750, 210))]), ended) fails Refusal.end_fainter
  expect run(bump.trace([(120, sign * each(200, -200))]), ended) fails Refusal.end_lost
  expect run(bump.trace([(120, sign * each(-210, 850))]), ended).faults.size == 1
}

test "a change is only taken for a fainter end within a quarter of a width and a sample of it" {
  open_ended = bump.trace([(120, 900)])
  expect run(bump.trace([(120, 900), (each(119, 121), -200)]), open_ended) fails Refusal.end_fainter
  expect run(bump.trace([(120, 900), (each(118, 122), -200)]), open_ended).faults.size == 1
}

test "a fainter end isn't refused behind a fault that's found" {
  found = run(bump.trace([(20, 100), (120, 730)]), bump.trace([(120, 900)]))
  expect found.faults.map(fault => fault.distance) == [2]
}

test "an open end that's lost behind a splice is refused" {
  expect run(bump.trace([(30, -330)]), bump.trace([(30, -330), (90, 440)])) fails Refusal.end_lost
}

test "an end's scraps under the threshold don't hide that it's lost" {
  blurred = bump.trace([(120, 600), (124, 250)])
  expect run(bump.trace(), blurred, threshold: 300) fails Refusal.end_lost
}

test "an end under the threshold causes no refusal" {
  inspection =
    run(bump.trace([(30, -330), (90, -20)]), bump.trace([(30, -330), (90, 440)]), threshold: 450)
  expect inspection.faults.size == 1
}

expect run(captures.of([0, 0])) fails Refusal.sizes_differ
expect run(bump.trace([(0, 3000)])) fails Refusal.too_different
expect run(bump.trace([(0, -1000), (each(1, 2), 1000)])) fails Refusal.misaligned
expect run(bump.trace([(0, -1000), (each(-2, -1), 1000)])) fails Refusal.misaligned
expect run(bump.trace([(each(131..139), 1000)])) fails Refusal.echo_cut_off

test "a wide pulse that's sent early isn't taken for a fault" {
  scope = square(width: 40, height: 1000, start: 8, size: 400)
  expect run(scope.drifted(late: -4).trace(), scope.trace()) fails Refusal.misaligned
}

// Its first sample is too low to show in the lead-in.
test "a sloping pulse that's sent early isn't taken for a fault" {
  triangle = List.filled_by(29, k => 100 * (15 - (k - 14).abs()))
  scope = Scope { shape: triangle, start: 2, size: 150 }
  expect run(scope.drifted(late: -1).trace(), scope.trace()) fails Refusal.misaligned
}

// The pulse and its echo fill most of the trace, so its median is the echo's height.
test "a break in a capture that's mostly loud isn't taken for a short" {
  scope = square(width: 30, height: 1000, start: 5, size: 110)
  expect run(scope.trace([(34, 950)]), scope.trace()) fails Refusal.misaligned
}

test "a lead-in is only refused if it differs by a tenth, and an echo overlaps the pulse" {
  (level, delay, is_refused) =
    each((100, 4, true), (-100, 4, true), (99, 4, false), (100, 5, false))
  scope = square(width: 5, height: 1000, start: 10, size: 150)
  var samples = scope.samples([(delay, 900)])
  samples[9] = i32(level)
  (trace, reference) = (captures.of(samples), scope.trace())
  if is_refused {
    expect run(trace, reference) fails Refusal.misaligned
  } else {
    expect run(trace, reference).faults.map(fault => fault.kind) == [:full_break]
  }
}

// Two captures with such noise often differ by a tenth at one sample.
test "noise of 5% in the lead-in doesn't get a cut that overlaps the pulse refused" {
  var rng = random.new(each(0..40))
  scope = square(width: 40, height: 1000, start: 20, size: 300)
  [broken, reference] = [1000, 0].map(strength => {
    samples = scope.samples([(5 + rng.below(35), strength)])
    captures.of(
      samples.map(sample => Sample(sample + captures.nearest_sample(50.0 * rng.normal())))
    )
  }) else panic("there are two")

  expect kinds(run(broken, reference)) == [:full_break]
}

test "however noisy it is, a lead-in is refused if it differs by a quarter" {
  var reference = square(width: 20, height: 1000, start: 10, size: 150).samples()
  for at in 40..150 { reference[at] = Sample([40, -40, 0, 0][at % 4]) }

  var broken = copy reference
  broken[15..35].copy_from(reference[15..35].map(sample => Sample(sample + 900)))
  broken[9] = 249
  expect kinds(run(captures.of(broken), captures.of(reference))) == [:full_break]
  broken[9] = 250
  expect run(captures.of(broken), captures.of(reference)) fails Refusal.misaligned
}

test "a healthy cable has no fault, however early its pulse is sent" (seed: Int) {
  var rng = random.new(seed)
  width = 1 + rng.below(50)
  start = 2 + rng.below(each(1 + width / 4, 2 * width))
  early = 1 + rng.below(min(start - 1, each(1 + width / 4, start)))
  scope = square(width, height: 10_000, start: start, size: 300)
  trace = scope.drifted(late: -early).samples()
  found = run_with_noise(trace, scope.samples(), edit rng) catch Refusal(:misaligned) { return }
  expect found.faults.is_empty()
}

test "a changed gain or a late trigger never gives a fault without a caution" (seed: Int) {
  var rng = random.new(seed)
  width = 1 + rng.below(50)
  start = 2 + rng.below(width)
  late = each(0, 1 + rng.below(1 + width / 4), 1 + rng.below(width))
  height = each(10_000, 1000 + rng.below(19_000))
  trace = square(width, height, start + late, size: 300).samples()
  reference = square(width, height: 10_000, start: start, size: 300).samples()
  found = run_with_noise(trace, reference, edit rng) catch Refusal(_) { return }
  expect has_settings_caution(found) == not found.faults.is_empty()
}

// A range allows for two samples here, so it begins at the tester for an echo that's two from it.
test "only a fault that can be at the tester gets the caution about the settings" {
  delay = each(0..6)
  expect has_settings_caution(run(bump.trace([(delay, each(200, 900, -200, -900))])))
    == (delay <= 2)
}

test "a full fault has its own kind, unless a capture that's mostly loud is refused" (seed: Int) {
  var rng = random.new(seed)
  width = 1 + rng.below(50)
  start = 1 + rng.below(each(1 + width / 4, 2 * width))
  delay = each(0, rng.below(2 * width))
  size = start + delay + 2 * width + 1 + rng.below(2 * width)
  (strength, kind) = each((900, Kind.full_break), (-900, Kind.full_short))
  scope = square(width, height: 10_000, start: start, size: size)
  trace = scope.samples([(delay, strength)])
  found = run_with_noise(trace, scope.samples(), edit rng) catch Refusal(:misaligned) {
    expect 2 * trace.count(sample => sample > 0) >= size
    return
  }

  expect found.faults.map(fault => fault.kind) == [kind]
}

test "a reference with a train of pulses is refused" {
  train = bump.trace(List.filled_by(6, i => (20 + 20 * i, 1000)))
  expect run(train, train) fails Refusal.noisy_reference
}

test "a train of echoes under the threshold isn't refused" {
  train =
    bump.trace(List.filled_by(5, i => (10 + 10 * i, if i < 4 { 1000 } else { 950 })) + [(60, 400)])
  expect run(train, train, threshold: 410).faults.is_empty()
  expect run(train, train, threshold: 400) fails Refusal.noisy_reference
}

test "any two traces are inspected or refused" (pairs: List<(Sample, Sample)>, cable: Cable) {
  quiet = List.filled(2 * pairs.size + 1, Sample(0))
  trace = captures.of([Sample(0)] + pairs.map(pair => pair.0) + quiet)
  reference = captures.of([Sample(0)] + pairs.map(pair => pair.1) + quiet)
  _ = inspect(trace, reference, connectors.parse("1"), cable, 10) catch _ { return }
}

test "a trace that's identical to the reference has no faults" (
  samples: List<Sample>,
  cable: Cable,
) {
  all = [Sample(0)] + samples + List.filled(2 * samples.size + 1, Sample(0))
  found = inspect(
    captures.of(all),
    captures.of(all, 16),
    connectors.parse("1"),
    cable,
    10,
  ) catch e {
    expect e is pulse.Missing(_) | Refusal(:noisy_reference)
    return
  }

  expect found.faults.is_empty()
}

fn plain_search(trace: [Sample], reference: [Sample], threshold: Threshold) -> Findings {
  levels = plain_levels(reference)
  sent = plain.sent(levels)
  var remains = copy levels, difference = plain_levels(trace)
  remains[sent.start..sent.start + sent.shape.size].fill(0)
  for i, level in levels { difference[i] -= level }

  faked = plain.noise(difference[..sent.start], sent.shape)
  Findings {
    size: reference.size,
    sent,
    own: plain.echoes(remains, sent.shape, threshold, 20),
    changed: plain.echoes(difference, sent.shape, threshold, none),
    noise: if faked >= threshold { faked } else { none },
    lead_in: difference[sent.start - 1],
  }
}

// The search's first tile has the pulse and is always read, so these captures have a second.
fn two_tiles(width: Size) -> Scope { square(width, height: 10_000, start: 10, size: 5000) }

// A pulse of one sample has the tightest bound there can be, so any less skips these echoes.
test "an echo that just reaches the threshold is found, whichever trace it comes from" {
  (in_trace, in_reference) = each((50, 0), (0, -50), (25, -25), (-49, 1), (-1, 49))
  trace = two_tiles(1).samples([(4590, in_trace)])
  reference = two_tiles(1).samples([(4590, in_reference)])
  found = search(captures.of(trace), captures.of(reference), 50)
  expect found.changed == [Echo { at: 4600, strength: in_trace - in_reference }]
  expect found == plain_search(trace, reference, 50)
}

test "an echo of the reference's own that just counts is found" {
  (strength, threshold) = each((20, 50), (-20, 50), (10, 10))
  reference = two_tiles(1).trace([(4590, strength)])
  expect search(reference, reference, threshold).own == [Echo { at: 4600, strength }]
}

// Each echo is within a thousandth or two of counting, and is shared between the traces.
test "the search of two traces, with their real bounds, matches the plain version" (seed: Int) {
  var rng = random.new(seed)
  width = rng.choice([1, 2, 6, 20]) else panic("there's a choice")
  threshold: Threshold = 10 + rng.below(60)
  var in_trace = List<(Int, Int)>(), in_reference = List<(Int, Int)>()
  for _ in 0..1 + rng.below(2) {
    delay = if rng.chance(0.3) { 4060 + rng.below(50) } else { 4390 + rng.below(550) }
    sign = 2 * rng.below(2) - 1
    own = if rng.chance(0.5) { 19 + rng.below(3) } else { rng.below(threshold) }
    in_reference.push((delay, -sign * own))
    in_trace.push((delay, sign * (threshold - own + rng.below(3) - 1)))
  }

  noise = rng.below(3)
  captured = [in_trace, in_reference].map(planted => {
    baseline = rng.below(4000) - 2000
    two_tiles(width)
      .samples(planted)
      .map(sample => Sample(sample + baseline + rng.below(noise + 1)))
  })

  (trace, reference) = (captures.of(captured[0]), captures.of(captured[1], 100 + rng.below(2000)))
  expect search(trace, reference, threshold) == plain_search(captured[0], captured[1], threshold)
}
