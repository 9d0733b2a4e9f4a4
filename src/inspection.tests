import random
import ./captures { plain_levels }
import ./cable { Loss }
import ./faults { Kind }
import ./lines { Sample }
import ./plain
import ./report
import ./scopes { Scope, bump, square }

fn run(
  trace: Trace,
  reference: read Trace? = none,
  loss: Loss = 0,
  threshold: Threshold = 50,
) -> Inspection {
  list = connectors.parse("2\n4\n6\n11\n20")
  wire = Cable { rate: 1000, velocity: 0.667, loss }
  if reference is some(given) { return inspect(trace, given, list, wire, threshold) }
  inspect(trace, bump.trace(), list, wire, threshold)
}

fn verdicts(inspection: Inspection) -> List<Verdict> {
  inspection.checks.map(check => check.verdict)
}

test "a healthy cable is healthy as far as the capture goes" {
  inspection = run(bump.trace([(20, 80)]), bump.trace([(20, 80)]))
  expect inspection.faults.is_empty()
  expect inspection.reach == Reach { distance: 12.60, limit: :capture_ends }
  expect verdicts(inspection) == [:healthy, :healthy, :healthy, :healthy, :out_of_reach]
}

test "nothing beyond a break or a short is tested" {
  expect verdicts(run(bump.trace([(40, each(950, -950))])))
    == [:healthy, :suspect, :blocked, :blocked, :blocked]
}

test "nothing behind a lesser fault is healthy" {
  expect verdicts(run(bump.trace([(30, 200), (80, 600)])))
    == [:healthy, :behind_fault, :behind_fault, :blocked, :blocked]
}

test "only a healthy connector is too near, up to and at the limit" {
  var inspection = run(bump.trace([(60, 200)]))
  centimetres = each(399, 400, 3000)
  second: Verdict = if centimetres < 400 { :healthy } else { :too_near }
  inspection.mark_too_near(Metres.units(centimetres))
  expect verdicts(inspection) == [:too_near, second, :suspect, :behind_fault, :behind_fault]
}

// A pulse that can tell echoes apart within its own width.
const coded = Scope { ..bump, shape: [1000, 1000, 1000, -1000, -1000, 1000, -1000] }

// The echo at 3.70 m joins the one at 4.50 m, which isn't listed since it's behind the short.
test "nothing is healthy beyond an echo that joins a fault that isn't listed" {
  list = connectors.parse("3.5\n3.8\n4")
  wire = Cable { rate: 1000, velocity: 0.667, loss: 0 }
  found = inspect(coded.trace([(37, 550), (44, -600), (45, 700)]), coded.trace(), list, wire, 50)
  expect found.faults.map(fault => (fault.kind.name, fault.range.near)) == [("full_short", 3.87)]
  expect verdicts(found) == [:healthy, :suspect, :suspect]
}

test "a break that's in the reference too doesn't make what's beyond it healthy" {
  broken = bump.trace([(50, 950)])
  inspection = run(broken, broken)
  expect inspection.faults.is_empty()
  expect inspection.reach == Reach { distance: 4.65, limit: :reference_ends }
  expect verdicts(inspection) == [:healthy, :healthy, :out_of_reach, :out_of_reach, :out_of_reach]
}

test "a break that's too far off to hear doesn't make what's beyond it healthy" {
  inspection = run(bump.trace([(100, 10)]), loss: 2)
  expect inspection.faults.is_empty()
  expect inspection.reach.limit == :pulse_fades
  expect verdicts(inspection) == [:healthy, :healthy, :out_of_reach, :out_of_reach, :out_of_reach]
}

test "a break that absorbs the pulse isn't taken for a short at the open end" {
  open_ended = bump.trace([(120, 900)])
  expect run(bump.trace(), open_ended) fails Refusal.end_lost
  expect run(bump.trace([(120, -900)]), open_ended).faults.map(fault => fault.kind) == [:full_short]
}

test "an end is fainter, lost or faulty by how much of its echo the change takes" {
  sign = each(1, -1)
  ended = bump.trace([(120, sign * 800)])
  expect run(bump.trace([(120, sign * each(750, 210))]), ended) fails Refusal.end_fainter
  expect run(bump.trace([(120, sign * each(200, -200))]), ended) fails Refusal.end_lost
  expect run(bump.trace([(120, sign * each(-210, 850))]), ended).faults.size == 1
}

test "a change is only taken for a fainter end within a quarter of a width and a sample of it" {
  open_ended = bump.trace([(120, 900)])
  expect run(bump.trace([(120, 900), (each(119, 121), -200)]), open_ended) fails Refusal.end_fainter
  expect run(bump.trace([(120, 900), (each(118, 122), -200)]), open_ended).faults.size == 1
}

test "a fainter end isn't refused behind a fault that's found" {
  found = run(bump.trace([(20, 100), (120, 730)]), bump.trace([(120, 900)]))
  expect found.faults.map(fault => fault.distance) == [2]
}

test "the reference's echoes count down to 2%, or to a lower threshold" {
  (strength, threshold, kind) =
    each((20, 50, "full break"), (10, 50, "poor connector"), (10, 10, "full break"))
  splices = [(10, strength), (20, strength)]
  inspection = run(bump.trace(splices + [(60, 490)]), bump.trace(splices), threshold: threshold)
  expect inspection.faults.map(fault => fault.kind.label) == [kind]
}

test "an open end that's lost behind a splice is refused" {
  expect run(bump.trace([(30, -330)]), bump.trace([(30, -330), (90, 440)])) fails Refusal.end_lost
}

test "an end's scraps under the threshold don't hide that it's lost" {
  blurred = bump.trace([(120, 600), (124, 250)])
  expect run(bump.trace(), blurred, threshold: 300) fails Refusal.end_lost
}

test "a splice's scraps under the threshold don't hide that it's lost" {
  blurred = bump.trace([(30, -250), (34, -120), (70, -100)])
  expect run(bump.trace([(70, -250)]), blurred, threshold: 140).faults.size == 1
}

test "an end under the threshold causes no refusal" {
  inspection =
    run(bump.trace([(30, -330), (90, -20)]), bump.trace([(30, -330), (90, 440)]), threshold: 450)
  expect inspection.faults.size == 1
}

test "a fault at the tester's own plug is at zero" {
  inspection = run(bump.trace([(0, each(1000, -1000))]))
  expect inspection.faults.map(fault => fault.distance) == [0]
  expect verdicts(inspection).all(verdict => verdict is :blocked)
}

expect run(captures.of([0, 0])) fails Refusal.sizes_differ
expect run(bump.trace([(0, 3000)])) fails Refusal.too_different
expect run(bump.trace([(0, -1000), (each(1, 2), 1000)])) fails Refusal.misaligned
expect run(bump.trace([(0, -1000), (each(-2, -1), 1000)])) fails Refusal.misaligned
expect run(bump.trace([(each(131..139), 1000)])) fails Refusal.echo_cut_off

test "a wide pulse that's sent early isn't taken for a fault" {
  scope = square(width: 40, height: 1000, start: 8, size: 400)
  expect run(scope.drifted(late: -4).trace(), scope.trace()) fails Refusal.misaligned
}

// Its first sample is too low to show in the lead-in.
test "a sloping pulse that's sent early isn't taken for a fault" {
  triangle = List.filled_by(29, k => 100 * (15 - (k - 14).abs()))
  scope = Scope { shape: triangle, start: 2, size: 150 }
  expect run(scope.drifted(late: -1).trace(), scope.trace()) fails Refusal.misaligned
}

// The pulse and its echo fill most of the trace, so its median is the echo's height.
test "a break in a capture that's mostly loud isn't taken for a short" {
  scope = square(width: 30, height: 1000, start: 5, size: 110)
  expect run(scope.trace([(34, 950)]), scope.trace()) fails Refusal.misaligned
}

test "a lead-in is only refused if it differs by a tenth, and an echo overlaps the pulse" {
  (level, delay, is_refused) =
    each((100, 4, true), (-100, 4, true), (99, 4, false), (100, 5, false))
  scope = square(width: 5, height: 1000, start: 10, size: 150)
  var samples = scope.samples([(delay, 900)])
  samples[9] = i32(level)
  (trace, reference) = (captures.of(samples), scope.trace())
  if is_refused {
    expect run(trace, reference) fails Refusal.misaligned
  } else {
    expect run(trace, reference).faults.map(fault => fault.kind) == [:full_break]
  }
}

// Two captures with such noise often differ by a tenth at one sample.
test "noise of 5% in the lead-in doesn't get a cut that overlaps the pulse refused" {
  var rng = random.new(each(0..40))
  scope = square(width: 40, height: 1000, start: 20, size: 300)
  [broken, reference] = [1000, 0].map(strength => {
    samples = scope.samples([(5 + rng.below(35), strength)])
    captures.of(
      samples.map(sample => Sample(sample + captures.nearest_sample(50.0 * rng.normal())))
    )
  }) else panic("there are two")

  expect kinds(run(broken, reference)) == [:full_break]
}

test "however noisy it is, a lead-in is refused if it differs by a quarter" {
  var reference = square(width: 20, height: 1000, start: 10, size: 150).samples()
  for at in 40..150 { reference[at] = Sample([40, -40, 0, 0][at % 4]) }

  var broken = copy reference
  broken[15..35].copy_from(reference[15..35].map(sample => Sample(sample + 900)))
  broken[9] = 249
  expect kinds(run(captures.of(broken), captures.of(reference))) == [:full_break]
  broken[9] = 250
  expect run(captures.of(broken), captures.of(reference)) fails Refusal.misaligned
}

// Both captures get noise of up to 50, which is 0.5% of a pulse of 10,000.
fn run_with_noise(trace: [Sample], reference: [Sample], edit rng: random.Rng) -> Inspection {
  run(with_noise(trace, edit rng), with_noise(reference, edit rng))
}

fn with_noise(samples: [Sample], edit rng: random.Rng) -> Trace {
  captures.of(samples.map(sample => Sample(sample + rng.below(101) - 50)))
}

test "a healthy cable has no fault, however early its pulse is sent" (seed: Int) {
  var rng = random.new(seed)
  width = 1 + rng.below(50)
  start = 2 + rng.below(each(1 + width / 4, 2 * width))
  early = 1 + rng.below(min(start - 1, each(1 + width / 4, start)))
  scope = square(width, height: 10_000, start: start, size: 300)
  trace = scope.drifted(late: -early).samples()
  found = run_with_noise(trace, scope.samples(), edit rng) catch Refusal(:misaligned) { return }
  expect found.faults.is_empty()
}

fn has_settings_caution(found: Inspection) -> Bool {
  report.text(found).contains("Check the settings.")
}

test "a changed gain or a late trigger never gives a fault without a caution" (seed: Int) {
  var rng = random.new(seed)
  width = 1 + rng.below(50)
  start = 2 + rng.below(width)
  late = each(0, 1 + rng.below(1 + width / 4), 1 + rng.below(width))
  height = each(10_000, 1000 + rng.below(19_000))
  trace = square(width, height, start + late, size: 300).samples()
  reference = square(width, height: 10_000, start: start, size: 300).samples()
  found = run_with_noise(trace, reference, edit rng) catch Refusal(_) { return }
  expect has_settings_caution(found) == not found.faults.is_empty()
}

// A range allows for two samples here, so it begins at the tester for an echo that's two from it.
test "only a fault that can be at the tester gets the caution about the settings" {
  delay = each(0..6)
  expect has_settings_caution(run(bump.trace([(delay, each(200, 900, -200, -900))])))
    == (delay <= 2)
}

test "a full fault has its own kind, unless a capture that's mostly loud is refused" (seed: Int) {
  var rng = random.new(seed)
  width = 1 + rng.below(50)
  start = 1 + rng.below(each(1 + width / 4, 2 * width))
  delay = each(0, rng.below(2 * width))
  size = start + delay + 2 * width + 1 + rng.below(2 * width)
  (strength, kind) = each((900, Kind.full_break), (-900, Kind.full_short))
  scope = square(width, height: 10_000, start: start, size: size)
  trace = scope.samples([(delay, strength)])
  found = run_with_noise(trace, scope.samples(), edit rng) catch Refusal(:misaligned) {
    expect 2 * trace.count(sample => sample > 0) >= size
    return
  }

  expect found.faults.map(fault => fault.kind) == [kind]
}

test "a reference with a train of pulses is refused" {
  train = bump.trace(List.filled_by(6, i => (20 + 20 * i, 1000)))
  expect run(train, train) fails Refusal.noisy_reference
}

test "a train of echoes under the threshold isn't refused" {
  train =
    bump.trace(List.filled_by(5, i => (10 + 10 * i, if i < 4 { 1000 } else { 950 })) + [(60, 400)])
  expect run(train, train, threshold: 410).faults.is_empty()
  expect run(train, train, threshold: 400) fails Refusal.noisy_reference
}

test "any two traces are inspected or refused" (pairs: List<(Sample, Sample)>, cable: Cable) {
  quiet = List.filled(2 * pairs.size + 1, Sample(0))
  trace = captures.of([Sample(0)] + pairs.map(pair => pair.0) + quiet)
  reference = captures.of([Sample(0)] + pairs.map(pair => pair.1) + quiet)
  _ = inspect(trace, reference, connectors.parse("1"), cable, 10) catch _ { return }
}

test "a trace that's identical to the reference has no faults" (
  samples: List<Sample>,
  cable: Cable,
) {
  all = [Sample(0)] + samples + List.filled(2 * samples.size + 1, Sample(0))
  found = inspect(
    captures.of(all),
    captures.of(all, 16),
    connectors.parse("1"),
    cable,
    10,
  ) catch e {
    expect e is pulse.Missing(_) | Refusal(:noisy_reference)
    return
  }

  expect found.faults.is_empty()
}

fn plain_search(trace: [Sample], reference: [Sample], threshold: Threshold) -> Findings {
  levels = plain_levels(reference)
  sent = plain.sent(levels)
  var remains = copy levels, difference = plain_levels(trace)
  remains[sent.start..sent.start + sent.shape.size].fill(0)
  for i, level in levels { difference[i] -= level }

  faked = plain.noise(difference[..sent.start], sent.shape)
  Findings {
    size: reference.size,
    sent,
    own: plain.echoes(remains, sent.shape, threshold, 20),
    changed: plain.echoes(difference, sent.shape, threshold, none),
    noise: if faked >= threshold { faked } else { none },
    lead_in: difference[sent.start - 1],
  }
}

// The search's first tile has the pulse and is always read, so these captures have a second.
fn two_tiles(width: Size) -> Scope { square(width, height: 10_000, start: 10, size: 5000) }

// A pulse of one sample has the tightest bound there can be, so any less skips these echoes.
test "an echo that just reaches the threshold is found, whichever trace it comes from" {
  (in_trace, in_reference) = each((50, 0), (0, -50), (25, -25), (-49, 1), (-1, 49))
  trace = two_tiles(1).samples([(4590, in_trace)])
  reference = two_tiles(1).samples([(4590, in_reference)])
  found = search(captures.of(trace), captures.of(reference), 50)
  expect found.changed == [Echo { at: 4600, strength: in_trace - in_reference }]
  expect found == plain_search(trace, reference, 50)
}

test "an echo of the reference's own that just counts is found" {
  (strength, threshold) = each((20, 50), (-20, 50), (10, 10))
  reference = two_tiles(1).trace([(4590, strength)])
  expect search(reference, reference, threshold).own == [Echo { at: 4600, strength }]
}

// Each echo is within a thousandth or two of counting, and is shared between the traces.
test "the search of two traces, with their real bounds, matches the plain version" (seed: Int) {
  var rng = random.new(seed)
  width = rng.choice([1, 2, 6, 20]) else panic("there's a choice")
  threshold: Threshold = 10 + rng.below(60)
  var in_trace = List<(Int, Int)>(), in_reference = List<(Int, Int)>()
  for _ in 0..1 + rng.below(2) {
    delay = if rng.chance(0.3) { 4060 + rng.below(50) } else { 4390 + rng.below(550) }
    sign = 2 * rng.below(2) - 1
    own = if rng.chance(0.5) { 19 + rng.below(3) } else { rng.below(threshold) }
    in_reference.push((delay, -sign * own))
    in_trace.push((delay, sign * (threshold - own + rng.below(3) - 1)))
  }

  noise = rng.below(3)
  captured = [in_trace, in_reference].map(planted => {
    baseline = rng.below(4000) - 2000
    two_tiles(width)
      .samples(planted)
      .map(sample => Sample(sample + baseline + rng.below(noise + 1)))
  })

  (trace, reference) = (captures.of(captured[0]), captures.of(captured[1], 100 + rng.below(2000)))
  expect search(trace, reference, threshold) == plain_search(captured[0], captured[1], threshold)
}

// Like `run`, with the car's plug 20 samples from the tester.
fn run_on_lead(
  faulty: [(Int, Int)],
  reference: [(Int, Int)] = [],
  threshold: Threshold = 50,
) -> Inspection {
  wire = Cable { rate: 1000, velocity: 0.667, loss: 0, lead: 2 }
  inspect(bump.trace(faulty), bump.trace(reference), connectors.parse("0\n2\n6"), wire, threshold)
}

fn kinds(inspection: Inspection) -> List<Kind> { inspection.faults.map(fault => fault.kind) }

test "a fault in the lead is left out unless it returns a quarter, and then has its usual kind" {
  (sign, lesser, full) =
    each((1, Kind.damaged_wire, Kind.full_break), (-1, Kind.partial_short, Kind.full_short))
  expect kinds(run_on_lead([(10, sign * 240)], threshold: 10)) == []
  expect kinds(run_on_lead([(10, sign * each(250, 490))])) == [lesser]
  expect kinds(run_on_lead([(10, sign * 500)])) == [full]
}

// Wear of 20% leaves 64%.
test "a fault in the lead is listed at a quarter of what the wear before it leaves" {
  expect kinds(run_on_lead([(5, 200), (12, 150)])) == []
  expect kinds(run_on_lead([(5, 200), (12, 160)])) == [:damaged_wire]
}

// Two worn spots, which leave 44% of an echo.
const heavy_wear: List<(Int, Int)> = [(1, 200), (6, 110)]

test "wear dims a break behind it, in the lead or in the car" {
  expect kinds(run_on_lead(heavy_wear + [(each(12, 60), 220)])) == [:full_break]
  expect kinds(run_on_lead(heavy_wear + [(60, 210)])) == [:damaged_wire]
}

// Each reads as a lesser fault. One takes an echo's place, and one is dimmed by an echo just ahead.
test "a break at one of the lead's own echoes is listed" {
  (own, faulty) = each((200, [(10, 300), (10, 300)]), (-330, [(10, -330), (12, 440)]))
  found = run_on_lead(faulty, [(10, own)])
  expect kinds(found) == [:damaged_wire]
  expect verdicts(found) == [:behind_fault, :behind_fault, :behind_fault]
}

test "wear at one of the lead's own echoes is left out" {
  expect verdicts(run_on_lead([(10, 200)], [(10, 120)])) == [:healthy, :healthy, :healthy]
}

test "a worn lead doesn't excuse an echo that's cut off" {
  expect run_on_lead([(10, 80), (135, 800)]) fails Refusal.echo_cut_off
}

// Wear of 10% leaves 81% of each echo, and a wave that the end returns bounces off it.
test "the echoes that wear dims, and its bounces, leave a sound car healthy" {
  found = run_on_lead([(10, 100), (30, -270), (50, 360), (90, 40)], [(30, -330), (50, 440)])
  expect found.faults.is_empty()
  expect verdicts(found) == [:healthy, :healthy, :out_of_reach]
}

// The cut leaves the branch to carry the pulse on, so it just cancels the splice's echo.
test "a cut at a faint splice isn't taken for the shadow of wear" {
  found = run_on_lead([(10, 80), (30, -280)], [(30, -330), (50, -150)])
  expect found.faults.map(fault => fault.distance) == [3]
  expect verdicts(found) == [:healthy, :healthy, :behind_fault]
}

// Wear of 20% leaves 16% of the splice's 25%.
test "behind wear, a splice is listed if it's a threshold fainter than it should be" {
  expect run_on_lead([(10, 200), (30, -120)], [(30, -250)], 41).faults.is_empty()
  expect run_on_lead([(10, 200), (30, -120)], [(30, -250)], 40).faults.size == 1
}

// Wear of 20% leaves 64% of the end's echo.
test "behind wear, the end has to keep over three quarters of what it should" {
  expect run_on_lead([(10, 200), (100, each(640, 490))], [(100, 1000)]).faults.is_empty()
  expect run_on_lead([(10, 200), (100, each(480, 260))], [(100, 1000)]) fails Refusal.end_fainter
  expect run_on_lead([(10, 200), (100, each(250, 0))], [(100, 1000)]) fails Refusal.end_lost
}

// The two spots add up to 20%, whichever way up they are.
test "wear excuses its percentages of the end's echo past that end, and no more" {
  (worn, sign) = ([(5, 120), (12, -80), (50, -310)], each(1, -1))
  expect run_on_lead(worn + [(90, sign * 100)], [(50, -500)]).faults.is_empty()
  expect run_on_lead(worn + [(90, sign * 110)], [(50, -500)]).faults.size == 1
}

// The splice leaves 449 thousandths, and wear of 20% leaves 287 of those.
test "wear shortens the reach if it could put a break under the threshold" {
  (faulty, reference) = ([(10, 200), (50, -210)], [(50, -330)])
  expect verdicts(run_on_lead(faulty, reference, 140)) == [:healthy, :healthy, :healthy]
  found = run_on_lead(faulty, reference, 144)
  expect found.reach == Reach { distance: 2.65, limit: :pulse_fades }
  expect verdicts(found) == [:healthy, :healthy, :out_of_reach]
}

test "wear can leave the whole car out of reach" {
  reference = [(12, -200)]
  expect verdicts(run_on_lead(reference, reference, 200)).all(verdict => verdict is :healthy)
  expect verdicts(run_on_lead([(5, 240), (12, -120)], reference, 200))
    .all(verdict => verdict is :out_of_reach)
}

test "wear leaves the reach as it is if no healthy connector is beyond where it would end" {
  (faulty, reference) = ([(10, 200), (90, -210)], [(90, -330)])
  expect run_on_lead(faulty, reference, 144).reach
    == Reach { distance: 10.60, limit: :capture_ends }
}

// The wear should leave 13% of the echo of 30%. A break that returns 68% makes it 30% again.
test "a dimmed break can't pass for the healthy echo whose place it takes" {
  expect verdicts(run_on_lead(heavy_wear + [(50, 130)], [(50, 300)]))
    == [:healthy, :healthy, :healthy]
  expect verdicts(run_on_lead(heavy_wear + [(50, 300)], [(50, 300)]))
    == [:healthy, :healthy, :out_of_reach]
}

// Wear of 13% leaves 45% of a break that returns 60%, and then joins it as a scrap.
test "a break just behind wear of the other polarity is listed" {
  expect kinds(run_on_lead([(8, -130), (12, 450)])) == [:damaged_wire]
}

// The splice's own shadow is under the threshold.
test "behind wear, a break just behind a splice isn't taken for that splice's shadow" {
  found = run_on_lead([(10, 140), (40, -180), (44, 110)], [(40, -240)], 66)
  expect found.faults.map(fault => fault.distance) == [2.4]
}

test "behind wear, a break that joins a splice's stronger shadow is listed" {
  found = run_on_lead(heavy_wear + [(40, -180), (44, 60)], [(40, -400)])
  expect found.faults.map(fault => fault.distance) == [2]
}

test "the reach ends at an upright echo that's within the threshold of a break" {
  trace = bump.trace([(50, each(410, 450, 480))])
  expect run(trace, bump.trace([(50, 440)])).reach.limit == :capture_ends
  found = run(trace, bump.trace([(50, 450)]))
  expect found.faults.is_empty()
  expect found.reach == Reach { distance: 4.65, limit: :pulse_fades }
}

test "the reach goes past an echo that's inverted, before the pulse or behind all that's healthy" {
  both = bump.trace([each((50, -470), (-8, 470), (120, 470))])
  expect run(both, both).reach == Reach { distance: 12.60, limit: :capture_ends }
}

// The first spot leaves 64%, so the echo of 30% should be 19%.
test "a break can't pass for one of the lead's own echoes between two worn spots" {
  found = run_on_lead([(2, 200), (8, 320), (14, 50)], [(8, 300)])
  expect verdicts(found) == [:out_of_reach, :out_of_reach, :out_of_reach]
}
