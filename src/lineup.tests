import random
import ./captures
import ./connectors { Connector }
import ./lines { Sample }
import ./plain
import ./report
import ./scopes { spike }

// Its captures are named NAME/0, NAME/1 and so on.
fn folder(name: Str, all: [List<Sample>]) -> Folder {
  named = List.filled_by(all.size, i => Capture { name: "{name}/{i}", trace: captures.of(all[i]) })
  Folder { name, captures: named, is_lone_file: false }
}

// Each sample is 10 cm.
const wire = Cable { rate: 1000, velocity: 0.667, loss: 0 }
const list: Connectors = [Connector { distance: 2, name: "" }, Connector { distance: 8, name: "" }]

fn examine(
  traces: [List<Sample>],
  references: [List<Sample>],
  threshold: Threshold = 50,
  lead: cable.Lead = 0,
) -> Outcome {
  on_lead = Cable { ..wire, lead }
  inspect(folder("trace", traces), folder("reference", references), list, on_lead, threshold)
}

// The complaint about a capture, if there is one.
fn complaint(
  traces: [List<Sample>],
  references: [List<Sample>],
  threshold: Threshold = 50,
) -> BadInput? {
  _ = examine(traces, references, threshold) catch BadInput(bad) { return bad }
  none
}

fn differs(name: Str) -> BadInput? { Problem.comes_and_goes.about(name) }

// The mean has a third of the echo.
test "a difference from the mean has to reach the threshold, either way up" {
  traces = [spike.samples(), spike.samples([(60, each(75, -75))]), spike.samples()]
  expect complaint(traces, [spike.samples()], 50) == differs("trace/1")
  expect complaint(traces, [spike.samples()], 51) is none
}

// Each difference begins with five samples of 20, which could pass for an echo of 3.2%.
test "noise raises what a difference from the mean has to reach" {
  var noisy = spike.samples([(60, 164)])
  noisy[..5].fill(40)
  expect complaint([noisy, spike.samples()], [spike.samples()], 50) == differs("trace/0")
  expect complaint([noisy, spike.samples()], [spike.samples()], 51) is none
}

test "the capture that differs most is named, then the first, with traces before references" {
  (quiet, weak, strong) = (spike.samples(), spike.samples([(60, 300)]), spike.samples([(40, -330)]))
  expect complaint([weak, quiet, strong], [quiet]) == differs("trace/2")
  expect complaint([quiet, weak, spike.samples([(40, -300)])], [quiet]) == differs("trace/1")
  expect complaint([quiet, quiet, weak], [weak, quiet, quiet]) == differs("trace/2")
  expect complaint([quiet, quiet, weak], [quiet, strong, quiet]) == differs("reference/1")
}

test "a difference with more energy than any fault has is still named" {
  expect complaint(
    [spike.samples(), spike.samples(), spike.samples([(60, 9000)])],
    [spike.samples()],
  ) == differs("trace/2")
}

// Each baseline is set by a tail that's cut off. The heights of one run up to 102,500, and those of
// the other as far down.
test "a capture that's further from its baseline than a file's samples can be is refused" {
  high: List<Sample> = [-28_768, 49_232, -32_768, -32_768, -32_768]
  low: List<Sample> = [61_535, -16_465, 65_535, 65_535, 65_535]
  traces = folder("trace", [high, low])
  fitted = traces.captures.map(capture => Fitted { capture, fit: Fit { delay: 0, gain: 80 } })
  sent = Pulse { start: 1, shape: [1000], width: 1 }
  var refused: BadInput? = none
  _ = Mean("trace", fitted, 2).strays(sent, 50) catch BadInput(bad) { refused = bad }
  expect refused == Problem.too_wide.about("trace/0")
}

// Two splices leave a fifth of the pulse, and a break that returns half of that is just in reach.
const splices: List<(Int, Int)> = [(10, -333), (30, -148)]

test "a break of under twice the threshold, in one of two captures, is refused" {
  (sound, broken, threshold) = each(
    (spike.samples(splices), spike.samples(splices + [(60, 100)]), Threshold(51)),
    (spike.samples(), spike.samples([(60, 900)]), Threshold(500)),
  )
  expect complaint([sound, broken], [sound], threshold) == differs("trace/1")
  expect complaint([sound], [sound, broken], threshold) == differs("reference/1")
}

test "a lesser fault of under twice the threshold, in one of two captures, is averaged" {
  expect examine(
    [spike.samples(), spike.samples([(60, each(98, -98))])],
    [spike.samples()],
  ).inspection.faults.is_empty()
}

test "noise in one capture doesn't hide a break in another" {
  var noisy = spike.samples(splices)
  noisy[..5].copy_from([300, -600, 900, -600, 300])
  traces = [noisy, spike.samples(splices), spike.samples(splices + [(60, 140)])]
  expect complaint(traces, [spike.samples(splices)]) == differs("trace/2")
}

test "a fault that's just a break in some captures is still listed" {
  found =
    examine([spike.samples([(60, 510)]), spike.samples([(60, 470)])], [spike.samples()]).inspection
  expect found.faults.map(fault => fault.reflection.strength) == [490]
}

test "a break in any of the captures is listed or refused, and nothing beyond it is healthy" {
  var rng = random.new(each(0..300))
  own = splices[..rng.below(3)]
  left = [1000, 444, 198][own.size]
  strength = left / 2 + 1 + rng.below(left / 2)
  threshold = Threshold(min(10 + rng.below(strength - 9), 500))
  var traces = List.filled(1 + rng.below(3), spike.samples(own + [(60, strength)]))
  traces.grow_by(rng.below(4), spike.samples(own))
  rng.shuffle(edit traces)

  found = examine(traces, [spike.samples(own)], threshold).inspection catch BadInput(bad) {
    expect bad.message.ends_with(Problem.comes_and_goes.message) and traces.has(spike.samples(own))
    return
  }

  expect found.faults.any(fault => fault.range.has(6))
  expect found.checks[1].verdict != :healthy
}

// The fit takes it for more gain, which leaves under half of the pulse. The last is between
// samples.
test "a break beside the tester that lining up dims to under the threshold is refused" {
  broken =
    each(spike.samples([(2, 500)]), spike.samples([(2, 600)]), spike.samples([(2, 300), (3, 300)]))
  expect complaint([broken], [spike.samples()], 500) == Problem.mismatch.about("trace/0")
  found = examine([broken], [spike.samples()], 200).inspection
  expect found.faults.size == 1 and found.checks.all(check => check.verdict != :healthy)
}

test "an echo under the threshold is let by if it's faint, inverted or clear of the pulse" {
  trace = spike.samples([each((2, 250), (2, -400), (4, 490))])
  expect examine([trace], [spike.samples()], 500).inspection.faults.is_empty()
}

test "unless the gain has fallen, nothing beyond a break at or beside the tester is healthy" {
  (delay, strength, gain) = (each(0..5), each(520, 700, 1000), each(100, 110, 120))
  broken = spike.drifted(gain: gain).samples([(delay, strength)])
  threshold = Threshold(each(10, 50, 250, 400, 500))
  found = examine([broken], [spike.samples()], threshold).inspection catch e {
    expect e is inspection.Refusal(:misaligned)
      or (e is BadInput(bad) and bad == Problem.mismatch.about("trace/0"))
    return
  }

  expect found.checks.all(check => check.verdict != :healthy)
}

// Whether any connector is called healthy, for a trace whose gain is off.
fn passes(planted: [(Int, Int)], gain: Int, lead: cable.Lead) -> Bool {
  trace = spike.drifted(gain: gain).samples(planted)
  found = examine([trace], [spike.samples()], lead: lead).inspection catch _ { return false }
  found.checks.any(check => check.verdict is :healthy)
}

test "a break that lining up has dimmed isn't taken for the lead's wear" {
  (delay, strength, gain) = (each(0..5), each(520, 600, 1000), each(80, 85, 100, 120))
  expect passes([(delay, strength)], gain, 1.5) == passes([(delay, strength)], gain, 0)
}

test "wear is left out of lined-up captures if it's faint, inverted or clear of the pulse" {
  (wear, gain) = each(((2, 80), 100), ((2, -200), 120), ((6, 240), 120))
  expect passes([wear], gain, 1.5)
}

test "a break in the lead, in one capture of two, isn't averaged into wear" {
  found = examine(
    [spike.samples([(8, 450)]), spike.samples([(8, 530)])],
    [spike.samples()],
    lead: 1.5,
  ).inspection
  expect found.faults.size == 1 and found.checks.all(check => check.verdict is :behind_fault)
}

test "a fault in the lead that returns a quarter in just one capture isn't averaged into wear" {
  sign = each(1, -1)
  [worn, more_worn, faulty] = [200, 245, 280].map(strength => spike.samples([(8, sign * strength)]))
    else panic("there are three")
  expect examine([worn, more_worn], [spike.samples()], lead: 1.5).inspection.faults.is_empty()

  var refused: BadInput? = none
  _ = examine([worn, faulty], [spike.samples()], lead: 1.5) catch BadInput(bad) { refused = bad }
  expect refused == differs("trace/1")
}

// A bell and its echoes, each as a delay in samples and a share. The scope's trigger, gain,
// baseline and length all wander, and `noise` is a share of the pulse too.
fn drifting_bell(planted: [(F64, F64)], noise: F64, edit rng: random.Rng) -> List<Sample> {
  (centre, height) = (25.0 + 8.0 * rng.float(), 1850.0 + 300.0 * rng.float())
  baseline = F64(rng.below(200))
  List.filled_by(170 + rng.below(30), at => {
    var level = noise * rng.normal()
    for (delay, share) in [(0.0, 1.0)] + planted {
      x = (F64(at) - centre - delay) / 2.0
      if x.abs() < 5.0 { level += share * (-x * x / 2.0).exp() }
    }

    captures.nearest_sample(baseline + height * level)
  })
}

test "a wandering trigger and gain add no fault, and hide none" (seed: Int) {
  var rng = random.new(seed)
  splice = (15.0, -0.2)
  delay = 30.0 + 40.0 * rng.float()
  share = each(0.0, 0.1, -0.1, 0.64)
  references = List.filled_by(1 + rng.below(3), _ => drifting_bell([splice], 0.004, edit rng))
  traces =
    List.filled_by(1 + rng.below(3), _ => drifting_bell([splice, (delay, share)], 0.004, edit rng))
  found = examine(traces, references).inspection
  metres = captures.nearest_centimetre(delay / 10.0)
  expect found.faults.size == Int(share != 0.0)
  expect found.faults.all(fault => fault.range.has(metres) and fault.kind.blocks == (share > 0.5))
  expect (found.checks[1].verdict is :healthy) == (share == 0.0)
}

test "a reference with no pulse is refused by name" {
  flat: List<Sample> = [0]
  expect complaint([flat], [flat])?.message == "reference/0: there's no pulse, just a flat line"
}

test "a trace that's identical to the reference has no faults" (levels: List<Sample>) {
  samples = [Sample(0)] + levels + List.filled(2 * levels.size, Sample(0))
  (traces, references) = (List.filled(each(1, 2), samples), List.filled(each(1, 3), samples))
  _ = plain.sent(captures.plain_levels(samples)) catch missing {
    expect complaint(traces, references) == input.bad_file("reference/0", "{missing.message}")
    return
  }

  found = examine(traces, references) catch inspection.Refusal(:noisy_reference) { return }
  expect found.inspection.faults.is_empty()
}

// The report or the complaint, for the lined-up heights of the traces and of the references.
fn plain_answer(folders: [(Text, List<List<Int>>)], threshold: Threshold) -> Text {
  sizes = folders.flat_map(((_, all)) => all.map(levels => levels.size))
  means = folders.map(((_, all)) => plain.mean(all, sizes.min() else panic("there's a capture")))
  as_files = means.map(mean => mean.map(level => Sample(level)))
  sent = plain.sent(captures.plain_levels(as_files[1]))

  var strongest = 0, name = ""
  for index, (folder_name, all) in folders {
    for i, levels in all {
      gaps = List.filled_by(means[index].size, at => Level(levels[at] - means[index][at]))
      if plain.passing_echo(gaps, sent, threshold) is some(strength) and strength > strongest {
        (strongest, name) = (strength, "{folder_name}/{i}")
      }
    }
  }

  if strongest > 0 { return Problem.comes_and_goes.about(name).message }
  (mean_trace, mean_reference) = (captures.of(as_files[0]), captures.of(as_files[1]))
  report.text(inspection.inspect(mean_trace, mean_reference, list, wire, threshold))
}

test "averaging noisy captures of an unsteady fault matches the plain version" {
  var rng = random.new(each(0..100))
  draw = List.filled_by(2, _ => List.filled_by(1 + rng.below(4), _ => {
    drifting_bell([(50.0, 0.16 * rng.float())], 0.01 * rng.float(), edit rng)
  }))

  (traces, references) = (draw[0], draw[1])

  first = captures.of(references[0])
  sent = pulse.find(first)
  rise = sent.rise_in(first) else panic("it has its own pulse")
  lined = draw.map(all => all.map(samples => {
    found = fit.find(captures.of(samples), sent, rise) else panic("the drift is within limits")
    plain.lined_up(captures.plain_levels(samples), found.delay, found.gain)
  }))

  answer = report.text(examine(traces, references).inspection) catch BadInput(bad) { bad.message }
  expect answer == plain_answer([("trace", lined[0]), ("reference", lined[1])], 50)
}

// A bell that's 20 samples wide, with the full echo of an open end this many samples on.
fn noisy_bell(delay: F64, noise: F64, edit rng: random.Rng) -> List<Sample> {
  List.filled_by(400, at => {
    var level = noise * rng.normal()
    for centre in [100.0, 100.0 + delay] {
      level += F64(0.5).pow(((F64(at) - centre) / 10.0).powi(2))
    }

    captures.nearest_sample(1000.0 * level)
  })
}

test "with noise of up to 5%, a cut is found and nothing beyond an open end is healthy" {
  var rng = random.new(each(0..8))
  (noise, count) = each((0.03, 1), (0.04, 4), (0.05, 4))
  [references, sound, cut] = [65.0, 65.0, 40.0].map(
    delay => List.filled_by(count, _ => noisy_bell(delay, noise, edit rng))
  ) else panic("there are three")

  found = examine(sound, references).inspection
  expect found.faults.is_empty()
  expect found.reach.limit is :reference_ends and 4 < found.reach.distance < 6.5
  expect found.checks[1].verdict is :out_of_reach
  expect examine(cut, references).inspection.faults.map(one => (one.kind.name, one.range.has(4)))
    == [("full_break", true)]
}
