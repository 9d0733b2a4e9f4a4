// Tests the inspection on buses with any number of splices. Each echo has just the strength that
// the physics gives it, with no noise, blur or bounce, so the answers can be checked closely. The
// model calls none of the program's code.
import random
import ./captures
import ./cable { Cable, Lead, Loss }
import ./echoes { Threshold }
import ./inspection { Inspection }
import ./trace { Trace }
import ./connectors
import ./report

// Something that returns `share` of a wave, and passes the rest. Each sample of delay is 10 cm.
data Joint { delay: Size, share: F64 }

data Bus { joints: List<Joint>, loss: Loss, threshold: Threshold }

const height = 30_000.0

// The signed share of the pulse that the tester hears from a joint.
fn Bus.echo(self, joint: Joint) -> F64 {
  decibels_each_way = F64(@loss.units) / 1000.0 * F64(joint.delay) / 10.0
  var wave = F64(10.0).pow(-decibels_each_way / 20.0)
  for other in @joints {
    if other.delay < joint.delay { wave *= 1.0 - other.share.abs() }
  }

  wave * joint.share * wave
}

// Whether a joint's echo is surely as strong as this many thousandths, once it's been rounded.
fn Bus.is_heard(self, joint: Joint, weakest: Int) -> Bool {
  1000.0 * @echo(joint).abs() > F64(weakest) + 0.1
}

fn Bus.plus(self, joint: Joint) -> Bus { Bus { ..self, joints: @joints + [joint] } }

fn Bus.capture(self) -> Trace {
  var levels = List.filled(200, 0.0)
  for (delay, echo) in [(0, 1.0)] + @joints.map(joint => (Int(joint.delay), @echo(joint))) {
    for k, weight in [0.5, 1.0, 0.5] { levels[5 + delay + k] += echo * weight * height }
  }

  captures.of(levels.map(level => captures.nearest_sample(level)))
}

// There's a connector every half metre.
fn Bus.examine(self, faulty: Bus, is_loss_given: Bool = true, lead: Lead = 0) -> Inspection {
  list = connectors.parse(List.filled_by(36, i => "{i / 2}.{i % 2 * 5}\n").join(""))
  wire = Cable { rate: 1000, velocity: 0.667, loss: if is_loss_given { @loss } else { 0 }, lead }
  inspection.inspect(faulty.capture(), @capture(), list, wire, @threshold)
}

// A delay behind the last joint, and far enough from it for the pulse to tell them apart.
fn Bus.further_on(self, edit rng: random.Rng) -> Size {
  (@joints.last()?.delay else 0) + 5 + rng.below(15)
}

// Up to six splices, of either polarity, whose echoes all reach 2% or the threshold.
fn any_bus(edit rng: random.Rng) -> Bus {
  var bus = Bus {
    joints: [],
    loss: Loss.units(if rng.chance(0.5) { 0 } else { rng.below(600) }),
    threshold: if rng.chance(0.7) { 10 + rng.below(60) } else { 10 + rng.below(491) },
  }

  for _ in 0..rng.below(7) {
    size = 0.02 + 0.38 * rng.float()
    splice = Joint {
      delay: bus.further_on(edit rng),
      share: if rng.chance(0.7) { -size } else { size },
    }

    if bus.is_heard(splice, min(bus.threshold, 20)) { bus = bus.plus(splice) }
  }

  bus
}

test "a fault's kind goes by its own share, whatever lies before it" (seed: Int) {
  var rng = random.new(seed)
  bus = any_bus(edit rng)
  fault = Joint { delay: bus.further_on(edit rng), share: each(1.0, 0.6, 0.4, -0.4, -0.6, -1.0) }
  found = bus.examine(bus.plus(fault)).faults
  if bus.is_heard(fault, bus.threshold) {
    expect found.map(one => one.kind.blocks) == [fault.share.abs() > 0.5]
  }
}

test "nothing beyond an open or shorted end is healthy" (seed: Int) {
  var rng = random.new(seed)
  bus = any_bus(edit rng)
  end = Joint { delay: bus.further_on(edit rng), share: each(1.0, 0.6, -1.0) }
  found = bus.plus(end).examine(bus.plus(end))
  expect found.faults.is_empty()
  for check in found.checks {
    if check.connector.distance.units >= 10 * end.delay { expect check.verdict == :out_of_reach }
  }
}

// The break may lie anywhere among the splices, and it hides those behind it.
test "nothing beyond a break or a short is healthy, however faint its echo is" (seed: Int) {
  var rng = random.new(seed)
  bus = any_bus(edit rng)
  delay = 1 + rng.below(bus.further_on(edit rng) + 20)
  fault = Joint { delay, share: each(1.0, 0.6, -0.6, -1.0) }
  faulty = Bus { ..bus, joints: bus.joints.filter(joint => joint.delay < delay) + [fault] }
  for check in bus.examine(faulty).checks {
    if check.connector.distance.units >= 10 * delay { expect check.verdict != :healthy }
  }
}

// Whether a joint's echo, once it's been rounded, may be within the threshold of a break's.
fn Bus.is_like_break(self, joint: Joint) -> Bool {
  shortfall = Joint { ..joint, share: 0.5 - joint.share }
  joint.share > 0.0 and not @is_heard(shortfall, @threshold + 1)
}

// A reach of zero would pass the test above. With the fixed seed, the first joint is like a break.
test "a healthy bus is healthy as far as a break's echo is well over the threshold" (seed: Int) {
  var rng = random.new(each(seed, -22_345_963_726))
  bus = any_bus(edit rng)
  for check in bus.examine(bus).checks {
    // A splice counts from the near end of its range, which is up to 70 cm early.
    cut = Joint { delay: check.connector.distance.units / 10 + 8, share: 1.0 }
    if bus.joints.any(joint => joint.delay < cut.delay and bus.is_like_break(joint)) { break }
    if bus.is_heard(cut, bus.threshold * 21 / 10) { expect check.verdict == :healthy }
  }
}

test "a report has a caution just when a fault is at the reference's end" (seed: Int) {
  var rng = random.new(seed)
  bus = any_bus(edit rng)
  delay = bus.further_on(edit rng)
  end = Joint { delay: delay + each(0, 20), share: 1.0 }
  found = bus.plus(end).examine(bus.plus(Joint { delay, share: -1.0 }))
  if not found.faults.is_empty() and bus.is_heard(end, min(bus.threshold, 20)) {
    expect report.text(found).contains("its kind is unsure") == (end.delay == delay)
  }
}

// A fault that returns s takes less than 2s from an echo behind it, and one that's under the
// threshold may have taken its part unseen.
test "a change at a splice is listed if the fault before it is too weak to cause it" (seed: Int) {
  var rng = random.new(seed)
  threshold: Threshold = 10 + rng.below(40)
  fault = Joint { delay: rng.below(30), share: each(1.0, -1.0) * (0.06 + 0.04 * rng.float()) }
  splice = Joint { delay: 40 + rng.below(60), share: each(1.0, -1.0) * (0.2 + 0.2 * rng.float()) }
  damaged = Joint { ..splice, share: splice.share * each(0.0, rng.float()) }
  bus = Bus { joints: [splice], loss: Loss.units(rng.below(100)), threshold }
  faulty = Bus { ..bus, joints: [fault, damaged] }
  taken = (bus.echo(splice) - faulty.echo(damaged)).abs()
  if taken > 2.0 * (fault.share.abs() + F64(threshold) / 1000.0) {
    expect bus.examine(faulty, rng.chance(0.5)).faults.map(one => one.distance.units)
      == [10 * fault.delay, 10 * splice.delay]
  }
}

// Listing every change would pass the test above.
test "the echoes that a fault dims aren't listed, even if the loss isn't given" (seed: Int) {
  var rng = random.new(seed)
  var bus = any_bus(edit rng)
  if rng.chance(0.5) {
    bus = bus.plus(Joint { delay: bus.further_on(edit rng) + 40, share: 1.0 })
  }

  fault = Joint { delay: rng.below(100), share: each(1.0, -1.0) * (0.05 + 0.4 * rng.float()) }
  is_apart = bus.joints.all(joint => (joint.delay - fault.delay).abs() >= 5)
  if is_apart and bus.is_heard(fault, bus.threshold) {
    expect bus.examine(bus.plus(fault), each(true, false)).faults.map(one => one.distance.units)
      == [10 * fault.delay]
  }
}

fn splice_caution(number: Int) -> Text {
  "Caution: fault {number} is at a splice, so its kind is unsure, and any fault behind it may be false."
}

test "a cut or a dead short never reads as a lesser fault without a caution" (seed: Int) {
  var rng = random.new(seed)
  bus = any_bus(edit rng)
  fault = Joint { delay: (bus.joints.last()?.delay else 0) + each(1..8), share: each(1.0, -1.0) }
  found = bus.examine(bus.plus(fault))
  if bus.is_heard(fault, bus.threshold) and not found.faults[0].kind.blocks {
    expect report.text(found).contains(splice_caution(1))
  }
}

// A caution on every fault would pass the test above.
test "just the lesser faults that are at a splice get its caution" (seed: Int) {
  var rng = random.new(seed)
  bus = any_bus(edit rng)
  var faulty = copy bus, delay = 0
  for _ in 0..3 {
    delay += 5 + rng.below(15)
    faulty = faulty.plus(Joint { delay, share: 1.2 * rng.float() - 0.6 })
  }

  // Rounding could put a share that's about a tenth on either side of it.
  if bus.joints.any(joint => 0.09 < joint.share.abs() < 0.11) { return }

  found = bus.examine(faulty)
  for index, fault in found.faults {
    is_at_splice = bus.joints.any(
      joint => joint.share.abs() >= 0.1 and (10 * joint.delay - fault.distance.units).abs() <= 40
    )
    expect report.text(found).contains(splice_caution(index + 1))
      == (is_at_splice and not fault.kind.blocks)
  }
}

// Whether it's surely a splice, with an echo that would be missed.
fn Bus.is_branch(self, joint: Joint) -> Bool {
  0.11 <= joint.share.abs() < 0.5 and @is_heard(joint, @threshold)
}

fn Bus.without(self, gone: [Joint]) -> Bus {
  Bus { ..self, joints: @joints.filter(joint => not gone.has(joint)) }
}

// Echoes are measured in whole thousandths. This is about how far off that can put a strength
// that's worked out from all of them, as a share of it.
fn Bus.rounding(self) -> F64 { @joints.sum(joint => 0.001 / @echo(joint).abs()) }

test "when branches come off, nothing that's healthy is listed" (seed: Int) {
  var rng = random.new(seed)
  var bus = any_bus(edit rng)
  end = Joint { delay: bus.further_on(edit rng), share: each(1.0, -1.0) }
  if rng.chance(0.5) and bus.is_heard(end, min(bus.threshold, 20)) { bus = bus.plus(end) }

  gone = bus.joints.filter(joint => bus.is_branch(joint) and rng.chance(0.5))
  faulty = bus.without(gone)
  listed = bus.examine(faulty).faults.map(one => one.distance.units)
  expect listed.first() == gone.first().map(joint => 10 * joint.delay)

  // An echo can grow so much that the rounding alone takes it past the threshold.
  excused = faulty.joints.filter(
    joint => 1000.0 * faulty.echo(joint).abs() * bus.rounding() >= F64(bus.threshold)
  )
  expect listed.all(place => (gone + excused).any(joint => 10 * joint.delay == place))
}

// The fault can be strong enough to hide that the branch is gone.
test "when a branch comes off behind a lesser fault, nothing that's healthy is listed" (seed: Int) {
  var rng = random.new(seed)
  bus = any_bus(edit rng)
  gone = rng.choice(bus.joints.filter(joint => bus.is_branch(joint))) else return
  fault = Joint { delay: 0, share: each(1.0, -1.0) * (0.05 + 0.3 * rng.float()) }
  if bus.is_heard(fault, bus.threshold) {
    for one in bus.examine(bus.without([gone]).plus(fault)).faults {
      expect [0, 10 * gone.delay].has(one.distance.units)
    }
  }
}

// Listing nothing behind a lost branch would pass the tests above.
test "behind a branch that has come off, a fault's kind goes by its own share" (seed: Int) {
  var rng = random.new(seed)
  bus = any_bus(edit rng)
  gone = rng.choice(bus.joints.filter(joint => bus.is_branch(joint))) else return
  fault = Joint { delay: bus.further_on(edit rng), share: each(1.0, 0.6, 0.4, -0.4, -0.6, -1.0) }
  faulty = bus.without([gone]).plus(fault)
  if faulty.is_heard(fault, bus.threshold) {
    found = bus.examine(faulty).faults
    expect found.map(one => one.distance.units) == [10 * gone.delay, 10 * fault.delay]
    if fault.share.abs() * bus.plus(fault).rounding() < (fault.share.abs() - 0.5).abs() {
      expect found.map(one => one.kind.blocks) == [false, fault.share.abs() > 0.5]
    }
  }
}

test "a splice that grows by more than a lost branch explains is listed" (seed: Int) {
  var rng = random.new(seed)
  bus = any_bus(edit rng)
  [.., last] = bus.joints else return
  gone = rng.choice(bus.without([last]).joints.filter(joint => bus.is_branch(joint))) else return
  damaged = Joint { ..last, share: last.share * (1.0 + 1.5 * rng.float()) }
  faulty = bus.without([gone, last]).plus(damaged)
  if faulty.is_heard(Joint { ..last, share: damaged.share - last.share }, bus.threshold + 10) {
    expect bus.examine(faulty).faults.map(one => one.distance.units)
      == [10 * gone.delay, 10 * last.delay]
  }
}

test "a fault that's too faint to find is never reported at the far end instead" (seed: Int) {
  var rng = random.new(seed)
  spliced = any_bus(edit rng)
  bus = spliced.plus(Joint { delay: spliced.further_on(edit rng), share: each(1.0, -1.0) })
  fault = Joint { delay: 0, share: each(1.0, -1.0) * 0.00099 * F64(bus.threshold) * rng.float() }
  found = bus.examine(bus.plus(fault)) catch inspection.Refusal(_) { return }
  expect found.faults.is_empty()
}

// Refusing every change at the end would pass the test above.
test "a far end that grows, or turns over, is still a fault" (seed: Int) {
  var rng = random.new(seed)
  bus = any_bus(edit rng)
  end = Joint { delay: bus.further_on(edit rng), share: each(0.7, -0.7) }
  changed = Joint { ..end, share: end.share * each(1.4, -0.5, -1.4) }
  if bus.is_heard(Joint { ..end, share: changed.share - end.share }, bus.threshold) {
    expect bus.plus(end).examine(bus.plus(changed)).faults.map(one => one.distance.units)
      == [10 * end.delay]
  }
}

// The same bus at the end of a lead of 2 m.
fn Bus.on_lead(self) -> Bus {
  Bus { ..self, joints: @joints.map(joint => Joint { ..joint, delay: joint.delay + 20 }) }
}

// Adds one to three worn spots to the lead, of those that reach the threshold.
fn Bus.worn(self, edit rng: random.Rng) -> Bus {
  var bus = self
  for i in 0..1 + rng.below(3) {
    size = rng.float() * if rng.chance(0.5) { 0.15 } else { 0.245 }
    wear = Joint { delay: 4 + 6 * i, share: if rng.chance(0.5) { -size } else { size } }
    if bus.is_heard(wear, @threshold) { bus = bus.plus(wear) }
  }

  bus
}

test "a sound car on a worn lead has no fault, and no connector is suspect" (seed: Int) {
  var rng = random.new(seed)
  bus = any_bus(edit rng).on_lead()
  found = bus.examine(bus.worn(edit rng), lead: 2)
  expect found.faults.is_empty()
  expect found.checks.all(check => check.verdict is :healthy | :out_of_reach)
}

// The break may lie in the lead too. It hides what's behind it, and replaces what's at it.
test "on a worn lead, nothing beyond a break is healthy" {
  var rng = random.new(each(0..1000))
  bus = any_bus(edit rng).on_lead()
  delay = 1 + rng.below(bus.further_on(edit rng) + 40)
  before = bus.worn(edit rng).joints.filter(joint => joint.delay < delay)
  cut = Joint { delay, share: each(1.0, 0.6) }
  faulty = Bus { ..bus, joints: before + [cut] }

  // Echoes that overlap can add up to just what wear alone would give, as README.md says.
  is_faint = not faulty.is_heard(cut, 2 * bus.threshold)
  if before.any(joint => delay - joint.delay <= 2 and (joint.delay < 20 or is_faint)) { return }

  for check in bus.examine(faulty, lead: 2).checks {
    if check.connector.distance.units + 200 >= 10 * delay { expect check.verdict != :healthy }
  }
}

// Like `further_on`, but clear of the lead even if there's no joint.
fn Bus.further_in_car(self, edit rng: random.Rng) -> Size { max(@further_on(edit rng), 25) }

// The share of the pulse that the tester hears from all of the lead's wear.
fn Bus.wear(self) -> F64 {
  @joints.filter(joint => joint.delay < 20).sum(joint => @echo(joint).abs())
}

// A junction that returns half is the reference's end, but passes enough to show what's behind it.
test "past the end, wear only hides a fault that's as faint as a bounce" {
  var rng = random.new(each(0..150))
  spliced = any_bus(edit rng).on_lead()
  junction = Joint { delay: spliced.further_in_car(edit rng), share: each(0.55, -0.55) }
  bus = spliced.plus(junction)
  fault = Joint { delay: bus.further_on(edit rng), share: 2.0 * rng.float() - 1.0 }
  faulty = bus.worn(edit rng).plus(fault)
  if not faulty.is_heard(fault, bus.threshold) { return }

  bounce = faulty.wear() * bus.echo(junction).abs()
  excess = faulty.echo(fault).abs() - bounce
  listed = bus.examine(faulty, lead: 2).faults.map(one => one.distance.units + 200)

  // Each echo is measured in whole thousandths.
  if excess > 0.002 { expect listed == [10 * fault.delay] }
  if excess < -0.003 { expect listed.is_empty() }
}

// A leak absorbs a part of the end's echo, and returns none of its own.
test "on a worn lead, a leak is refused if it takes a quarter of the end's echo" {
  var rng = random.new(each(0..150))
  spliced = any_bus(edit rng).on_lead()
  end = Joint { delay: spliced.further_in_car(edit rng), share: each(1.0, -1.0) }
  dimmed = Joint { ..end, share: end.share * rng.float() }
  (bus, faulty) = (spliced.plus(end), spliced.worn(edit rng).plus(dimmed))
  taken = (bus.echo(end) - faulty.echo(dimmed)).abs()
  if faulty.wear() == 0.0 or 1000.0 * taken < F64(bus.threshold + 1) { return }

  excess = faulty.echo(dimmed).abs() - 0.75 * faulty.echo(end).abs()
  if excess > 0.005 { expect bus.examine(faulty, lead: 2).faults.is_empty() }
  if excess < -0.003 {
    expect bus.examine(faulty, lead: 2) fails inspection.Refusal(:end_fainter | :end_lost)
  }
}

test "a fault in the lead is listed just if it returns a quarter of what reaches it" {
  var rng = random.new(each(0..200))
  bus = any_bus(edit rng).on_lead()
  fault = Joint { delay: 4 + 6 * rng.below(3), share: each(0.6, -0.6) * rng.float() }
  worn = bus.worn(edit rng)
  faulty = worn.without(worn.joints.filter(joint => joint.delay == fault.delay)).plus(fault)

  // Rounding could put a share that's about a quarter on either side of it.
  if not faulty.is_heard(fault, bus.threshold) or 0.245 < fault.share.abs() < 0.255 { return }

  found = bus.examine(faulty, lead: 2)
  if fault.share.abs() < 0.25 {
    expect found.faults.is_empty()
  } else {
    expect found.faults.map(one => one.distance.units + 200) == [10 * fault.delay]
    expect found.checks.all(check => check.verdict != :healthy)
    expect report.text(found).contains("fault 1 is in the test lead")
  }
}

test "nothing is healthy behind a cut or a dead short just behind a worn spot" {
  bus = Bus { joints: [], loss: 0, threshold: 50 }
  spot = Joint { delay: 8, share: 0.04 * F64(each(-8..9)) }
  fault = Joint { delay: 8 + each(1..6), share: each(1.0, 0.6, -0.6, -1.0) }
  found = bus.examine(bus.plus(spot).plus(fault), lead: 2)
  expect found.checks.all(check => check.verdict != :healthy)
}

// The joint is in the car, or in the lead, where it may lie before or between the worn spots.
test "nothing is healthy beyond a break that differs little from the joint that it replaces" {
  var rng = random.new(each(0..150))
  spliced = any_bus(edit rng).on_lead()
  delay = each(5, 10, spliced.further_in_car(edit rng))
  (joint, cut) = (Joint { delay, share: 0.49 - 0.1 * rng.float() }, Joint { delay, share: 0.51 })
  bus = spliced.plus(joint)
  if not bus.is_heard(joint, min(bus.threshold, 20)) { return }

  (lead, is_worn) = each((0, false), (2, false), (2, true))
  others = if is_worn { spliced.worn(edit rng) } else { spliced }
  faulty = others.without(others.joints.filter(other => (other.delay - delay).abs() <= 1)).plus(cut)
  for check in bus.examine(faulty, lead: Lead.units(100 * lead)).checks {
    if check.connector.distance.units + 100 * lead >= 10 * delay {
      expect check.verdict != :healthy
    }
  }
}

fn blames_lead(found: Inspection) -> Bool {
  caution = "Caution: a worn lead can pass for fault 1. Test again on a good lead."
  report.text(found).contains("{caution}\n\nConnectors:")
}

// The spots may be under the threshold, or so close that their echoes cancel.
test "if wear that's misread gives a sound car a fault, there's a caution about the lead" {
  var rng = random.new(each(0..400))
  bus = any_bus(edit rng).on_lead()
  var worn = copy bus, delay = 0
  for _ in 0..1 + rng.below(4) {
    delay += 1 + rng.below(4)
    worn = worn.plus(Joint { delay, share: 0.24 * rng.float() - 0.12 })
  }

  found = bus.examine(worn, lead: 2)
  if found.faults.first() is some(first) and first.distance > 0 { expect blames_lead(found) }
}

// A caution on every fault would pass the test above.
test "the lead is only blamed if there is one, and the first fault is an echo that's fainter" {
  var rng = random.new(each(0..60))
  bus = any_bus(edit rng).on_lead()
  joint = rng.choice(bus.joints) else return
  (kept, lead) = (each(-0.6, 0.0, 0.15, 0.35, 0.7, 1.5), each(0, 2))
  changed = Joint { ..joint, share: kept * joint.share }
  found = bus.examine(bus.without([joint]).plus(changed), lead: Lead.units(100 * lead))
  if found.faults.first()?.distance.units == 10 * joint.delay - 100 * lead {
    expect blames_lead(found) == (lead > 0 and 0.25 < kept < 1.0)
  }
}
