// Tests the whole inspection on simulated cables, whose echoes bounce, blur, fall between samples
// and come with noise. The simulation works from the physics, and calls none of the program's code.
import random
import ./captures { nearest_centimetre, nearest_sample }
import ./cable { Cable, Lead }
import ./connectors { Connector }
import ./inspection { Inspection }
import ./trace { Trace }

// A resistance in the wire, or across the pair. It returns `share` of a wave, and passes the rest.
data Defect { metres: F64, share: F64 }

data Arrival { metres: F64, height: F64 }

data Rig {
  metres_per_sample: F64,
  spread: F64,  // The pulse's standard deviation, in samples.
  height: F64,
  own: List<Defect>,
}

const stated_cable = Cable { rate: 1000, velocity: 0.66, loss: 0 }
const connector_metres = [1.0, 3.5, 6.0, 8.5, 11.0]
const end_metres = 14.0

fn uniform(edit rng: random.Rng, low: F64, high: F64) -> F64 { low + (high - low) * rng.float() }

// The real velocity is up to 2% off, the pulse may point down, and the far end may be left open.
fn any_rig(edit rng: random.Rng) -> Rig {
  var own = List<Defect>()
  for metres in connector_metres {
    own.push(Defect { metres, share: uniform(edit rng, 0.0, 0.01) })
  }

  if rng.chance(0.5) { own.push(Defect { metres: end_metres, share: 1.0 }) }
  Rig {
    metres_per_sample: 0.299_792_458 * 0.66 / 2.0 * uniform(edit rng, 0.98, 1.02),
    spread: uniform(edit rng, 0.9, 2.5),
    height: rng.choice([1500.0, -1500.0, 14_000.0]) else panic("there's a choice"),
    own,
  }
}

// Follows a wave that arrives at a defect, having gone `path` metres, and every wave that it
// causes.
fn follow(defects: [Defect], at: Int, step: Int, path: F64, height: F64, edit out: List<Arrival>) {
  here = defects.get(at) else return
  for (direction, share) in [(-step, here.share), (step, 1.0 - here.share.abs())] {
    if (height * share).abs() < 0.002 or path > 60.0 { continue }
    if at + direction < 0 {
      out.push(Arrival { metres: (path + here.metres) / 2.0, height: height * share })
    } else if defects.get(at + direction) is some(next) {
      further = path + (next.metres - here.metres).abs()
      follow(defects, at + direction, direction, further, height * share, edit out)
    }
  }
}

fn Rig.capture(self, added: [Defect], edit rng: random.Rng) -> Trace {
  defects = (@own + added).sorted_by(defect => defect.metres)
  var arrivals: List<Arrival> = [Arrival { metres: 0.0, height: 1.0 }]
  follow(defects, 0, 1, defects[0].metres, 1.0, edit arrivals)

  baseline = uniform(edit rng, -50.0, 50.0)
  captures.of(List.filled_by(300, i => {
    var level = 0.004 * rng.normal()
    for arrival in arrivals {
      blur = 1.0 + 0.02 * arrival.metres
      x = (F64(i - 20) - arrival.metres / @metres_per_sample) / (@spread * blur)
      if x.abs() < 5.0 { level += arrival.height / blur * (-x * x / 2.0).exp() }
    }

    nearest_sample(baseline + level * @height)
  }))
}

// The splices are in the reference too, and those that are lost are only there. Each defect's
// metres are from the tester, and each connector's from the end of the lead.
fn examine(
  added: [Defect],
  edit rng: random.Rng,
  splices: [Defect] = [],
  lost: [Defect] = [],
  lead: Lead = 0,
) -> Inspection {
  var rig = any_rig(edit rng)
  rig.own.extend(splices)
  list =
    connector_metres.map(metres => Connector { distance: nearest_centimetre(metres), name: "" })
  inspection.inspect(
    rig.capture(added, edit rng),
    rig.capture(lost, edit rng),
    list,
    Cable { ..stated_cable, lead },
    50,
  )
}

test "two captures of a healthy cable show no fault" (seed: Int) {
  var rng = random.new(seed)
  found = examine([], edit rng)
  expect found.faults.is_empty()
  expect found.checks.all(check => check.verdict is :healthy)
}

table Damage | share: F64 | kinds: Str {
  cut        | 1.0        | "full_break"
  crushed    | -1.0       | "full_short"
  corroded   | 0.3        | "poor_connector damaged_wire"
  loose      | 0.12       | "poor_connector damaged_wire"
  wet        | -0.25      | "partial_short"
}

test "one defect is one fault of its kind, whose range holds it" (damage: Damage, seed: Int) {
  var rng = random.new(seed)
  metres = uniform(edit rng, 0.0, 12.0)
  found = examine([Defect { metres, share: damage.share }], edit rng)
  expect found.faults.size == 1
  expect damage.kinds.contains(found.faults[0].kind.name)
  expect found.faults[0].range.has(nearest_centimetre(metres))
}

test "a break is found behind a lesser fault" (seed: Int) {
  var rng = random.new(seed)
  lesser = Defect { metres: uniform(edit rng, 0.5, 5.0), share: each(0.35, -0.35, 0.15) }
  metres = uniform(edit rng, lesser.metres + 2.0, 12.0)
  found = examine([lesser, Defect { metres, share: 1.0 }], edit rng)
  expect found.faults.map(fault => fault.kind.blocks) == [false, true]
  expect found.faults[1].kind == :full_break
  expect found.faults[1].range.has(nearest_centimetre(metres))
}

test "whatever else is wrong, nothing beyond a break is healthy" (seed: Int) {
  var rng = random.new(seed)
  metres = uniform(edit rng, 0.0, 11.0)
  others = List.filled_by(rng.below(4), _ => Defect {
    metres: uniform(edit rng, 0.0, 12.0),
    share: uniform(edit rng, -0.7, 0.7),
  })

  // A leak just ahead of a break can match the cable, and absorb the pulse as a terminator does.
  // Then nothing comes back, and no program could tell.
  if others.any(other => other.share < 0.0 and metres - 0.5 < other.metres <= metres) { return }

  found = examine(others + [Defect { metres, share: 1.0 }], edit rng)
  expect not found.faults.is_empty()
  for check in found.checks {
    if check.connector.distance >= nearest_centimetre(metres) { expect check.verdict != :healthy }
  }
}

// A branch halves the impedance, which returns a third of the wave.
fn splice_at(metres: F64) -> Defect { Defect { metres, share: -1.0 / 3.0 } }

test "a cut or a dead short behind a splice is one full fault" (seed: Int) {
  var rng = random.new(seed)
  splice = splice_at(uniform(edit rng, 2.0, 8.0))
  metres = uniform(edit rng, splice.metres + 2.0, 12.0)
  damage = each(Damage.cut, Damage.crushed)
  found = examine([Defect { metres, share: damage.share }], edit rng, [splice])
  expect found.faults.map(fault => fault.kind.name) == [damage.kinds]
  expect found.faults[0].range.has(nearest_centimetre(metres))
}

test "however many splices there are, nothing beyond a break is healthy" (seed: Int) {
  var rng = random.new(seed)
  splices = List.filled_by(rng.below(6), i => splice_at(1.5 * F64(i) + uniform(edit rng, 1.5, 2.0)))
  metres = uniform(edit rng, 1.5 * F64(splices.size) + 1.5, 11.0)
  for check in examine([Defect { metres, share: 1.0 }], edit rng, splices).checks {
    if check.connector.distance >= nearest_centimetre(metres) { expect check.verdict != :healthy }
  }
}

test "a branch that has come off doesn't put a fault at the next splice" (seed: Int) {
  var rng = random.new(seed)
  lost = splice_at(uniform(edit rng, 2.0, 6.0))
  next = splice_at(uniform(edit rng, lost.metres + 2.0, 12.0))
  found = examine([], edit rng, [next], [lost])
  expect found.faults[0].range.has(nearest_centimetre(lost.metres))
  expect not found.faults.any(fault => fault.range.has(nearest_centimetre(next.metres)))
}

// One or two small echoes in a lead of 2.5 m, whose ranges end before the plug.
fn any_wear(edit rng: random.Rng) -> List<Defect> {
  List.filled_by(1 + rng.below(2), i => Defect {
    metres: 0.3 + 1.2 * F64(i) + uniform(edit rng, 0.0, 0.2),
    share: uniform(edit rng, 0.07, 0.15) * if rng.chance(0.5) { 1.0 } else { -1.0 },
  })
}

// With the fixed seed, one of the lead's echoes is read as under the threshold, and the end is
// open.
test "a sound car on a worn lead shows no fault" (seed: Int) {
  var rng = random.new(each(seed, 1_717_986_918_651))
  splices = List.filled_by(rng.below(2), _ => splice_at(uniform(edit rng, 4.0, 8.0)))
  found = examine(any_wear(edit rng), edit rng, splices, lead: 2.5)
  expect found.faults.is_empty()
  expect found.checks[..4].all(check => check.verdict is :healthy)
}

test "behind a worn lead, a defect's range from the plug holds it" (damage: Damage, seed: Int) {
  var rng = random.new(seed)
  metres = uniform(edit rng, 0.5, 9.5)
  defect = Defect { metres: 2.5 + metres, share: damage.share }
  wear = any_wear(edit rng)

  // Wear, blur and falling between samples can together put a slight fault under the threshold.
  var heard = damage.share.abs()
  for one in wear { heard *= (1.0 - one.share.abs()).powi(2) }
  if heard < 0.08 { return }

  found = examine(wear + [defect], edit rng, lead: 2.5)
  expect damage.kinds.contains(found.faults[0].kind.name)
  expect found.faults[0].range.has(nearest_centimetre(metres))
}
