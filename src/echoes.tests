import io
import random
import ./captures { Held }
import ./plain
import ./pulse { Shape }
import ./trace { Level }

// Tiles are as small as they can be, so that echoes fall across their edges. A tight bound leaves
// no room for a slip, and a loose one has quiet tiles read too.
fn search(
  signal: [Level],
  shape: Shape,
  threshold: Threshold,
  faintest: Threshold? = none,
) -> List<Echo> {
  require shape.size <= signal.size
  tested claim if signal.all(level => level == 0) { succeeds and result.is_empty() }
  tested claim same as plain.echoes

  find(
    Held { all: signal, looseness: if signal.size % 2 == 0 { 1 } else { 4 } },
    Template(shape),
    threshold,
    faintest,
    min_tile_size: 1,
  ) catch io.Error(_) {
    panic("the signal is in memory")
  }
}

const bump: Shape = [100, 600, 1000, 600, 100]

fn signal_with(size: Size, shape: Shape, planted: [Echo]) -> List<Level> {
  var signal = List.filled(size, Level(0))
  for echo in planted {
    for k, weight in shape { signal[echo.at + k] += i32(echo.strength * weight / 1000) }
  }

  signal
}

test "echoes come out strongest first, from the first position to the last" {
  planted = [
    Echo { at: 195, strength: -900 },
    Echo { at: 70, strength: 300 },
    Echo { at: 0, strength: 60 },
  ]
  expect search(signal_with(200, bump, planted), bump, 50) == planted
}

test "of two equal echoes the earlier is first" {
  planted = [Echo { at: 10, strength: -400 }, Echo { at: each(15, 150), strength: 400 }]
  expect search(signal_with(200, bump, planted), bump, 50) == planted
}

test "an echo has to reach the threshold" {
  signal = signal_with(50, bump, [Echo { at: 20, strength: each(50, -50) }])
  expect search(signal, bump, 50).size == 1
  expect search(signal, bump, 51) == []
}

test "subtracting a strong echo uncovers a weak one" {
  signal = signal_with(50, bump, [Echo { at: 20, strength: 900 }, Echo { at: 23, strength: 100 }])
  expect search(signal, bump, 50).map(echo => echo.at) == [20, 23]
}

test "an open end that becomes a short is possible, but more than that isn't" {
  expect search(signal_with(50, bump, [Echo { at: 9, strength: -2000 }]), bump, 50).size == 1
  expect search(
    signal_with(50, bump, [Echo { at: 9, strength: 2300 }]),
    bump,
    50,
  ) fails TooMuchEnergy {}
}

test "the search can go on under the threshold" {
  signal = signal_with(50, bump, [Echo { at: 20, strength: each(20, -20) }])
  expect search(signal, bump, 50, faintest: 20).size == 1
  expect search(signal, bump, 50, faintest: 21) == []
  expect search(signal, bump, 20, faintest: 21).size == 1
}

test "echoes under the threshold go uncounted when the energy is used up" {
  planted = List.filled_by(40, i => Echo { at: 10 * i, strength: 400 })
  signal = signal_with(400, bump, planted)
  expect search(signal, bump, 401, faintest: 20) == planted[..31]
  expect search(signal, bump, 400, faintest: 20) fails TooMuchEnergy {}
}

test "the tallest signal against the faintest shape is refused, and doesn't overflow" {
  expect search(List.filled(100, Level(196_606)), [1], 10) fails TooMuchEnergy {}
}

// Small heights make ties common, and large ones need wide lanes.
test "overlapping echoes in noise match the plain version" (seed: Int) {
  var rng = random.new(seed)
  tallest = rng.choice([2, 100, 2000, 40_000]) else panic("there's a choice")
  shape =
    [Level(tallest)] + List.filled_by(rng.below(12), _ => Level(rng.below(tallest) - tallest / 3))
  positions = 1 + rng.below(300)
  planted = List.filled_by(rng.below(if tallest < 40_000 { 9 } else { 5 }), _ => Echo {
    at: rng.below(positions),
    strength: 300 * (rng.below(9) - 4),
  })

  noise = tallest / 25
  signal = signal_with(positions + shape.size - 1, shape, planted)
    .map(level => Level(level + rng.below(2 * noise + 1) - noise))

  threshold = 30 + rng.below(100)
  faintest: Threshold? = each(none, 20)
  found = search(signal, shape, threshold, faintest) catch _ {
    expect plain.echoes(signal, shape, threshold, faintest) fails TooMuchEnergy {}
    return
  }

  expect found == plain.echoes(signal, shape, threshold, faintest)
}

// The second only shows once the first is gone, and by then its tile has been dropped.
test "subtracting an echo can lift one in the next tile over the threshold" {
  planted = [Echo { at: 126, strength: 900 }, Echo { at: 129, strength: -200 }]
  expect search(signal_with(400, bump, planted), bump, 150).map(echo => echo.at) == [126, 129]
}

test "smooth pulses among many tiles match the plain version" (seed: Int) {
  var rng = random.new(seed)
  size = 10 + rng.below(70)
  height = rng.choice([40, 1500, -30_000]) else panic("there's a choice")
  shape = List.filled_by(size, k => Level(height * (k + 1) * (size - k) * 4 / (size + 1).pow(2)))
  positions = 320 + rng.below(400)
  planted = List.filled_by(rng.below(4), _ => Echo {
    at: rng.below(positions),
    strength: rng.below(1200) - 600,
  })

  noise = height.abs() / 30
  signal = signal_with(positions + size - 1, shape, planted)
    .map(level => Level(level + rng.below(2 * noise + 1) - noise))

  expect search(signal, shape, 50, 20) == plain.echoes(signal, shape, 50, 20)
}

test "the strongest echo is found among many tiles, whatever its energy" {
  loud = Echo { at: each(0, 4094, 39_995), strength: each(3000, -3000) }
  all = signal_with(40_000, bump, [Echo { at: 20_000, strength: 2900 }, loud])
  expect strongest(Held { all }, Template(bump), each(50, 3000)) == loud
  expect strongest(Held { all }, Template(bump), 3001) is none
}
