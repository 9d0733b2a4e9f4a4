const twisted_pair = Cable { rate: 1000, velocity: 0.66, loss: 0 }

// At 0.66 of the speed of light, the pulse covers 19.786 m in 100 ns.
expect twisted_pair.distance(100) == 9.89
expect twisted_pair.range(100, 100) == Range { near: 9.59, far: 10.19 }
expect Cable { ..twisted_pair, rate: 62.5 }.distance(10) == 15.83
expect twisted_pair.range(-3, 3) == Range { near: 0, far: 0.31 }

test "a range holds the distance of each of its delays" (cable: Cable, delay: u32, margin: u8) {
  expect cable.range(Int(delay) - margin, Int(delay) + margin).has(cable.distance(delay))
}

test "losing 3 dB each way halves the pulse" {
  expect twisted_pair.round_trip_share(10) == 1.0
  expect Cable { ..twisted_pair, loss: 0.301 }.round_trip_share(10).to_fixed(3) == "0.500"
}

expect twisted_pair.fades_at(0.5) is none
expect Cable { ..twisted_pair, loss: 0.3 }.fades_at(0.5) == 10.03

test "a lead is taken off each distance, and still counts for the loss" {
  wire = Cable { ..twisted_pair, loss: 0.3, lead: 1.5 }
  expect wire.distance(100) == 8.39
  expect wire.range(-3, 100) == Range { near: -1.5, far: 8.69 }
  expect wire.fades_at(0.5) == 8.53
  expect wire.round_trip_share(8.53).to_fixed(3) == "0.500"
}
