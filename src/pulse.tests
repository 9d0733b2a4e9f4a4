fn then_quiet(levels: [Level]) -> List<Level> { levels + List.filled(40, Level(0)) }

test "the pulse is cut out, and noise and later echoes are left" {
  reference = then_quiet([1, -2, 10, 60, 100, 60, 10, 2, 0, -1, 0, 8, 14, 8])
  expect find(reference) == Pulse { start: 2, shape: [10, 60, 100, 60, 10], width: 3 }
}

test "the pulse may point down" {
  expect find(then_quiet([0, -40, -100, -40]))
    == Pulse { start: 1, shape: [-40, -100, -40], width: 1 }
}

test "a pulse that crosses zero is kept whole" {
  expect find(then_quiet([0, 0, 50, 100, 0, -100, -50])).shape == [50, 100, 0, -100, -50]
}

test "a taller echo isn't taken for the pulse" {
  expect find(then_quiet([0, 100, 100, 0, 0, 0, 0, 0, 103, 103])).start == 1
}

expect find([0, 0, 0]) fails Missing.flat
expect find(then_quiet([80, 100, 20])) fails Missing.cut_off
expect find([0, 100, 100, 0, 0]) fails Missing.no_room
expect find([0, 100, 100, 0, 0, 0]).shape == [100, 100]

test "a shape has a greatest size" {
  size = each(max_size, max_size + 1)
  reference = List.filled_by(140_000, i => Level(if 1 <= i <= size { 100 } else { 0 }))
  if size == max_size {
    expect find(reference).shape.size == max_size
  } else {
    expect find(reference) fails Missing.too_long
  }
}

test "any reference gives a part of itself, or is refused" (levels: List<Level>) {
  reference = then_quiet(levels)
  pulse = find(reference) catch _ { return }
  expect pulse.shape == reference[pulse.start..pulse.start + pulse.shape.size]
}
