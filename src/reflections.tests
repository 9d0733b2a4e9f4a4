const main_echo = Echo { at: 100, strength: 600 }

expect gather([main_echo], 4)
  == [Reflection { echo: main_echo, strength: 600, earliest: 97, latest: 103 }]

test "scraps widen a reflection, and those of its polarity add to it" {
  scraps = [Echo { at: 105, strength: 300 }, Echo { at: 96, strength: -200 }]
  expect gather([main_echo] + scraps, 4)
    == [Reflection { echo: main_echo, strength: 900, earliest: 96, latest: 105, opposed: 200 }]
}

test "a strong echo of the other polarity stays apart, however close it is" {
  other = Echo { at: 99, strength: -201 }
  expect gather([main_echo, other], 4).map(one => one.echo) == [other, main_echo]
}

test "a faint echo that's further off stays apart" {
  other = Echo { at: 106, strength: each(60, -60) }
  expect gather([main_echo, other], 4).map(one => one.echo) == [main_echo, other]
}

test "no echo is lost" (planted: List<(u8, i16)>, pulse_width: u8) {
  echoes = planted.map(((at, strength)) => Echo { at, strength })
  found = gather(echoes, pulse_width)
  for echo in echoes {
    expect found.any(one => one.earliest <= echo.at <= one.latest)
  }
}
