import random

fn decoded(text: [u8]) -> List<Int>? {
  var decoder = Decoder(text.size)
  if not decoder.decode(text) { return none }
  numbers = decoder.numbers()
  List.filled_by(decoder.count, i => Int(numbers.at(i)))
}

// What `decode` should do, in the obvious way.
fn plainly_decoded(text: [u8]) -> List<Int>? {
  ending = if text.ends_with("\r\n") { "\r\n" } else { "\n" }
  var found = List<Int>()
  for line in (try text.strip_suffix(ending)).split_bytes(ending) {
    digits = line.strip_prefix("-") else line
    if not (1 <= digits.size <= 5 and digits.all(byte => byte.is_digit())) { return none }
    found.push(try line.to_int())
  }

  found
}

fn any_lines(edit rng: random.Rng) -> List<u8> {
  ending = if rng.chance(0.5) { "\r\n" } else { "\n" }
  widest = 3 + rng.below(3)
  var text = ""
  for _ in 0..=rng.below(150) {
    width = 1 + rng.below(widest)
    if rng.chance(0.4) { text.add("-") }
    text.add("{rng.below(Int(10).pow(width)).zero_pad(width)}{ending}")
  }

  text.into_bytes()
}

expect decoded("5\n-7\n99999\n-99999\n-0\n00012\n") == [5, -7, 99_999, -99_999, 0, 12]
expect decoded("5\r\n-32768\r\n") == [5, -32_768]

test "an unusual line is refused, wherever it falls in a block" {
  line =
    each("", "-", "--1", "1-", "1-2", "1-23456", "123456", "+1", " 1", "1\r2", "\r1", "1:", "#")
  ending = each("\n", "\r\n")
  for before in [0, 1, 29, 30, 31, 32, 63, 64] {
    expect decoded("{"7{ending}".repeat(before)}{line}{ending}7{ending}") is none
  }
}

expect decoded(each("", "1", "1\n2", "1\r\n2\n", "1\n2\r\n", "1\r\r\n", "\n".repeat(200))) is none

test "short lines are seldom tried among long ones" {
  var decoder = Decoder(20), tries = 0
  for _ in 0..200 {
    tries += Int(decoder.turns_to_wait == 0)
    expect decoder.decode("1\n-1234\n") and decoder.numbers().at(1) == -1234
  }

  expect tries == 9
  expect decoder.decode_packed(each("1234\n-123\n", "1234\r\n-123\r\n"), is_short: true)
  expect (decoder.numbers().at(0), decoder.numbers().at(1)) == (1234, -123)
}

test "blank lines don't overfill the decoder" { expect decoded("\n".repeat(each(1..400))) is none }

test "the shortest lines fit" {
  count = each(1..200)
  expect decoded("7\n".repeat(count)) == List.filled(count, 7)
}

test "text that's too long for the decoder is refused" {
  var decoder = Decoder(4)
  expect decoder.decode("1\n2\n")
  expect not decoder.decode("1\n23\n")
}

test "usual lines are all read, whatever the decoder read before" (seed: Int) {
  var rng = random.new(seed), decoder = Decoder(2000)
  _ = decoder.decode(any_lines(edit rng))
  text = any_lines(edit rng)
  expect decoder.decode(text)
  numbers = decoder.numbers()
  expect List.filled_by(decoder.count, i => Int(numbers.at(i))) == plainly_decoded(text)
}

test "damaged lines match the plain version" (seed: Int, byte: u8) {
  var rng = random.new(seed)
  var text = any_lines(edit rng)
  for _ in 0..=rng.below(2) {
    text[rng.below(text.size)] = rng.choice([byte, '\n', '\r', '-', '1']) else panic("there's one")
  }

  expect decoded(text) == plainly_decoded(text)
}

fn even_lines(edit rng: random.Rng, count: Size, width: Size, ending: Str) -> List<u8> {
  lines = List.filled_by(count, _ => "{rng.below(Int(10).pow(width)).zero_pad(width)}{ending}")
  lines.join("").into_bytes()
}

test "lines of one width are read by their columns" {
  var rng = random.new(1)
  (count, width) = (each(63, 64, 65, 200), each(1..=6))
  text = even_lines(edit rng, count, width, each("\n", "\r\n"))
  expect decoded(text) == plainly_decoded(text)

  var decoder = Decoder(text.size)
  is_read =
    columns.read(text, edit decoder.ones, edit decoder.tens, edit decoder.thousands) == count
  expect is_read == (count >= 64 and 3 <= width <= 5)
}

test "damaged lines of one width match the plain version" (seed: Int, byte: u8) {
  var rng = random.new(seed)
  var text = even_lines(edit rng, 64 + rng.below(100), each(3..=5), each("\n", "\r\n"))
  text[rng.below(text.size)] =
    rng.choice([byte, '\n', '\r', '-', '1', '/', ':']) else panic("there's one")
  expect decoded(text) == plainly_decoded(text)
}
