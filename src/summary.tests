import random
import ./digits { Decoder }

test "the last block ends where the piece does" {
  samples = List.filled_by(100, i => Sample(if i < 36 { 11 } else { 13 }))
  var counted = Tally(12, 13)
  expect of_samples(samples, 10, edit counted)
    == Summary { lowest: 11, highest: 13, loudest: 64 * 9 }
  expect (counted.sample_at(35), counted.sample_at(36), counted.sample_at(100)) == (none, 13, none)
}

test "16-bit lanes give the same summary and tally, and take all that's quiet" (seed: Int) {
  var rng = random.new(seed)
  centre = Sample(rng.below(98_304) - 32_768)
  spread = rng.choice([1, 30, 3000, 5800, 70_000]) else panic("there's a choice")
  samples = List.filled_by(1 + rng.below(300), _ => {
    offset = if rng.chance(0.5) { rng.below(2 * spread + 1) - spread } else { spread }
    Sample((centre + offset).clamp(-32_768, 65_535))
  })

  empty = Tally(Sample(max(centre - rng.below(20), -32_768)), centre)
  var expected_tally = copy empty, counted = copy empty, places = List.filled(332, u16(0))
  expected = of_samples(samples, centre, edit expected_tally)

  var decoder = Decoder(3000)
  expect decoder.decode(samples.map(sample => "{sample}\n").join(""))
  if of_numbers(decoder.numbers(), centre, edit counted, edit places) is some(found) {
    expect found == expected and counted == expected_tally
  } else {
    expect counted == empty and (spread > 3000 or samples.size < block_size)
  }
}
