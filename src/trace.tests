import io
import random
import system { FakeDisk }
import ./captures
import ./lines { ReadError }
import ./plain
import ./signal { Signal }
import ./source

fn Trace.samples(self) -> List<Sample> { @levels(0, @size).map(level => Sample(level + @baseline)) }

fn read(text: [u8], piece_bytes: Size = 16_384) -> List<Sample> {
  parse(Source.of(copy text), piece_bytes).samples()
}

test "comments, blank lines, CR LF and a byte-order mark are skipped" {
  expect read("\u{feff}# Måling 1\r\n 5 \r\n\r\n-7\n+2") == [5, -7, 2]
}

expect read("-32768\n65535\n") == [-32_768, 65_535]
expect read("0\n65536\n") fails ReadError.bad_sample(2)
expect read("-32769\n") fails ReadError.bad_sample(1)
expect read("# volts\n\n0,25\n") fails ReadError.bad_sample(3)
expect read("1 2\n") fails ReadError.bad_sample(1)
expect read("99999999999999999999\n") fails ReadError.bad_sample(1)
expect read("# nothing\n") fails ReadError.empty

test "samples read back as they were written" (first: Sample, rest: List<Sample>) {
  samples = [first] + rest
  expect read(samples.map(sample => "{sample}").join("\n")) == samples
}

test "the baseline is the middle sample" (first: Sample, rest: List<Sample>) {
  samples = [first] + rest
  expect captures.of(samples).baseline == samples.sorted()[samples.size / 2]
}

test "a drifting baseline makes no difference" {
  reference = captures.of([10, 90, 10, 10, 10])
  expect reference.levels(0, 5) == [0, 80, 0, 0, 0]
  expect captures.of([15, 95, 15, -5, 15]).minus(reference, 0, 5) == [0, 0, 0, -20, 0]
}

test "the widest difference fits" {
  high = captures.of([-32_768, -32_768, 65_535])
  low = captures.of([65_535, 65_535, -32_768])
  expect high.minus(low, 0, 3) == [0, 0, 196_606]
}

fn problem_with(text: [u8], piece_bytes: Size) -> ReadError? {
  _ = read(text, piece_bytes) catch ReadError(problem) { return problem }
  none
}

// Mostly usual lines near one value, with some of every other kind.
fn any_text(edit rng: random.Rng) -> List<u8> {
  centre = rng.choice([0, 2048, -32_700, 65_500, 9999]) else panic("there's a choice")
  spread = rng.choice([1, 10, 70, 6000]) else panic("there's a choice")
  ending = if rng.chance(0.3) { "\r\n" } else { "\n" }
  odd_share = rng.choice([0.0, 0.002, 0.05]) else panic("there's a choice")
  var text = if rng.chance(0.2) { "\u{feff}" } else { "" }
  for _ in 0..rng.below(1200) {
    if rng.chance(odd_share) {
      long = "#".repeat(rng.below(700))
      odd = ["", " 7\t", "+30000", "-000001", long, long, "\u{feff}1", "65536", "-32769", "1-"]
      text.add(odd[rng.below(if rng.chance(0.1) { 10 } else { 6 })])
    } else {
      text.add("{(centre + rng.below(2 * spread + 1) - spread).clamp(-32_768, 65_535)}")
    }

    text.add(ending)
  }

  text.truncate(if rng.chance(0.3) { text.trim_suffix(ending).size } else { text.size })
  text.into_bytes()
}

test "any text, in pieces of any size, is read as the plain version reads it" (seed: Int) {
  var rng = random.new(seed)
  text = any_text(edit rng)
  piece_bytes = 8 + rng.below(if rng.chance(0.3) { 50 } else { 900 })
  expected = plain.samples(text) catch problem {
    expect problem_with(text, piece_bytes) == problem
    return
  }

  trace = parse(Source.of(text), piece_bytes)
  expect trace.baseline == plain.median(expected)
  expect trace.samples() == expected

  start = rng.below(expected.size + 1)
  end = start + rng.below(expected.size - start + 1)
  expect trace.levels(start, end) == expected[start..end].map(sample => sample - trace.baseline)
}

test "the median is found even if the guess at it is far off" {
  // The guess only looks at the first two of each 40 lines.
  samples = List.filled_by(32 * 40, i => Sample(if i % 40 < 2 { 1000 } else { 5000 + i % 7 }))
  expect captures.of(samples, 80).baseline == plain.median(samples)
}

test "a number that's out of range is refused among many that are near it" {
  (usual, bad) = each(("65535", "65536"), ("-32768", "-32769"), ("0", "65536"), ("-1", "-65537"))
  expect read("{usual}\n".repeat(100) + "{bad}\n") fails ReadError.bad_sample(101)
}

test "a large file is read again if it changes"
    with Fs, Disk, FileInfo, FileControl = FakeDisk.new() {
  io.save("trace", "{"# ".repeat(66_000)}\n1\n1\n5\n")
  var trace = parse(source.open("trace"))
  expect not trace.refresh()

  file = io.open_to_write("trace")
  file.write_at(132_001, "2\n9\n#\n2\n")
  expect trace.levels(0, 3) fails io.Error { reason: :changed, .. }
  expect trace.refresh()
  expect trace.samples() == [2, 9, 2]

  file.add("3\n")
  expect not trace.refresh()
}

test "no run of levels has a norm over the bound" (seed: Int) {
  var rng = random.new(seed)
  height = rng.choice([1, 300, 30_000]) else panic("there's a choice")
  share = rng.choice([0.02, 0.45, 1.0]) else panic("there's a choice")
  samples = List.filled_by(1 + rng.below(900), _ => {
    Sample(if rng.chance(share) { height * (2 * rng.below(2) - 1) } else { rng.below(2) })
  })

  trace = captures.of(samples, 8 + rng.below(800))
  all = trace.levels(0, trace.size)
  for _ in 0..10 {
    start = rng.below(trace.size)
    end = start + 1 + rng.below(trace.size - start)
    run = 1 + rng.below(min(end - start, 200))
    expect captures.Held { all }.max_norm(start, end, run) <= trace.max_norm(start, end, run)
  }
}

// Each block has just one loud sample, and a run gathers as many of them as it can.
test "the bound allows for every block that a run can touch" {
  layouts: List<(Size, Size, List<Int>)> = [
    (128, 128, [63, 64]),
    (130, 260, [63, 64, 129, 130]),
    (10, 10, [3]),
  ]
  (piece_size, period, loud) = layouts[each(0..3)]
  samples = List.filled_by(16 * piece_size, i => Sample(if loud.has(i % period) { 9 } else { 0 }))
  trace = captures.of(samples, 2 * piece_size)
  expect trace.centre == 0 and trace.pieces[1].first == piece_size

  all = trace.levels(0, trace.size)
  for run in [1, 2, 64, 65, 66, 68, 128, 129, 131, 132, 200, 400] {
    expect captures.Held { all }.max_norm(0, all.size, run) <= trace.max_norm(0, all.size, run)
  }
}

test "the bound allows for a wrong guess at the median" {
  samples = List.filled_by(32 * 40, i => Sample(if i < 400 or i % 40 < 2 { 1000 } else { 1003 }))
  trace = captures.of(samples, 80)
  expect (trace.centre, trace.baseline) == (1000, 1003)
  expect trace.max_norm(0, 300, 100) == 30
}

// A bound that's always huge would pass most of the tests above.
test "the bound is close for a steady noise" {
  trace = captures.of(List.filled_by(3000, i => Sample(i % 3 * 10)), 1000)
  expect trace.max_norm(0, 3000, 50) <= 93
}

test "heights that a file could hold make a trace, wherever their zero is" {
  lowest = Level(each(-150_000, -98_303, -32_769, -5, 0, 50_000))
  levels: List<Level> = [lowest + 7, lowest, lowest + 98_303]
  expect fits_in_file(levels) and of_levels(levels).levels(0, 3) == [0, -7, 98_296]
  expect not fits_in_file([lowest, lowest + 98_304])
}

test "heights can be kept as they are, whatever their median" {
  levels: List<Level> = each([5, 5, 9], [98_303, 7, 7], [-98_303, -1, -1], [-49_000, 3, 49_303])
  expect of_exact_levels(levels)?.levels(0, 3) == levels
}
