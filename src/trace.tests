test "comments, blank lines, CR LF and a byte-order mark are skipped" {
  expect parse("\u{feff}# Måling 1\r\n 5 \r\n\r\n-7\n+2").samples == [5, -7, 2]
}

expect parse("-32768\n65535\n").samples == [-32_768, 65_535]
expect parse("0\n65536\n") fails ReadError.bad_sample(2)
expect parse("-32769\n") fails ReadError.bad_sample(1)
expect parse("# volts\n\n0,25\n") fails ReadError.bad_sample(3)
expect parse("1 2\n") fails ReadError.bad_sample(1)
expect parse("99999999999999999999\n") fails ReadError.bad_sample(1)
expect parse("# nothing\n") fails ReadError.empty

test "samples read back as they were written" (first: Sample, rest: List<Sample>) {
  samples = [first] + rest
  expect parse(samples.map(sample => "{sample}").join("\n")).samples == samples
}

test "the baseline is the middle sample" (first: Sample, rest: List<Sample>) {
  samples = [first] + rest
  expect Trace(samples).baseline == samples.sorted()[samples.size / 2]
}

test "a drifting baseline makes no difference" {
  reference = Trace([10, 90, 10, 10, 10])
  expect reference.levels() == [0, 80, 0, 0, 0]
  expect Trace([15, 95, 15, -5, 15]).minus(reference) == [0, 0, 0, -20, 0]
}

test "the widest difference fits" {
  high = Trace([-32_768, -32_768, 65_535])
  low = Trace([65_535, 65_535, -32_768])
  expect high.minus(low) == [0, 0, 196_606]
}
