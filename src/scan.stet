// Reads all of a trace's text once, on every core. It checks each line, and keeps just a summary of
// each piece and a tally for the median.
import cores
import ./digits { Decoder }
import ./lines { ReadError, Sample }
import ./source { Source }
import ./summary { Summary }
import ./tally { Tally }

// Some whole lines, with at least one sample. Its text and its samples end where the next piece's
// begin.
pub data Piece {
  at: Size,     // Where its text begins.
  first: Size,  // The index of its first sample.
  summary: Summary,
}

// The index of the sample after a piece's last, of `size` in all.
pub spec fn end_of(pieces: [Piece], index: Int, size: Int) -> Int {
  pieces.get(index + 1)?.first else size
}

// The pieces divide the samples among them, and each one's summary is true of its share.
pub spec fn describe(pieces: [Piece], samples: [Int], centre: Int) -> Bool {
  opaque

  (pieces.first()?.first else samples.size) == 0
    and (every sample in samples { -32_768 <= sample <= 65_535 })
    and every index, piece in pieces {
      end = end_of(pieces, index, samples.size)
      piece.first < end <= samples.size
        and piece.summary.describes(samples[piece.first..end], centre)
    }
}

pub data Outline {
  pieces: List<Piece>,
  size: Size,  // How many samples there are.
  median: Sample,  // The middle sample, or the higher of two.
  centre: Sample,  // The guess at the median, from which the summaries measure energy.
  samples: ProofOnly<List<Int>>,  // All that were decoded, in order.
}

// The outline of the lines so far. The tally's window very likely holds the median.
type Scan {
  pieces: List<Piece> = [],
  size: Size = 0,
  lines: Size = 0,
  centre: Sample,
  counted: Tally,
  samples: ProofOnly<List<Int>> = proof_only([]),
}
  claim @size == @samples.size, describe(@pieces, @samples, @centre)

// How many pieces are read with one call.
const pieces_per_read = 8

// Starting the other cores takes about as long as scanning this many pieces.
const min_pieces_for_cores = 48

// The guess at the median comes from this many places, spread evenly through the text.
const probe_count = 32

// The tally's window reaches this far from the guess at most.
const max_reach = 512

// Fails with the first bad line. The pieces have about `piece_bytes` of text each.
pub fn run(text: Source, piece_bytes: Size) -> Outline {
  require piece_bytes >= 8
  claim if succeeds {
    result.size == result.samples.size and describe(result.pieces, result.samples, result.centre)
  }

  guess = probe(text, piece_bytes / 8)
  var found = scan_all(text, piece_bytes, guess)
  if found.size == 0 { fail ReadError.empty }
  if found.median() is none {
    // The window missed the median, so this time it takes in every sample.
    lowest = found.pieces.map(piece => piece.summary.lowest).min() else panic("there's a piece")
    highest = found.pieces.map(piece => piece.summary.highest).max() else panic("there's a piece")
    found = scan_all(text, piece_bytes, Scan { ..guess, counted: Tally(lowest, highest) })
  }

  median = found.median() else fail text.changed()
  Scan { pieces, size, centre, samples, .. } = take found
  Outline { pieces, size, median, centre, samples }
}

fn Scan.median(self) -> Sample? { @counted.sample_at(@size / 2) }

fn scan_all(text: Source, piece_bytes: Size, empty: Scan) -> Scan {
  if text.size <= min_pieces_for_cores * piece_bytes {
    return scan_range(text, 0, text.size, piece_bytes, empty)
  }

  var start = copy empty
  start.pieces.reserve(text.size / piece_bytes + 1)
  cores.fold(
    divide(text.size, pieces_per_read * piece_bytes),
    :in_order,
    start,
    ((from, to)) => {
      Outcome.scanned(scan_range(text, from, to, piece_bytes, empty)) catch ReadError(bad) {
        Outcome.stopped(bad)
      }
    },
    (edit whole, take outcome) => match outcome {
      :scanned(part) => whole.append(part)
      :stopped(bad) => fail bad.after_lines(whole.lines)
    },
  )
}

// A job doesn't know how many lines come before its own, so it can't fail by itself.
type Outcome = scanned(Scan) | stopped(ReadError)

// Divides the text into jobs. They get shorter toward the end, so that the cores finish together.
fn divide(size: Size, read_bytes: Size) -> List<(Size, Size)> {
  shares = 2 * cores.count()
  var jobs = List<(Size, Size)>(), from: Size = 0
  while from < size {
    to = min(from + max((size - from) / shares, 1).round_up(read_bytes), size)
    jobs.push((from, to))
    from = to
  }

  jobs
}

// Returns a scan of no text, whose centre and window come from a few samples. They only affect
// speed.
fn probe(text: Source, probe_bytes: Size) -> Scan {
  var found = List<Sample>()
  var buffer = List<u8>()
  var decoder = Decoder(min(2 * probe_bytes, text.size))
  for from in 0..text.size by max(text.size / probe_count, probe_bytes) {
    read = text.read_lines(from, min(from + probe_bytes, text.size), edit buffer)

    // The scan will report a bad line, or one that's before it.
    _ = lines.read(buffer[read.start..read.end], edit decoder, edit found) catch _ { break }
  }

  if found.is_empty() { found.push(0) }
  var all =
    Tally(found.min() else panic("there's a sample"), found.max() else panic("there's a sample"))
  all.add(found)

  // The true median's rank among these is seldom off by over 1/200 of them, if noise is
  // independent.
  middle = found.size / 2
  centre = all.sample_at(middle) else panic("the window has them all")
  from = all.sample_at(middle - found.size / 32) else panic("the window has them all")
  to = all.sample_at(middle + found.size / 32) else panic("the window has them all")
  counted = Tally(max(from, centre - max_reach), min(to, centre + max_reach))
  Scan { centre, counted }
}

// Adds the lines that begin in `from..to` to an empty scan.
fn scan_range(text: Source, from: Size, to: Size, piece_bytes: Size, empty: Scan) -> Scan {
  var scan = copy empty, buffer = List<u8>()
  var scratch = Scratch(min(piece_bytes + piece_bytes / 2, to - from) + 16)
  for at in from..to by pieces_per_read * piece_bytes {
    read = text.read_lines(at, min(at + pieces_per_read * piece_bytes, to), edit buffer)
    whole = buffer[read.start..read.end]

    // Each piece gets an even share of the text, up to the end of a line.
    count = max((whole.size + piece_bytes / 2) / piece_bytes, 1)
    var start: Size = 0
    for index in 1..=count {
      share = whole.size * index / count
      if share <= start { continue }
      end = min(share + whole[share - 1..].find_or_end('\n'), whole.size)
      scan.add(whole[start..end], read.at + start, edit scratch)
      start = end
    }
  }

  scan
}

data Scratch { decoder: Decoder, places: List<u16>, samples: List<Sample> }

// A usual line has at least two bytes.
fn Scratch.new(max_bytes: Size) -> Scratch {
  Scratch {
    decoder: Decoder(max_bytes),
    places: List.filled(max_bytes.ceil_div(2) + 32, u16(0)),
    samples: [],
  }
}

fn Scan.add(edit self, text: [u8], at: Size, edit scratch: Scratch) {
  if scratch.decoder.decode(text)
      and summary.of_numbers(scratch.decoder.numbers(), @centre, edit @counted, edit scratch.places)
        is some(found) {
    @add_piece(at, found, scratch.decoder.count, proof_only(scratch.decoder.numbers().values()))
    @lines += scratch.decoder.count
    return
  }

  scratch.samples.clear()
  count = lines.read(text, edit scratch.decoder, edit scratch.samples) catch bad {
    fail bad.after_lines(@lines)
  }

  @lines += count
  if scratch.samples.is_empty() { return }
  found = summary.of_samples(scratch.samples, @centre, edit @counted)
  @add_piece(at, found, scratch.samples.size, proof_only(scratch.samples))
}

fn Scan.add_piece(edit self, at: Size, found: Summary, count: Size, samples: ProofOnly<List<Int>>) {
  proved require count == samples.size, count > 0, found.describes(samples, @centre)
  claim @samples == old @samples + samples

  piece = Piece { at, first: @size, summary: found }

  @pieces.push(piece)
  @size += count
  @samples = proof_only(@samples + samples)
}

fn Scan.append(edit self, next: Scan) {
  require @centre == next.centre
  claim @samples == old @samples + next.samples

  for piece in next.pieces { @pieces.push(Piece { ..piece, first: @size + piece.first }) }

  @size += next.size
  @samples = proof_only(@samples + next.samples)
  @lines += next.lines
  @counted.merge(next.counted)
}
