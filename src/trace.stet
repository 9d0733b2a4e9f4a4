// A trace is what the digitiser captured: one sample on each line of a text file. Its samples
// aren't kept, but read again from the text when they're needed, which is seldom since most are
// quiet.
part proofs/trace

import io
import ./digits { Decoder }
import ./exact { has_norm_within, measured_from }
import ./lines { Sample }
import ./scan { Piece, end_of }
import ./slide
import ./source { Source }
import ./summary { block_size }
import ./template { norm }

// A sample's height above its trace's baseline, or the difference between two such heights.
pub type Level = i32 where -max_level <= it <= max_level

pub const max_level = 196_606

pub type Trace {
  text: Source,
  pub readonly size: Size,        // How many samples there are.
  pub readonly baseline: Sample,  // What the digitiser reads while the cable is quiet.
  pieces: List<Piece>,
  centre: Sample,                 // What the pieces' energy is measured from.
  scanned: ProofOnly<List<Int>>,  // The samples that were decoded when the pieces were made.
}
  claim @size == @scanned.size, scan.describe(@pieces, @scanned, @centre)

// The height above the baseline of each sample, as the scan saw it.
pub spec fn Trace.heights(self) -> [Int] {
  claim result.size == @size

  measured_from(@baseline, @scanned)
}

// Each time that part of a trace has been read again, it was what the scan saw. That's so unless
// its file changes, which no proof can rule out, or the decoder is at fault, which is only tested.
pub spec fn reads_agree() -> Bool {
  every Trace.levels(trace, start, end) returned found {
    exact.is_part(found, trace.heights(), start, end)
  }
}

// Skips blank lines, and comments that begin with #.
//
// Pieces of the default size stay in the processor's nearest cache. The size only affects speed.
pub fn parse(take text: Source, piece_bytes: Size = 16_384) -> Trace {
  found = scan.run(text, piece_bytes) catch e {
    // A file that's being rewritten may only be bad for the moment.
    if text.if_changed() is some(settled) { return parse(settled, piece_bytes) }
    fail e
  }

  // A cable is quiet most of the time, so the median ignores the pulse and its echoes.
  Trace {
    text,
    size: found.size,
    baseline: found.median,
    centre: found.centre,
    scanned: found.samples,
    pieces: take found.pieces,
  }
}

// Whether some baseline would make all of these heights samples.
pub fn fits_in_file(levels: [Level]) -> Bool {
  require not levels.is_empty()

  (lowest, highest) = slide.extremes(levels)
  highest - lowest <= max_height
}

// The trace of a file with these heights. Like any other, it's measured from its own median.
//
// A Trace keeps text and not samples, and its baseline and its pieces' summaries only come from
// scanning that text. So the heights are written out, which saves a second kind of Trace, with its
// own scan to prove.
pub fn of_levels(levels: [Level]) -> Trace {
  zero = baseline_for(levels)
  var text = ""
  for level in levels {
    text.add_int(zero + level)
    text.push('\n')
  }

  parse(Source.of(text.into_bytes())) catch _ { panic("the text is valid, and in memory") }
}

// A trace with just these heights, whatever their median is. Returns none if one of them is further
// from the baseline than a sample can be.
pub fn of_exact_levels(levels: [Level]) -> Trace? {
  var found = of_levels(levels)
  found.baseline = try Sample.of(baseline_for(levels))
  found
}

fn baseline_for(levels: [Level]) -> Int {
  require not levels.is_empty(), fits_in_file(levels)

  (lowest, highest) = slide.extremes(levels)
  Int(0).clamp(-32_768 - lowest, 65_535 - highest)
}

// If its file has changed since it was opened, nothing that was read from the trace can be trusted.
// This then reads the file again, keeps it in memory, and returns true.
pub fn Trace.refresh(edit self) -> Bool {
  settled = @text.if_changed() else return false
  self = parse(settled)
  true
}

// The heights above the baseline of the samples in `start..end`.
pub fn Trace.levels(self, start: Size, end: Size) -> List<Level> {
  require start <= end <= @size

  var samples = List<Sample>()
  var buffer = List<u8>()
  var decoder = Decoder(min(@text.size, max_decoded_bytes))
  samples.reserve_exact(end - start)
  (from, to) = @pieces_of(start, end)
  for index in from..to {
    piece = @pieces[index]
    next = @pieces.get(index + 1)
    byte_count = (next?.at else @text.size) - piece.at
    buffer.grow_to(byte_count, 0)
    @text.read(piece.at, edit buffer[..byte_count])

    count = (next?.first else @size) - piece.first
    wanted = (max(start - piece.first, 0), min(end - piece.first, count))
    if not lines.read_again(buffer[..byte_count], count, wanted, edit decoder, edit samples) {
      fail @changed()
    }
  }

  measure_from(@baseline, samples)
}

// A piece is only longer than this if it has very long lines, which the decoder wouldn't take.
const max_decoded_bytes = 24_576

simd fn measure_from(baseline: Sample, samples: [Sample]) -> List<Level> {
  samples.map(sample => Level(sample - baseline))
}

// How far from the baseline the samples reach.
pub fn Trace.height(self) -> Int {
  var height = 0
  for piece in @pieces { height = max(height, @height_of(piece)) }
  height
}

fn Trace.height_of(self, piece: Piece) -> Int {
  max(piece.summary.highest - @baseline, @baseline - piece.summary.lowest)
}

// No sample before the one that this returns is `height` from the baseline, and one soon after is.
pub fn Trace.lower_until(self, height: Int) -> Size {
  @pieces.first_where(piece => @height_of(piece) >= height)?.first else @size
}

// No `run` levels in a row within `start..end` have a greater norm.
pub fn Trace.max_norm(self, start: Size, end: Size, run: Size) -> Int {
  require start < end <= @size, run > 0
  claim exact.has_runs_within(@heights(), start, end, run, result)

  (from, to) = @pieces_of(start, end)
  var loudest = 0, shortest = run + 1
  for i in from..to {
    invariant loudest >= 0, every k in from..i { @pieces[k].summary.loudest <= loudest }

    loudest = max(loudest, @pieces[i].summary.loudest)
  }

  for i in from + 1..max(to - 1, from + 1) {
    invariant shortest > 0,
      every k in from + 1..i { shortest <= end_of(@pieces, k, @size) - @pieces[k].first }

    shortest = min(shortest, @pieces[i + 1].first - @pieces[i].first)
  }

  // A run that leaves a piece takes one more block for that piece's last, unless it all fits in
  // that block. It also takes one more for each piece that it has whole.
  blocks = (run - 1).ceil_div(block_size) + 1 + Int(run > block_size) + run / shortest
  (of_blocks, of_ones) = (block_norm(blocks, loudest), norm(run))
  by_blocks = of_blocks + Int(@centre - @baseline).abs() * of_ones
  prove every at in start..=end - run {
    has_norm_within(@heights(), at, at + run, by_blocks)
      and has_norm_within(@heights(), at, at + run, max_height * of_ones)
  } by {
    run_fits_in_blocks(self, Span { from, to, loudest, shortest }, at, run)
    centre_moves(self, at, run, of_blocks, of_ones)
    exact.heights_limit_norm(@heights(), at, run, max_height, of_ones)
  }

  min(by_blocks, max_height * of_ones)
}

// The norm of this many blocks. It's exact unless their energy is too great for an Int.
fn block_norm(blocks: Int, energy: Int) -> Int {
  claim result >= 0, blocks * energy <= result * result

  if blocks.checked_mul(energy) is some(total) { return norm(total) }
  (of_count, of_one) = (norm(blocks), norm(energy))
  of_count * of_one
}

// The greatest distance between two samples.
const max_height = 98_303

// The failure to report when the samples aren't what they were.
pub fn Trace.changed(self) -> io.Error { @text.changed() }

// The range of pieces that hold the samples in `start..end`.
fn Trace.pieces_of(self, start: Size, end: Size) -> (Size, Size) {
  claim if start < end <= @size {
    (from, to) = result
    to <= @pieces.size
      and from < @pieces.size
      and to > 0
      and @pieces[from].first <= start
      and end <= end_of(@pieces, to - 1, @size)
  }

  (
    @pieces.partition_point(piece => piece.first <= start) - 1,
    @pieces.partition_point(piece => piece.first < end),
  )
}

// Each trace is measured from its own baseline, since that drifts between captures.
pub fn Trace.minus(self, other: Trace, start: Size, end: Size) -> List<Level> {
  require start <= end <= @size, @size == other.size
  claim if succeeds and reads_agree() {
    result.size == end - start
      and every i, gap in result { gap == @heights()[start + i] - other.heights()[start + i] }
  }

  var found = @levels(start, end)
  subtract(edit found, other.levels(start, end))
  found
}

simd fn subtract(edit levels: [Level], others: [Level]) {
  require levels.size == others.size
  claim every i in 0..levels.size { levels[i] == (old levels)[i] - others[i] }

  for i, edit level in levels { level -= others[i] }
}
