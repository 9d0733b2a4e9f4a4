// Why no run of levels is louder than the blocks that `max_norm` allows for.
part of trace

spec fn Trace.offsets(self) -> [Int] { measured_from(@centre, @scanned) }

// The pieces in `from..to`. None has a louder block, and none but the outer two is shorter.
spec data Span { from: Int, to: Int, loudest: Int, shortest: Int }

spec fn Trace.has_span(self, span: Span) -> Bool {
  0 <= span.from < span.to <= @pieces.size
    and span.loudest >= 0
    and span.shortest > 0
    and (every i in span.from..span.to { @pieces[i].summary.loudest <= span.loudest })
    and every i in span.from + 1..span.to - 1 {
      span.shortest <= end_of(@pieces, i, @size) - @pieces[i].first
    }
}

// The energy in `from..to` is no more than that of `count` of the loudest blocks.
spec fn fits_in(offsets: [Int], from: Int, to: Int, count: Int, loudest: Int) -> Bool {
  exact.energy(offsets, from, to) <= count * loudest
}

proof fn fits_add_up(
  offsets: [Int],
  from: Int,
  middle: Int,
  to: Int,
  first: Int,
  second: Int,
  count: Int,
  loudest: Int,
) {
  require from <= middle <= to, first + second <= count, loudest >= 0
  require fits_in(offsets, from, middle, first, loudest),
    fits_in(offsets, middle, to, second, loudest)
  claim fits_in(offsets, from, to, count, loudest)
}

// Within a piece, a run fits in the blocks that it touches.
proof fn fits_in_touched(offsets: [Int], from: Int, to: Int, loudest: Int) {
  require 0 <= from < to <= offsets.size, loudest >= 0
  require every block in 0..offsets.size.ceil_div(block_size) {
    summary.block_energy(offsets, block) <= loudest
  }

  claim fits_in(offsets, from, to, to.ceil_div(block_size) - from / block_size, loudest)
  decreases to - from

  block = from / block_size
  end = min((block + 1) * block_size, offsets.size)
  prove summary.block_energy(offsets, block) <= loudest
  if end < to {
    fits_in_touched(offsets, end, to, loudest)
    count = to.ceil_div(block_size) - block
    fits_add_up(offsets, from, end, to, 1, count - 1, count, loudest)
  }
}

// The same for a piece of a trace, whose last block also holds all of a short run to its end.
proof fn fits_in_piece(trace: Trace, index: Int, from: Int, to: Int, loudest: Int) {
  require 0 <= index < trace.pieces.size,
    trace.pieces[index].summary.loudest <= loudest,
    loudest >= 0

  spec first = trace.pieces[index].first
  spec end = end_of(trace.pieces, index, trace.size)

  require first <= from < to <= end

  claim fits_in(
    trace.offsets(),
    from,
    to,
    (to - first).ceil_div(block_size) - (from - first) / block_size,
    loudest,
  )
  claim if to == end and to - from <= block_size { fits_in(trace.offsets(), from, to, 1, loudest) }

  own = measured_from(trace.centre, trace.scanned[first..end])
  fits_in_touched(own, from - first, to - first, loudest)
  exact.energy_of_part(trace.offsets(), own, first, from - first, to - first)
  if to == end and to - from <= block_size {
    prove summary.block_energy(own, own.size.ceil_div(block_size) - 1) <= loudest
    exact.energy_grows(own, max(own.size - block_size, 0), from - first, own.size, own.size)
  }
}

// A run that starts with a piece takes one more block for each piece that it leaves.
proof fn fits_from_start(trace: Trace, span: Span, index: Int, run: Int) {
  require trace.has_span(span), span.from < index < span.to, run > 0

  spec first = trace.pieces[index].first

  require first + run <= end_of(trace.pieces, span.to - 1, trace.size)

  claim fits_in(
    trace.offsets(),
    first,
    first + run,
    run.ceil_div(block_size) + run / span.shortest,
    span.loudest,
  )

  decreases span.to - index

  end = min(end_of(trace.pieces, index, trace.size), first + run)
  fits_in_piece(trace, index, first, end, span.loudest)
  (own, left) = (end - first, first + run - end)
  if left > 0 { fits_from_start(trace, span, index + 1, left) }

  fits_add_up(
    trace.offsets(),
    first,
    end,
    first + run,
    own.ceil_div(block_size),
    if left > 0 { left.ceil_div(block_size) + left / span.shortest } else { 0 },
    run.ceil_div(block_size) + run / span.shortest,
    span.loudest,
  )
}

proof fn run_fits_in_blocks(trace: Trace, span: Span, at: Int, run: Int) {
  require trace.has_span(span), run > 0
  require trace.pieces[span.from].first <= at,
    at + run <= end_of(trace.pieces, span.to - 1, trace.size)

  spec blocks = (run - 1).ceil_div(block_size) + 1 + Int(run > block_size) + run / span.shortest
  claim fits_in(trace.offsets(), at, at + run, blocks, span.loudest)

  decreases span.to - span.from

  first = trace.pieces[span.from].first
  end = min(end_of(trace.pieces, span.from, trace.size), at + run)
  if end <= at {
    run_fits_in_blocks(trace, Span { ..span, from: span.from + 1 }, at, run)
    return
  }

  fits_in_piece(trace, span.from, at, end, span.loudest)
  touched = (end - first).ceil_div(block_size) - (at - first) / block_size
  left = at + run - end
  if left == 0 { return }

  fits_from_start(trace, span, span.from + 1, left)
  fits_add_up(
    trace.offsets(),
    at,
    end,
    at + run,
    if end - at <= block_size { 1 } else { touched },
    left.ceil_div(block_size) + left / span.shortest,
    blocks,
    span.loudest,
  )
}

// Measuring from the baseline takes the same amount off each offset.
proof fn centre_moves(trace: Trace, at: Int, run: Int, of_offsets: Int, of_ones: Int) {
  require 0 <= at, at + run <= trace.size, 0 <= run <= of_ones * of_ones, of_ones >= 0
  require has_norm_within(trace.offsets(), at, at + run, of_offsets)

  spec gap = (trace.centre - trace.baseline).abs()
  claim has_norm_within(trace.heights(), at, at + run, of_offsets + gap * of_ones)

  shifts = trace.scanned.map(_ => Int(trace.baseline - trace.centre))
  exact.heights_limit_norm(shifts, at, run, gap, of_ones)
  exact.triangle(trace.heights(), trace.offsets(), shifts, at, at + run, of_offsets, gap * of_ones)
}
