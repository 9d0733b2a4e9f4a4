// What the search's tiles and ceilings say about the model's scores, and why that's enough.
part of echoes

spec fn Tiling.is_for(self, heights: [Int], pulse: Template) -> Bool {
  @tile_size > 0 and @positions > 0 and @positions == heights.size - pulse.size + 1
}

spec fn Tiling.start(self, index: Int) -> Int { index * @tile_size }

spec fn Tiling.has(self, index: Int) -> Bool { index >= 0 and @start(index) < @positions }

// How many positions a tile has.
spec fn Tiling.size_of(self, index: Int) -> Int { min(@tile_size, @positions - @start(index)) }

spec fn Tiling.is_stretch(self, index: Int, stretch: Stretch, residue: Residue) -> Bool {
  @are_levels(index, stretch.levels, residue)
}

spec fn Tiling.are_levels(self, index: Int, levels: [Int], residue: Residue) -> Bool {
  levels.size - residue.shape.size + 1 == @size_of(index) and every offset in 0..@size_of(index) {
    full_strength * exact.score(levels, residue.shape, offset)
      == residue.score(@start(index) + offset)
  }
}

spec fn Tiling.is_tile(self, index: Int, kept: Tile, residue: Residue) -> Bool {
  kept.size() == @size_of(index) and every offset in 0..@size_of(index) {
    kept.score(offset) == residue.score(@start(index) + offset)
  }
}

spec fn Tiling.is_ceiling(self, index: Int, ceiling: Int, residue: Residue) -> Bool {
  every offset in 0..@size_of(index) { residue.score(@start(index) + offset).abs() <= ceiling }
}

spec fn Tiling.are_ceilings(self, ceilings: [Int], residue: Residue) -> Bool {
  every index, ceiling in ceilings { @is_ceiling(index, ceiling, residue) }
}

spec fn Tiling.is_right(self, index: Int, ceiling: Int, kept: Tile?, residue: Residue) -> Bool {
  opaque

  @is_ceiling(index, ceiling, residue)
    and if kept is some(one) {
      @is_tile(index, one, residue) and ceiling == one.highest_ceiling()
    } else {
      true
    }
}

// In this tile, the score at `offset` is the first to reach the ceiling.
spec fn Tiling.is_first_at(self, index: Int, offset: Int, ceiling: Int, residue: Residue) -> Bool {
  0 <= offset < @size_of(index)
    and residue.score(@start(index) + offset).abs() == ceiling
    and every earlier in 0..offset { residue.score(@start(index) + earlier).abs() < ceiling }
}

spec fn Scored.is_for(self, pulse: Template) -> Bool {
  if @tile is some(kept) { kept.is_for(pulse) } else { true }
}

spec fn Scored.is_right(self, tiling: Tiling, residue: Residue) -> Bool {
  tiling.is_right(@index, @ceiling, @tile, residue)
}

spec fn Search.has_tiles_for(self, pulse: Template) -> Bool {
  every _, kept in @tiles { kept.is_for(pulse) }
}

spec fn Search.has_all_ceilings(self) -> Bool {
  @tiling.tile_size > 0
    and @tiling.positions == @residue.positions()
    and @ceilings.size == @tiling.positions.ceil_div(@tiling.tile_size)
}

// This much holds whatever was read.
spec fn Search.is_for(self, heights: [Int], pulse: Template) -> Bool {
  @tiling.is_for(heights, pulse)
    and @has_all_ceilings()
    and @has_tiles_for(pulse)
    and @residue == Residue { signal: heights, shape: pulse.shape(), found: @found }
}

// At most their tiles and the values of their ceilings differ.
spec fn Search.is_like(self, other: Search) -> Bool {
  @tiling == other.tiling
    and @found == other.found
    and @residue == other.residue
    and @ceilings.size == other.ceilings.size
}

spec fn Search.is_right_at(self, index: Int, residue: Residue) -> Bool {
  @tiling.is_right(index, exact.item(@ceilings, index), @tiles.get(index), residue)
}

// No ceiling is under one of the model's scores, and each kept tile has just those scores.
spec fn Search.is_right(self) -> Bool {
  every index in 0..@ceilings.size { @is_right_at(index, @residue) }
}

spec fn is_next(residue: Residue, next: Echo?, least_score: Int) -> Bool {
  if next is some(echo) {
    residue.is_strongest(echo.at, residue.positions())
      and echo.strength == residue.strength(echo.at)
      and residue.score(echo.at).abs() >= least_score
  } else {
    every at in 0..residue.positions() { residue.score(at).abs() < least_score }
  }
}

proof fn stretch_scores(
  tiling: Tiling,
  index: Int,
  levels: [Int],
  heights: [Int],
  pulse: Template,
) {
  require tiling.is_for(heights, pulse), tiling.has(index)

  spec start = tiling.start(index)

  require exact.is_part(levels, heights, start, start + tiling.size_of(index) + pulse.size - 1)

  claim tiling.are_levels(index, levels, untouched(heights, pulse))
}

proof fn norm_gives_ceiling(
  tiling: Tiling,
  index: Int,
  heights: [Int],
  pulse: Template,
  start: Int,
  end: Int,
  norm: Int,
) {
  require exact.has_runs_within(heights, start, end, pulse.size, norm)
  require start <= tiling.start(index),
    tiling.start(index) + tiling.size_of(index) + pulse.size - 1 <= end

  spec ceiling = full_strength * (norm * pulse.shape_norm)
  claim tiling.is_ceiling(index, ceiling, untouched(heights, pulse))

  prove every offset in 0..tiling.size_of(index) {
    untouched(heights, pulse).score(tiling.start(index) + offset).abs() <= ceiling
  } by {
    at = tiling.start(index) + offset
    exact.cauchy_schwarz(heights, at, pulse.shape(), 0, pulse.size, norm, pulse.shape_norm)
  }
}

proof fn subtracting(residue: Residue, echo: Echo, pulse: Template, tiling: Tiling, index: Int) {
  require residue.shape == pulse.shape()

  spec start = tiling.start(index)
  spec from = echo.at - (pulse.size - 1) - start
  claim every offset in 0..tiling.size_of(index) {
    residue.without(echo).score(start + offset)
      == residue.score(start + offset) - echo.strength * exact.item(pulse.overlaps, offset - from)
  } by {
    pursuit.subtracting(residue, echo, start + offset)
    template.overlap_at(pulse, start + offset - echo.at)
  }
}

// An echo changes nothing in the tiles that it doesn't overlap.
proof fn out_of_reach(residue: Residue, echo: Echo, pulse: Template, tiling: Tiling, index: Int) {
  require residue.shape == pulse.shape(), tiling.tile_size > 0, index >= 0

  spec first = echo.at - (pulse.size - 1)
  spec end = min(first + pulse.overlaps.size, tiling.positions)

  require index < max(first, 0) / tiling.tile_size or index >= end.ceil_div(tiling.tile_size)

  claim every offset in 0..tiling.size_of(index) {
    residue.without(echo).score(tiling.start(index) + offset)
      == residue.score(tiling.start(index) + offset)
  }

  subtracting(residue, echo, pulse, tiling, index)
}

proof fn some_tile_has(search: Search, at: Int) {
  require search.has_all_ceilings(), search.is_right(), 0 <= at < search.tiling.positions

  spec index = at / search.tiling.tile_size
  claim 0 <= index < search.ceilings.size, search.residue.score(at).abs() <= search.ceilings[index]
  claim search.tiling.start(index) <= at < search.tiling.start(index) + search.tiling.size_of(index)
}

proof fn all_are_under(search: Search, least_score: Int) {
  require search.has_all_ceilings(), search.is_right(), exact.peak(search.ceilings) < least_score
  claim every at in 0..search.residue.positions() {
    search.residue.score(at).abs() < least_score
  } by {
    some_tile_has(search, at)
  }
}

proof fn is_the_strongest(search: Search, index: Int, offset: Int) {
  require search.has_all_ceilings(), search.is_right()

  spec ceiling = exact.peak(search.ceilings)

  require 0 <= index < search.ceilings.size, every i in 0..index { search.ceilings[i] != ceiling }
  require search.tiling.is_first_at(index, offset, ceiling, search.residue)

  spec start = search.tiling.start(index)
  claim search.residue.is_strongest(start + offset, search.residue.positions())

  prove every at in 0..search.residue.positions() { search.residue.score(at).abs() <= ceiling } by {
    some_tile_has(search, at)
  }

  prove every at in 0..start + offset { search.residue.score(at).abs() < ceiling } by {
    some_tile_has(search, at)
  }
}

proof fn follows_the_model(
  residue: Residue,
  next: Echo?,
  pulse: Template,
  threshold: Int,
  weakest: Int,
) {
  require residue.shape == pulse.shape(), residue.positions() > 0, residue.energy_used() >= 0
  require weakest > 0, is_next(residue, next, weakest * pulse.energy)

  spec answer = residue.echoes(threshold, weakest)
  claim if next is some(echo) {
    after = residue.without(echo)
    if after.energy_used() <= max_energy {
      answer == after.echoes(threshold, weakest)
    } else if every one in after.found { one.strength.abs() >= threshold } {
      answer is none
    } else {
      answer == residue.found
    }
  } else {
    answer == residue.found
  }

  if next is some(echo) {
    prove echo.strength.abs() >= weakest
    pursuit.next_echo(residue, echo, threshold, weakest)
  } else {
    prove every at in 0..residue.positions() { residue.strength(at).abs() < weakest }
  }
}
