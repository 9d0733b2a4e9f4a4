// Finds echoes by matching pursuit: take the position where the pulse's shape matches best,
// subtract that echo, and repeat. It's all in whole numbers, so every processor finds the same
// ones.
import cores
import ./signal { Signal }
import ./slide
import ./template { Template }
import ./tile { Stretch, Tile }

// Strengths are in thousandths of the pulse's height.
pub const full_strength = 1000

// The strength of the weakest echo to look for.
pub type Threshold = Int where 10 <= it <= 500

// An echo's energy is the square of its strength. A cable can't return more than it's sent, so two
// traces differ by at most twice the pulse, or 4 times its energy. The rest is room for noise.
// Every echo uses some of this up, so it also ends the search.
const max_energy = 5 * full_strength * full_strength

pub type Polarity = upright | inverted

pub data Echo {
  at: Size,       // The sample at which it starts.
  strength: Int,  // Negative if it's inverted.
}

pub fn Echo.polarity(self) -> Polarity {
  if @strength > 0 { :upright } else { :inverted }
}

// The signal holds more than any cable could have made of the pulse.
pub data TooMuchEnergy {}

// Starting the other cores takes longer than scoring a few tiles.
const min_tiles_for_cores = 5

// Returns the echoes in the order that they were subtracted. Of two equal ones, the earlier is
// first.
//
// If `faintest` is under the threshold, the search goes on down to it. That never makes it fail:
// once it has gone under the threshold, running out of energy just ends it.
//
// The answer doesn't depend on `min_tile_size`, which is there for the tests.
pub fn find<S: Signal>(
  signal: S,
  pulse: Template,
  threshold: Threshold,
  faintest: Threshold? = none,
  min_tile_size: Size = 4096,
) -> List<Echo> {
  require pulse.size <= signal.size()

  tiling = Tiling {
    positions: signal.size() - pulse.size + 1,
    tile_size: max(min_tile_size, pulse.size).round_up(slide.block_size),
  }

  least_score = min(threshold, faintest else threshold) * pulse.energy
  var search = Search(signal, pulse, tiling, least_score)
  var energy_left = max_energy, has_gone_under = false
  while search.strongest(signal, pulse, least_score) is some(echo) {
    invariant search.is_for(pulse)

    if echo.strength.abs() < threshold { has_gone_under = true }
    energy_left -= echo.strength * echo.strength
    if energy_left < 0 {
      if has_gone_under { break }
      fail TooMuchEnergy {}
    }

    search.subtract(echo, pulse)
  }

  search.found
}

// How the positions where the shape fits are divided into tiles.
data Tiling { positions: Size, tile_size: Size }

fn Tiling.count(self) -> Size { @positions.ceil_div(@tile_size) }

// The range of samples that the scores of some tiles depend on.
fn Tiling.samples(self, first: Size, count: Size, pulse: Template) -> (Size, Size) {
  (first * @tile_size, min((first + count) * @tile_size, @positions) + pulse.size - 1)
}

fn Tiling.read<S: Signal>(self, index: Size, signal: S, pulse: Template) -> Stretch {
  claim if succeeds { result.is_for(pulse) }

  (start, end) = @samples(index, 1, pulse)
  Stretch(signal.levels(start, end), pulse)
}

// Only the tiles that may hold an echo are kept. For the others, a ceiling is enough.
type Search {
  tiling: Tiling,
  ceilings: List<Int>,  // How far from zero each tile's scores may reach, in thousandths.
  tiles: Map<Int, Tile>,
  found: List<Echo>,
}

spec fn Search.is_for(self, pulse: Template) -> Bool {
  every _, kept in @tiles { kept.is_for(pulse) }
}

data Scored { index: Size, ceiling: Int, tile: Tile? }

spec fn Scored.is_for(self, pulse: Template) -> Bool {
  if @tile is some(kept) { kept.is_for(pulse) } else { true }
}

fn Scored.new(index: Size, take stretch: Stretch, pulse: Template, least_score: Int) -> Scored {
  proved require stretch.is_for(pulse)
  claim result.is_for(pulse)

  ceiling = stretch.ceiling(pulse)
  if ceiling < least_score { return Scored { index, ceiling, tile: none } }

  var fresh = Tile(stretch, pulse)
  is_kept = fresh.reaches(least_score, pulse)
  Scored { index, ceiling: fresh.ceiling(), tile: if is_kept { fresh } else { none } }
}

fn Search.new<S: Signal>(signal: S, pulse: Template, tiling: Tiling, least_score: Int) -> Search {
  claim if succeeds { result.is_for(pulse) }

  var search = Search { tiling, ceilings: [], tiles: Map(), found: [] }, loud = List<Size>()
  search.ceilings.reserve_exact(tiling.count())
  search.add_ceilings(tiling.count(), signal, pulse, least_score)
  for index, ceiling in search.ceilings {
    if ceiling >= least_score { loud.push(index) }
  }

  if loud.size < min_tiles_for_cores { return search }

  // `strongest` would do all this by itself, but on one core.
  scored =
    cores.map(loud, index => Scored(index, tiling.read(index, signal, pulse), pulse, least_score))
  prove every one in scored { one.is_for(pulse) }
  for one in take scored {
    invariant search.is_for(pulse)

    search.ceilings[one.index] = one.ceiling
    if take one.tile is some(kept) { search.tiles[one.index] = kept }
  }

  search
}

// Gives the next `count` tiles their ceilings, without reading a sample. If they're all quiet, they
// share one.
fn Search.add_ceilings<S: Signal>(
  edit self,
  count: Size,
  signal: S,
  pulse: Template,
  least_score: Int,
) {
  claim identical(@tiles, old @tiles)

  (start, end) = @tiling.samples(@ceilings.size, count, pulse)
  ceiling = full_strength * pulse.max_score(signal.max_norm(start, end, pulse.size))
  if ceiling < least_score or count == 1 {
    @ceilings.grow_by(count, ceiling)
  } else {
    @add_ceilings(count / 2, signal, pulse, least_score)
    @add_ceilings(count - count / 2, signal, pulse, least_score)
  }
}

// Looks closer at the first tile with the highest ceiling, until that ceiling is a real score.
fn Search.strongest<S: Signal>(edit self, signal: S, pulse: Template, least_score: Int) -> Echo? {
  proved require @is_for(pulse)
  claim @is_for(pulse)

  loop {
    invariant @is_for(pulse)

    ceiling = tile.peak(@ceilings)
    if ceiling < least_score { return none }

    index = @ceilings.find(ceiling) else panic("some tile has the highest ceiling")
    start = index * @tiling.tile_size
    if edit @tiles.get(index) is some(kept) {
      if kept.strongest_or_refine(pulse) is some(score) {
        return Echo { at: start + score.at, strength: score.value / pulse.energy }
      }

      @ceilings[index] = kept.ceiling()
    } else {
      var fresh = Tile(@tiling.read(index, signal, pulse), pulse)
      for echo in @found {
        invariant fresh.is_for(pulse)

        fresh.subtract(pulse.overlaps, echo.first_overlap(pulse) - start, echo.strength)
      }

      @ceilings[index] = fresh.ceiling()
      @tiles[index] = fresh
    }
  }
}

fn Search.subtract(edit self, echo: Echo, pulse: Template) {
  proved require @is_for(pulse)
  claim @is_for(pulse)

  @found.push(echo)
  first = echo.first_overlap(pulse)
  end = min(first + pulse.overlaps.size, @tiling.positions)
  for index in max(first, 0) / @tiling.tile_size..end.ceil_div(@tiling.tile_size) {
    invariant @is_for(pulse)

    from = first - index * @tiling.tile_size
    if edit @tiles.get(index) is some(kept) {
      kept.subtract(pulse.overlaps, from, echo.strength)
      @ceilings[index] = kept.ceiling()
    } else {
      inside = pulse.overlaps[max(-from, 0)..min(@tiling.tile_size - from, pulse.overlaps.size)]
      @ceilings[index] += echo.strength.abs() * tile.peak(inside)
    }
  }
}

// The first position whose score the echo adds to. It's negative for an echo near the start.
fn Echo.first_overlap(self, pulse: Template) -> Int { @at - (pulse.size - 1) }
