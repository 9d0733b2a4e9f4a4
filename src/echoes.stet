// Finds echoes by matching pursuit: take the position where the pulse's shape matches best,
// subtract that echo, and repeat. It's all in whole numbers, so every processor finds the same
// ones.
part proofs/echoes

import cores
import io
import ./exact
import ./pursuit { Residue }
import ./signal { Signal }
import ./slide
import ./template { Template }
import ./tile { Score, Stretch, Tile }
import ./trace { reads_agree }

// Strengths are in thousandths of the pulse's height.
pub const full_strength = 1000

// The strength of the weakest echo to look for.
pub type Threshold = Int where 10 <= it <= max_threshold

pub const max_threshold = 500

// An echo's energy is the square of its strength. A cable can't return more than it's sent, so two
// traces differ by at most twice the pulse, or 4 times its energy. The rest is room for noise.
// Every echo uses some of this up, so it also ends the search.
const max_energy = 5 * full_strength * full_strength

pub type Polarity = upright | inverted

pub data Echo {
  at: Size,       // The sample at which it starts.
  strength: Int,  // Negative if it's inverted.
}

pub fn Echo.polarity(self) -> Polarity {
  if @strength > 0 { :upright } else { :inverted }
}

// The signal holds more than any cable could have made of the pulse.
pub data TooMuchEnergy {}

// Starting the other cores takes longer than scoring a few tiles.
const min_tiles_for_cores = 5

const usual_tile_size = 4096

// Returns the echoes in the order that they were subtracted. Of two equal ones, the earlier is
// first.
//
// If `faintest` is under the threshold, the search goes on down to it. That never makes it fail:
// once it has gone under the threshold, running out of energy just ends it.
//
// The answer doesn't depend on `min_tile_size`, which is there for the tests.
pub fn find<S: Signal>(
  signal: S,
  pulse: Template,
  threshold: Threshold,
  faintest: Threshold? = none,
  min_tile_size: Size = usual_tile_size,
) -> List<Echo> {
  require pulse.size <= signal.size()

  // It ends as `plain.echoes` does, which is proved to give this same answer.
  spec weakest = min(threshold, faintest else threshold)
  spec answer = untouched(signal.heights(), pulse).echoes(threshold, weakest)
  claim if reads_agree() and succeeds { answer == result }
  claim if reads_agree() and fails TooMuchEnergy(_) { answer is none }

  // A signal of zeros has no echoes.
  spec is_silent = every level in signal.heights() { level == 0 }
  claim if reads_agree() and is_silent { fails io.Error(_) or (succeeds and result.is_empty()) }

  proof if is_silent {
    pursuit.zeros_have_no_echoes(signal.heights(), pulse.shape(), threshold, weakest)
  }

  tiling = Tiling(signal.size(), pulse, min_tile_size)
  least_score = min(threshold, faintest else threshold) * pulse.energy
  var search = Search(signal, pulse, tiling, least_score)
  var energy_left = max_energy, has_gone_under = false
  loop {
    invariant search.is_for(signal.heights(), pulse), search.residue.energy_used() >= 0
    invariant energy_left == max_energy - search.residue.energy_used()
    invariant has_gone_under == any one in search.found { one.strength.abs() < threshold }
    invariant if reads_agree() {
      search.is_right() and search.residue.echoes(threshold, weakest) == answer
    }

    next = search.strongest(signal, pulse, least_score)
    proof if reads_agree() {
      follows_the_model(search.residue, next, pulse, threshold, weakest)
    }

    echo = next else break
    if echo.strength.abs() < threshold { has_gone_under = true }
    energy_left -= echo.strength * echo.strength
    if energy_left < 0 {
      if has_gone_under { break }
      fail TooMuchEnergy {}
    }

    search.subtract(echo, pulse)
  }

  search.found
}

// Returns the strongest echo, if it reaches `least`. Nothing is subtracted, so no signal has too
// much energy for this.
pub fn strongest<S: Signal>(signal: S, pulse: Template, least: Int) -> Echo? {
  require pulse.size <= signal.size(), least > 0
  claim if reads_agree() and succeeds {
    is_next(untouched(signal.heights(), pulse), result, least * pulse.energy)
  }

  least_score = least * pulse.energy
  var search = Search(signal, pulse, Tiling(signal.size(), pulse, usual_tile_size), least_score)
  search.strongest(signal, pulse, least_score)
}

spec fn untouched(heights: [Int], pulse: Template) -> Residue {
  Residue { signal: heights, shape: pulse.shape() }
}

// How the positions where the shape fits are divided into tiles.
data Tiling { positions: Size, tile_size: Size }

fn Tiling.new(size: Size, pulse: Template, min_tile_size: Size) -> Tiling {
  Tiling {
    positions: size - pulse.size + 1,
    tile_size: max(min_tile_size, pulse.size).round_up(slide.block_size),
  }
}

fn Tiling.count(self) -> Size { @positions.ceil_div(@tile_size) }

// The range of samples that the scores of some tiles depend on.
fn Tiling.samples(self, first: Size, count: Size, pulse: Template) -> (Size, Size) {
  (first * @tile_size, min((first + count) * @tile_size, @positions) + pulse.size - 1)
}

fn Tiling.read<S: Signal>(self, index: Size, signal: S, pulse: Template) -> Stretch {
  proved require @is_for(signal.heights(), pulse), @has(index)
  claim if succeeds { result.is_for(pulse) }
  claim if succeeds and reads_agree() {
    @is_stretch(index, result, untouched(signal.heights(), pulse))
  }

  (start, end) = @samples(index, 1, pulse)
  levels = signal.levels(start, end)
  proof if reads_agree() { stretch_scores(self, index, levels, signal.heights(), pulse) }
  Stretch(levels, pulse)
}

// Only the tiles that may hold an echo are kept. For the others, a ceiling is enough.
type Search {
  tiling: Tiling,
  ceilings: List<Int>,  // How far from zero each tile's scores may reach, in thousandths.
  tiles: Map<Int, Tile>,
  found: List<Echo>,
  residue: ProofOnly<Residue>,  // What the model has left, once those are subtracted.
}

data Scored { index: Size, ceiling: Int, tile: Tile? }

fn Tiling.score<S: Signal>(
  self,
  index: Size,
  signal: S,
  pulse: Template,
  least_score: Int,
) -> Scored {
  proved require @is_for(signal.heights(), pulse), @has(index)
  claim if succeeds { result.is_for(pulse) }
  claim if succeeds and reads_agree() { result.is_right(self, untouched(signal.heights(), pulse)) }

  stretch = @read(index, signal, pulse)
  ceiling = stretch.ceiling(pulse)
  if ceiling < least_score { return Scored { index, ceiling, tile: none } }

  var fresh = Tile(stretch, pulse)
  is_kept = fresh.reaches(least_score, pulse)
  Scored { index, ceiling: fresh.ceiling(), tile: if is_kept { fresh } else { none } }
}

fn Tiling.score_all<S: Signal>(
  self,
  indexes: [Size],
  signal: S,
  pulse: Template,
  least_score: Int,
) -> List<Scored> {
  proved require @is_for(signal.heights(), pulse), every index in indexes { @has(index) }
  claim if succeeds {
    every one in result { one.is_for(pulse) }
  }

  claim if succeeds and reads_agree() {
    every one in result { one.is_right(self, untouched(signal.heights(), pulse)) }
  }

  cores.map(indexes, index => @score(index, signal, pulse, least_score))
}

fn Search.new<S: Signal>(signal: S, pulse: Template, tiling: Tiling, least_score: Int) -> Search {
  proved require tiling.is_for(signal.heights(), pulse)
  spec residue = untouched(signal.heights(), pulse)
  claim if succeeds {
    result.is_for(signal.heights(), pulse) and result.residue == residue
  }

  claim if succeeds and reads_agree() { result.is_right() }

  var ceilings = List<Int>(), loud = List<Size>()
  ceilings.reserve_exact(tiling.count())
  tiling.add_ceilings(edit ceilings, tiling.count(), signal, pulse, least_score)
  for index, ceiling in ceilings {
    if ceiling >= least_score { loud.push(index) }
  }

  var search = Search { tiling, ceilings, tiles: Map(), found: [], residue: proof_only(residue) }

  // `strongest` would do all this by itself, but on one core.
  if loud.size >= min_tiles_for_cores {
    search.put_all(tiling.score_all(loud, signal, pulse, least_score), pulse)
  }

  search
}

fn Search.put_all(edit self, take scored: List<Scored>, pulse: Template) {
  proved require @has_tiles_for(pulse), every one in scored { one.is_for(pulse) }
  spec are_right = every one in old scored { one.is_right(old @tiling, old @residue) }
  claim @has_tiles_for(pulse), @is_like(old self)
  claim if (old self).is_right() and are_right { @is_right() }

  for one in take scored { @put(one, pulse) }
}

fn Search.put(edit self, take one: Scored, pulse: Template) {
  proved require @has_tiles_for(pulse), one.is_for(pulse)
  claim @has_tiles_for(pulse), @is_like(old self)
  claim if (old self).is_right() and one.is_right(@tiling, @residue) { @is_right() }

  @ceilings[one.index] = one.ceiling
  if take one.tile is some(kept) {
    @tiles[one.index] = kept
  } else {
    _ = @tiles.swap_remove(one.index)
  }
}

// Gives the next `count` tiles their ceilings, without reading a sample. If they're all quiet, they
// share one.
fn Tiling.add_ceilings<S: Signal>(
  self,
  edit ceilings: List<Int>,
  count: Size,
  signal: S,
  pulse: Template,
  least_score: Int,
) {
  spec residue = untouched(signal.heights(), pulse)
  proved require @is_for(signal.heights(), pulse), @are_ceilings(ceilings, residue)
  claim ceilings.size == old ceilings.size + count, @are_ceilings(ceilings, residue)

  (start, end) = @samples(ceilings.size, count, pulse)
  norm = signal.max_norm(start, end, pulse.size)
  ceiling = full_strength * pulse.max_score(norm)
  if ceiling < least_score or count == 1 {
    prove every index in ceilings.size..ceilings.size + count {
      @is_ceiling(index, ceiling, residue)
    } by {
      norm_gives_ceiling(self, index, signal.heights(), pulse, start, end, norm)
    }

    ceilings.grow_by(count, ceiling)
  } else {
    @add_ceilings(edit ceilings, count / 2, signal, pulse, least_score)
    @add_ceilings(edit ceilings, count - count / 2, signal, pulse, least_score)
  }
}

// Looks closer at the first tile with the highest ceiling, until that ceiling is a real score.
fn Search.strongest<S: Signal>(edit self, signal: S, pulse: Template, least_score: Int) -> Echo? {
  proved require @is_for(signal.heights(), pulse)
  claim if succeeds {
    @is_for(signal.heights(), pulse) and @residue == old @residue
  }

  claim if succeeds and reads_agree() and (old self).is_right() {
    @is_right() and is_next(@residue, result, least_score)
  }

  loop {
    invariant if reads_agree() and (old self).is_right() { @is_right() }

    ceiling = tile.peak(@ceilings)
    if ceiling < least_score {
      proof if @is_right() { all_are_under(self, least_score) }
      return none
    }

    index = @ceilings.find(ceiling) else panic("some tile has the highest ceiling")
    spec was_right = @is_right()
    if not @tiles.has(index) {
      fresh = @catch_up(index, signal, pulse)
      @put(Scored { index, ceiling: fresh.ceiling(), tile: fresh }, pulse)
    } else if @refine(index, pulse) is some(score) {
      proof if was_right { is_the_strongest(self, index, score.at) }
      return Echo { at: index * @tiling.tile_size + score.at, strength: score.value / pulse.energy }
    }
  }
}

// Returns a kept tile's strongest score, or else makes more of it exact.
fn Search.refine(edit self, index: Size, pulse: Template) -> Score? {
  proved require @has_tiles_for(pulse)
  claim @has_tiles_for(pulse), @is_like(old self)
  claim if (old self).is_right() { @is_right() }
  claim if (old self).is_right() and result is some(best) {
    @ceilings == old @ceilings
      and @tiling.is_first_at(index, best.at, @ceilings[index], @residue)
      and best.value == @residue.score(@tiling.start(index) + best.at)
  }

  edit kept = @tiles[index]
  best = kept.strongest_or_refine(pulse)
  @ceilings[index] = kept.ceiling()

  // The tile's scores are what they were, and no other tile has changed.
  proof if (old self).is_right() {
    prove (old self).is_right_at(index, @residue)
    unfold @tiling.is_right(index, (old @ceilings)[index], (old @tiles).get(index), @residue)
    prove @tiling.is_tile(index, @tiles[index], @residue)
    prove @is_right_at(index, @residue)
    prove every i in 0..@ceilings.size { @is_right_at(i, @residue) } by {
      prove (old self).is_right_at(i, @residue)
    }
  }

  best
}

// Scores a tile, less the echoes that have been found so far.
fn Search.catch_up<S: Signal>(self, index: Size, signal: S, pulse: Template) -> Tile {
  proved require @is_for(signal.heights(), pulse), @tiling.has(index)
  claim if succeeds { result.is_for(pulse) }
  claim if succeeds and reads_agree() { @tiling.is_tile(index, result, @residue) }

  var fresh = Tile(@tiling.read(index, signal, pulse), pulse)
  for count, echo in @found {
    spec so_far = Residue { ..@residue, found: @found[..count] }

    invariant fresh.is_for(pulse), if reads_agree() { @tiling.is_tile(index, fresh, so_far) }

    fresh.subtract(
      pulse.overlaps,
      echo.first_overlap(pulse) - index * @tiling.tile_size,
      echo.strength,
    )
    proof subtracting(so_far, echo, pulse, @tiling, index)
  }

  fresh
}

fn Search.subtract(edit self, echo: Echo, pulse: Template) {
  spec before = old @residue
  spec after = before.without(echo)
  proved require @is_for(@residue.signal, pulse)
  claim @is_for(before.signal, pulse), @residue == after, @found == old @found + [echo]
  claim if (old self).is_right() { @is_right() }

  first = echo.first_overlap(pulse)
  end = min(first + pulse.overlaps.size, @tiling.positions)
  (from, to) = (max(first, 0) / @tiling.tile_size, end.ceil_div(@tiling.tile_size))
  for index in from..to {
    invariant if (old self).is_right() {
      every i in 0..@ceilings.size {
        @is_right_at(i, if from <= i < index { after } else { before })
      }
    }

    @subtract_from(index, echo, pulse)
  }

  prove every i in 0..@ceilings.size {
    if not (from <= i < to) and @is_right_at(i, before) { @is_right_at(i, after) }
  } by {
    out_of_reach(before, echo, pulse, @tiling, i)
  }

  @found.push(echo)
  @residue = proof_only(after)
}

fn Search.subtract_from(edit self, index: Size, echo: Echo, pulse: Template) {
  proved require @has_tiles_for(pulse), @residue.shape == pulse.shape()
  claim @has_tiles_for(pulse), @is_like(old self)
  claim if (old self).is_right_at(index, @residue) { @is_right_at(index, @residue.without(echo)) }
  claim every i in 0..@ceilings.size {
    i == index
      or (@ceilings[i] == (old @ceilings)[i] and identical(@tiles.get(i), (old @tiles).get(i)))
  }

  from = echo.first_overlap(pulse) - index * @tiling.tile_size
  proof subtracting(@residue, echo, pulse, @tiling, index)
  if edit @tiles.get(index) is some(kept) {
    kept.subtract(pulse.overlaps, from, echo.strength)
    @ceilings[index] = kept.ceiling()
  } else {
    inside = pulse.overlaps[max(-from, 0)..min(@tiling.tile_size - from, pulse.overlaps.size)]
    tallest = tile.peak(inside)
    prove every offset in 0..@tiling.tile_size {
      (echo.strength * exact.item(pulse.overlaps, offset - from)).abs()
        <= echo.strength.abs() * tallest
    } by {
      exact.product_is_within(
        echo.strength,
        exact.item(pulse.overlaps, offset - from),
        echo.strength.abs(),
        tallest,
      )
    }

    @ceilings[index] += echo.strength.abs() * tallest
  }
}

// The first position whose score the echo adds to. It's negative for an echo near the start.
fn Echo.first_overlap(self, pulse: Template) -> Int { @at - (pulse.size - 1) }
