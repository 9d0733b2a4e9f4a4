// The scores of a run of positions, in thousandths. They begin as estimates, and a block of them is
// only made exact once it may hold the strongest.
import cpu/simd512
import ./echoes { full_strength }
import ./exact { has_norm_within, item }
import ./slide { block_size }
import ./template { Template }
import ./trace { Level }

pub type Tile {
  levels: List<Level>,  // Those under the shape at any of the positions.
  scores: List<Int>,
  errors: List<Int>,  // How far off each block's scores may be. It's 0 once they're exact.
  ceilings: List<Int>,  // How far from zero each block's true scores may reach.
  rest: ProofOnly<List<Level>>,  // The weights that the estimates leave out.
}
  claim @errors.size == @scores.size.ceil_div(block_size), @ceilings.size == @errors.size
  claim errors_hold(@levels, @rest, @errors, @scores.size)
  claim ceilings_hold(@scores, @errors, @ceilings)

spec fn errors_hold(levels: [Int], rest: [Int], errors: [Int], size: Int) -> Bool {
  every at in 0..size {
    error = item(errors, at / block_size)
    error == 0 or full_strength * exact.score(levels, rest, at).abs() <= error
  }
}

spec fn ceilings_hold(scores: [Int], errors: [Int], ceilings: [Int]) -> Bool {
  every at, score in scores {
    score.abs() + item(errors, at / block_size) <= item(ceilings, at / block_size)
  }
}

pub spec fn Tile.size(self) -> Int { @scores.size }

// The true score at a position, whether or not it's been made exact yet.
pub spec fn Tile.score(self, at: Int) -> Int {
  is_exact = item(@errors, at / block_size) == 0
  item(@scores, at) + if is_exact { 0 } else { full_strength * exact.score(@levels, @rest, at) }
}

pub spec fn Tile.highest_ceiling(self) -> Int { exact.peak(@ceilings) }

pub spec fn Tile.is_for(self, pulse: Template) -> Bool { @rest == pulse.rest() }

pub spec fn Tile.has_scores_of(self, other: Tile) -> Bool {
  @size() == other.size()
    and @rest == other.rest
    and every at in 0..@size() { @score(at) == other.score(at) }
}

pub data Score { at: Size, value: Int }

// Some levels, and for each block of positions, the norm of all the levels that its scores depend
// on.
pub type Stretch { pub readonly levels: List<Level>, norms: List<Int> }

pub spec fn Stretch.is_for(self, pulse: Template) -> Bool {
  positions = @levels.size - pulse.size + 1
  positions > 0 and @norms.size == positions.ceil_div(block_size) and every at in 0..positions {
    has_norm_within(@levels, at, at + pulse.size, item(@norms, at / block_size))
  }
}

pub fn Stretch.new(take levels: List<Level>, pulse: Template) -> Stretch {
  require pulse.size <= levels.size
  claim result.levels == levels, result.is_for(pulse)

  energies = running_energies(levels)
  covered = (block_size + pulse.size - 1).ceil_div(block_size)
  norms = List.filled_by((levels.size - pulse.size + 1).ceil_div(block_size), block => {
    template.norm(energies[min(block + covered, energies.size - 1)] - energies[block])
  })

  prove every at in 0..=levels.size - pulse.size {
    has_norm_within(levels, at, at + pulse.size, item(norms, at / block_size))
  } by {
    block = at / block_size
    (from, to) = (block * block_size, min((block + covered) * block_size, levels.size))
    exact.energy_grows(levels, from, at, at + pulse.size, to)
  }

  Stretch { levels, norms }
}

// The energy before each block, and then that of all the levels.
fn running_energies(levels: [Level]) -> List<Int> {
  claim result.size == levels.size.ceil_div(block_size) + 1
  claim every block, sum in result {
    sum == exact.energy(levels, 0, min(block * block_size, levels.size))
  }

  var found = List.filled(levels.size.ceil_div(block_size) + 1, 0)
  for block in 1..found.size {
    (start, end) = ((block - 1) * block_size, min(block * block_size, levels.size))
    found[block] = found[block - 1] + template.energy(levels[start..end])
  }

  found
}

// No score is further from zero than this. It's much quicker to find than a tile's.
pub fn Stretch.ceiling(self, pulse: Template) -> Int {
  proved require @is_for(pulse)
  claim every at in 0..=@levels.size - pulse.size {
    full_strength * exact.score(@levels, pulse.shape(), at).abs() <= result
  }

  norm = peak(@norms)
  prove every at in 0..=@levels.size - pulse.size {
    exact.score(@levels, pulse.shape(), at).abs() <= norm * pulse.shape_norm
  } by {
    exact.cauchy_schwarz(@levels, at, pulse.shape(), 0, pulse.size, norm, pulse.shape_norm)
  }

  full_strength * pulse.max_score(norm)
}

pub fn Tile.new(take stretch: Stretch, pulse: Template) -> Tile {
  proved require stretch.is_for(pulse)
  claim result.is_for(pulse), result.size() == stretch.levels.size - pulse.size + 1
  claim every at in 0..result.size() {
    result.score(at) == full_strength * exact.score(stretch.levels, pulse.shape(), at)
  }

  Stretch { levels, norms } = take stretch
  var scores = pulse.estimates(levels)
  scale(edit scores)
  errors = norms.map(norm => full_strength * pulse.max_correction(norm))
  prove every at in 0..scores.size {
    full_strength * exact.score(levels, pulse.rest(), at).abs() <= errors[at / block_size]
  } by {
    norm = norms[at / block_size]
    exact.cauchy_schwarz(levels, at, pulse.rest(), 0, pulse.size, norm, pulse.rest_norm)
  }

  var ceilings = List.filled(errors.size, 0)
  measure(scores, errors, 0, errors.size, edit ceilings)
  Tile { levels, scores, errors, ceilings, rest: proof_only(pulse.rest()) }
}

// No score is further from zero than this.
pub fn Tile.ceiling(self) -> Int {
  claim result == @highest_ceiling()
  claim every at in 0..@size() { @score(at).abs() <= result }

  peak(@ceilings)
}

// Returns the first score that's as far from zero as the ceiling. If that isn't known yet, it makes
// the likeliest block exact, which may lower the ceiling, and returns none.
pub fn Tile.strongest_or_refine(edit self, pulse: Template) -> Score? {
  proved require @is_for(pulse)
  claim @has_scores_of(old self)
  claim if result is some(best) {
    identical(self, old self)
      and best.at < @size()
      and best.value == @score(best.at)
      and best.value.abs() == @highest_ceiling()
      and every at in 0..best.at { @score(at).abs() < best.value.abs() }
  }

  ceiling = @ceiling()
  block = @ceilings.find(ceiling) else panic("some block has the highest ceiling")
  (start, end) = (block * block_size, min((block + 1) * block_size, @scores.size))
  if @errors[block] == 0 {
    offset = @scores[start..end].find_where(score => score.abs() == ceiling)
      else panic("an exact block's ceiling is one of its scores")
    prove every at in 0..start { @score(at).abs() < ceiling } by {
      prove @ceilings[at / block_size] < ceiling
    }

    return Score { at: start + offset, value: @scores[start + offset] }
  }

  corrections = pulse.corrections(@levels[start..end + pulse.size - 1])
  prove every offset, correction in corrections {
    correction == exact.score(@levels, @rest, start + offset)
  } by {
    exact.dot_of_part(
      @levels,
      @levels[start..end + pulse.size - 1],
      start,
      offset,
      @rest,
      pulse.size,
    )
  }

  add_times(edit @scores[start..end], corrections, full_strength)
  @errors[block] = 0
  measure(@scores, @errors, block, block + 1, edit @ceilings)
  none
}

// Whether any score is this far from zero. It refines the tile until that's known.
pub fn Tile.reaches(edit self, least: Int, pulse: Template) -> Bool {
  proved require @is_for(pulse)
  claim @has_scores_of(old self)

  while @ceiling() >= least {
    if @strongest_or_refine(pulse) is not none { return true }
  }

  false
}

// Subtracts `strength` times `overlaps` from the scores at `from`, which may reach past either end.
pub fn Tile.subtract(edit self, overlaps: [Int], from: Int, strength: Int) {
  claim @size() == (old self).size(),
    every pulse: Template { @is_for(pulse) == (old self).is_for(pulse) }
  claim every at in 0..@size() {
    @score(at) == (old self).score(at) - strength * item(overlaps, at - from)
  }

  start = max(from, 0)
  end = min(from + overlaps.size, @scores.size)
  if start >= end { return }

  add_times(edit @scores[start..end], overlaps[start - from..end - from], -strength)
  measure(@scores, @errors, start / block_size, end.ceil_div(block_size), edit @ceilings)
}

// Gives the blocks in `from..to` their ceilings.
fn measure(scores: [Int], errors: [Int], from: Size, to: Size, edit ceilings: [Int]) {
  claim every at, score in scores {
    block = at / block_size
    if from <= block < to { score.abs() + item(errors, block) <= item(ceilings, block) }
  }

  claim every block, ceiling in ceilings { from <= block < to or ceiling == (old ceilings)[block] }

  for block in from..to {
    ceilings[block] = peak(scores.chunk_up_to(block, block_size)) + errors[block]
  }
}

// `*%` never wraps, and just saves the test for it.
simd fn scale(edit scores: [Int]) {
  proved require every score in scores { score.abs() <= slide.max_score }
  claim every at, score in scores { score == full_strength * (old scores)[at] }

  simd512.enable()
  for edit score in scores { score = score *% full_strength }
}

inline fn add_times(edit scores: [Int], terms: [Int], factor: Int) {
  require terms.size == scores.size
  claim every at, score in scores { score == (old scores)[at] + factor * terms[at] }

  for at, edit score in scores { score += factor * terms[at] }
}

// Returns how far from zero the values reach.
pub simd fn peak(values: [Int]) -> Int {
  claim result == exact.peak(values)

  simd512.enable()
  var lowest = 0, highest = 0
  for value in values {
    lowest = min(lowest, value)
    highest = max(highest, value)
  }

  max(highest, -lowest)
}
