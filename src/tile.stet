// The scores of a run of positions, in thousandths. They begin as estimates, and a block of them is
// only made exact once it may hold the strongest.
import cpu/simd512
import ./echoes { full_strength }
import ./slide { block_size }
import ./template { Template }
import ./trace { Level }

pub type Tile {
  levels: List<Level>,  // Those under the shape at any of the positions.
  scores: List<Int>,
  errors: List<Int>,    // How far off each block's scores may be. It's 0 once they're exact.
  ceilings: List<Int>,  // How far from zero each block's true scores may reach.
}

pub data Score { at: Size, value: Int }

// Some levels, and for each block of positions, the norm of all the levels that its scores depend
// on.
pub type Stretch { levels: List<Level>, norms: List<Int> }

pub fn Stretch.new(take levels: List<Level>, pulse: Template) -> Stretch {
  require pulse.size <= levels.size

  energies = running_energies(levels)
  covered = (block_size + pulse.size - 1).ceil_div(block_size)
  norms = List.filled_by((levels.size - pulse.size + 1).ceil_div(block_size), block => {
    template.norm(energies[min(block + covered, energies.size - 1)] - energies[block])
  })

  Stretch { levels, norms }
}

// The energy before each block, and then that of all the levels.
fn running_energies(levels: [Level]) -> List<Int> {
  var found = List.filled(levels.size.ceil_div(block_size) + 1, 0)
  for block in 1..found.size {
    found[block] = found[block - 1] + template.energy(levels.chunk_up_to(block - 1, block_size))
  }

  found
}

// No score is further from zero than this. It's much quicker to find than a tile's.
pub fn Stretch.ceiling(self, pulse: Template) -> Int {
  full_strength * pulse.max_score(peak(@norms))
}

pub fn Tile.new(take stretch: Stretch, pulse: Template) -> Tile {
  Stretch { levels, norms } = take stretch
  var scores = pulse.estimates(levels)
  scale(edit scores)
  errors = norms.map(norm => full_strength * pulse.max_correction(norm))
  var tile = Tile { levels, scores, ceilings: List.filled(errors.size, 0), errors }
  for block in 0..tile.errors.size { tile.measure(block) }
  tile
}

// No score is further from zero than this.
pub fn Tile.ceiling(self) -> Int { peak(@ceilings) }

// Returns the first score that's as far from zero as the ceiling. If that isn't known yet, it makes
// the likeliest block exact, which may lower the ceiling, and returns none.
pub fn Tile.strongest_or_refine(edit self, pulse: Template) -> Score? {
  ceiling = @ceiling()
  block = @ceilings.find(ceiling) else panic("some block has the highest ceiling")
  start = block * block_size
  edit scores = @scores.chunk_up_to(block, block_size)
  if @errors[block] == 0 {
    offset = scores.find_where(score => score.abs() == ceiling)
      else panic("an exact block's ceiling is one of its scores")
    return Score { at: start + offset, value: scores[offset] }
  }

  corrections = pulse.corrections(@levels[start..start + scores.size + pulse.size - 1])
  for offset, edit score in scores { score += full_strength * corrections[offset] }
  @errors[block] = 0
  @measure(block)
  none
}

// Whether any score is this far from zero. It refines the tile until that's known.
pub fn Tile.reaches(edit self, least: Int, pulse: Template) -> Bool {
  while @ceiling() >= least {
    if @strongest_or_refine(pulse) is not none { return true }
  }

  false
}

// Subtracts `strength` times `overlaps` from the scores at `from`, which may reach past either end.
pub fn Tile.subtract(edit self, overlaps: [Int], from: Int, strength: Int) {
  start = max(from, 0)
  end = min(from + overlaps.size, @scores.size)
  if start >= end { return }

  subtract_times(edit @scores[start..end], overlaps[start - from..end - from], strength)
  for block in start / block_size..end.ceil_div(block_size) { @measure(block) }
}

fn Tile.measure(edit self, block: Size) {
  @ceilings[block] = peak(@scores.chunk_up_to(block, block_size)) + @errors[block]
}

// Scores are under 2^52, so `*%` never wraps, and just saves the test for it.
simd fn scale(edit scores: [Int]) {
  simd512.enable()
  for edit score in scores { score = score *% full_strength }
}

fn subtract_times(edit scores: [Int], overlaps: [Int], strength: Int) {
  require overlaps.size == scores.size

  for at, edit score in scores { score -= strength * overlaps[at] }
}

// Returns how far from zero the values reach.
pub simd fn peak(values: [Int]) -> Int {
  simd512.enable()
  var lowest = 0, highest = 0
  for value in values {
    lowest = min(lowest, value)
    highest = max(highest, value)
  }

  max(highest, -lowest)
}
