// What the search's answer is, for claims to use. The fast search in src/echoes.stet and the plain
// one in src/plain.stet are both proved to give it.
import ./echoes { Echo }
import ./exact { score }

// What's left of a signal once some echoes of the shape have been subtracted.
pub spec data Residue { signal: [Int], shape: [Int], found: [Echo] = [] }

// How many positions the whole shape fits at.
pub spec fn Residue.positions(self) -> Int { @signal.size - @shape.size + 1 }

pub spec fn Residue.without(self, echo: Echo) -> Residue {
  Residue { ..self, found: @found + [echo] }
}

// The score at a position, in thousandths. Each echo takes off what it would score there by itself.
pub spec fn Residue.score(self, at: Int) -> Int {
  opaque

  1000 * score(@signal, @shape, at)
    - @found.sum(echo => echo.strength * score(@shape, @shape, at - echo.at))
}

// The strength of the echo that would account for that score, rounded toward zero.
pub spec fn Residue.strength(self, at: Int) -> Int {
  @score(at) / max(exact.energy(@shape, 0, @shape.size), 1)
}

// Of the first `count` positions, this is the earliest whose score is the furthest from zero.
pub spec fn Residue.is_strongest(self, at: Int, count: Int) -> Bool {
  0 <= at < count
    and (every other in 0..at { @score(other).abs() < @score(at).abs() })
    and every other in 0..count { @score(other).abs() <= @score(at).abs() }
}

pub spec fn Residue.strongest(self, count: Int) -> Int {
  opaque

  claim result >= 0, if count > 0 { @is_strongest(result, count) }

  if count <= 1 { return 0 }
  earlier = @strongest(count - 1)
  if @score(count - 1).abs() > @score(earlier).abs() { count - 1 } else { earlier }
}

pub spec fn Residue.energy_used(self) -> Int { @found.sum(echo => echo.strength * echo.strength) }

// Goes on subtracting the strongest echo, as long as it's at least as strong as `faintest`. If they
// come to over five times the pulse's energy, there's no answer, unless one was under `threshold`.
pub spec fn Residue.echoes(self, threshold: Int, faintest: Int) -> [Echo]? {
  opaque

  decreases max(5_000_000 - @energy_used(), 0)

  at = @strongest(@positions())
  strength = @strength(at)
  if strength.abs() < max(faintest, 1) { return @found }
  if @energy_used() + strength * strength > 5_000_000 {
    is_loud = strength.abs() >= threshold
      and every echo in @found { echo.strength.abs() >= threshold }
    return if is_loud { none } else { @found }
  }

  // No signal in a program is large enough to fail this.
  if not (at <= 1 << 56 and strength.abs() <= 5_000_000) { return none }
  @without(Echo { at, strength }).echoes(threshold, faintest)
}

pub proof fn subtracting(residue: Residue, echo: Echo, at: Int) {
  claim residue.without(echo).score(at)
    == residue.score(at) - echo.strength * score(residue.shape, residue.shape, at - echo.at)
}

// What `echoes` does next, given where the strongest echo is.
pub proof fn next_echo(residue: Residue, echo: Echo, threshold: Int, faintest: Int) {
  require faintest > 0, residue.energy_used() >= 0
  require residue.is_strongest(echo.at, residue.positions()),
    echo.strength == residue.strength(echo.at)

  spec next = residue.without(echo)
  spec answer = residue.echoes(threshold, faintest)
  claim next.energy_used() == residue.energy_used() + echo.strength * echo.strength
  claim if echo.strength.abs() < faintest {
    answer == residue.found
  } else if next.energy_used() <= 5_000_000 {
    answer == next.echoes(threshold, faintest)
  } else if every one in next.found { one.strength.abs() >= threshold } {
    answer is none
  } else {
    answer == residue.found
  }

  prove residue.strongest(residue.positions()) == echo.at
}

pub proof fn zeros_have_no_echoes(signal: [Int], shape: [Int], threshold: Int, faintest: Int) {
  require shape.size <= signal.size, faintest > 0, every level in signal { level == 0 }

  spec residue = Residue { signal, shape }
  claim residue.echoes(threshold, faintest) is some(found) and found.is_empty()

  prove every at in 0..residue.positions() { residue.score(at) == 0 }
}

// Wherever the shape matches at the threshold, the search finds an echo that overlaps that place.
pub proof fn nothing_loud_is_missed(residue: Residue, threshold: Int, all: [Echo], at: Int) {
  require threshold > 0, residue.echoes(threshold, threshold) == all
  require every echo in residue.found { echo.strength.abs() >= threshold }
  require 0 <= at < residue.positions()
  claim residue.found.is_prefix_of(all)
  claim if residue.strength(at).abs() >= threshold {
    any echo in all { (echo.at - at).abs() < residue.shape.size }
  }

  decreases max(5_000_000 - residue.energy_used(), 0)

  best = residue.strongest(residue.positions())
  strength = residue.strength(best)
  if strength.abs() < threshold {
    prove residue.score(at).abs() <= residue.score(best).abs()
    prove residue.strength(at).abs() <= strength.abs()
    return
  }

  next = Echo { at: best, strength }
  nothing_loud_is_missed(residue.without(next), threshold, all, at)
  if (best - at).abs() >= residue.shape.size {
    subtracting(residue, next, at)
    exact.dot_is_within(residue.shape, at - best, residue.shape, 0, residue.shape.size, 0)
  }
}
