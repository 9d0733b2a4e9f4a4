// Before the pulse is sent, the difference between two traces holds only noise.
import ./echoes { Threshold }
import ./signal { Signal }
import ./template { Template }

// How many samples are read at a time.
const stretch_size = 4096

// The strength of an echo that the noise in the first `size` levels could fake. It reads them all.
pub fn strength<S: Signal>(difference: S, size: Size, pulse: Template) -> Int {
  require size > 0

  var energy = 0.0
  for at in 0..size by 16 * stretch_size {
    for level in difference.levels(at, min(at + 16 * stretch_size, size)) {
      energy += F64(level) * F64(level)
    }
  }

  fake_strength(energy, size, pulse).to_int() else panic("a pulse has energy, and a lead-in")
}

// Returns `strength`, or none if that's under the threshold. That case is far quicker, since quiet
// stretches needn't be read.
pub fn strength_if_reported<S: Signal>(
  difference: S,
  size: Size,
  pulse: Template,
  threshold: Threshold,
) -> Int? {
  require size > 0

  // One thousandth is far more than rounding can add.
  if is_under(difference, 0, size, pulse, threshold - 1) { return none }

  found = strength(difference, size, pulse)
  if found >= threshold { found } else { none }
}

// If this is true, the noise in the stretch is under the limit. It's only read where it may be
// loud.
fn is_under<S: Signal>(difference: S, start: Size, end: Size, pulse: Template, limit: Int) -> Bool {
  size = end - start
  norm = F64(difference.max_norm(start, end, size))
  if fake_strength(norm * norm, size, pulse) < F64(limit) { return true }
  if size <= stretch_size {
    energy = template.energy(difference.levels(start, end))
    return fake_strength(F64(energy), size, pulse) < F64(limit)
  }

  middle = start + size / 2
  is_under(difference, start, middle, pulse, limit)
    and is_under(difference, middle, end, pulse, limit)
}

// The strength of an echo at four standard deviations of the noise, which it reaches at about one
// position in 16,000.
fn fake_strength(energy: F64, size: Size, pulse: Template) -> F64 {
  variance = energy / F64(size)
  4.0 * (variance / F64(pulse.energy)).sqrt() * F64(echoes.full_strength)
}
