// A real echo falls between two samples, and is blurred by the cable, so subtracting the pulse's
// shape leaves scraps that are found as further echoes. This gathers them up again.
import ./echoes { Echo }

// What came back from one place in the cable.
pub data Reflection {
  echo: Echo,      // The first to be subtracted, which gives the position and the polarity.
  strength: Size,  // The size of that echo and its scraps of the same polarity, in thousandths.
  earliest: Int,   // The samples between which it may really start.
  latest: Int,
  opposed: Int = 0,  // The size of its scraps of the other polarity.
}

// A place blocks the cable if it returns this share of what reaches it.
pub const blocking_share = 0.5

pub spec fn Reflection.covers(self, at: Int) -> Bool { @earliest <= at <= @latest }

// It allows for its echo to be off by half of the pulse's width and a sample, either way.
pub spec fn Reflection.has_margin(self, pulse_width: Int) -> Bool {
  @covers(@echo.at - pulse_width / 2 - 1) and @covers(@echo.at + pulse_width / 2 + 1)
}

// An echo of the other polarity is only a scrap if it's this many times weaker.
const scrap_ratio = 3

// Takes echoes in the order that they were subtracted, and returns reflections in order of time.
pub fn gather(echoes: [Echo], pulse_width: Size) -> List<Reflection> {
  claim result.is_empty() == echoes.is_empty()
  claim every one in result { echoes.has(one.echo) and one.has_margin(pulse_width) }

  // No echo is lost.
  claim every echo in echoes {
    any one in result { one.covers(echo.at) }
  }

  var found = List<Reflection>()
  for echo in echoes {
    if found.find_where(one => is_scrap_of(echo, one.echo, pulse_width)) is some(owner) {
      found[owner].absorb(echo)
    } else {
      found.push(Reflection(echo, pulse_width))
    }
  }

  found.sorted_by(one => one.echo.at)
}

pub fn Reflection.new(echo: Echo, pulse_width: Size) -> Reflection {
  margin = pulse_width / 2 + 1
  Reflection {
    echo,
    strength: echo.strength.abs(),
    earliest: echo.at - margin,
    latest: echo.at + margin,
  }
}

// Whether two echoes are too close together for a pulse of this width to tell their places apart.
pub fn are_close(a: Echo, b: Echo, pulse_width: Size) -> Bool {
  (a.at - b.at).abs() <= pulse_width + 1
}

// Whether a change has the place and the polarity that the loss of the reference's echo would have.
pub fn Reflection.opposes(self, original: Reflection, pulse_width: Size) -> Bool {
  (@echo.at - original.echo.at).abs() <= pulse_width / 4 + 1
    and @echo.polarity() != original.echo.polarity()
}

// Whether it has the strength too, to within a quarter.
pub fn Reflection.cancels(self, original: Reflection, pulse_width: Size) -> Bool {
  @opposes(original, pulse_width) and (@strength - original.strength).abs() <= original.strength / 4
}

// Whether it has the place and the polarity, but is too weak.
pub fn Reflection.weakens(self, original: Reflection, pulse_width: Size) -> Bool {
  @opposes(original, pulse_width)
    and @strength < original.strength
    and not @cancels(original, pulse_width)
}

fn is_scrap_of(echo: Echo, main: Echo, pulse_width: Size) -> Bool {
  is_faint = scrap_ratio * echo.strength.abs() <= main.strength.abs()
  are_close(echo, main, pulse_width) and (is_faint or echo.polarity() == main.polarity())
}

// A scrap could be a second fault close by, so the reflection grows to cover it.
fn Reflection.absorb(edit self, scrap: Echo) {
  if scrap.polarity() == @echo.polarity() {
    @strength += scrap.strength.abs()
  } else {
    @opposed += scrap.strength.abs()
  }

  @earliest = min(@earliest, scrap.at)
  @latest = max(@latest, scrap.at)
}
