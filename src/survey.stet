// What the reference says about the healthy cable: where its splices dim the pulse, and where an
// open or shorted end stops it.
import ./cable { Metres }
import ./echoes { Echo, Threshold }
import ./faults { Setup }
import ./reflections { Reflection }

pub type Survey {
  pub readonly reflections: List<Reflection>,  // All of the reference's own, in order of time.
  pub readonly end: Reflection?,               // The first that blocks the cable.
  splices: List<Splice>,                       // Those from the pulse's start up to the end.
}

// Anything in the healthy cable that returns a part of the pulse, and lets the rest through.
data Splice {
  reflection: Reflection,
  full_echo: F64,  // How strong its echo would be if it returned all that reaches it.
}

// What's left of a strength after it passes the splice, out and back. Dividing last keeps round
// figures exact, so that a fault that returns just half is still a full one.
fn Splice.dim(self, strength: F64) -> F64 {
  passed = @full_echo - F64(@reflection.strength)
  strength * passed * passed / (@full_echo * @full_echo)
}

pub fn Survey.new(healthy: [Reflection], setup: Setup) -> Survey {
  var survey = Survey { reflections: healthy, end: none, splices: [] }
  for reflection in healthy {
    full_echo = survey.strength_at(reflection.echo, setup) * setup.round_trip_share(reflection)
    if F64(reflection.strength) / full_echo >= faults.blocking_share {
      survey.end = reflection
      break
    }

    if reflection.echo.at >= setup.pulse.start {
      survey.splices.push(Splice { reflection, full_echo })
    }
  }

  survey
}

// The thousandths of the pulse that the splices leave for an echo. One that's too close to be told
// from the echo's own place doesn't dim it.
pub fn Survey.strength_at(self, echo: Echo, setup: Setup) -> F64 {
  var strength = F64(echoes.full_strength)
  for splice in @splices {
    own = splice.reflection.echo
    if own.at < echo.at and not reflections.are_close(own, echo, setup.pulse.width) {
      strength = splice.dim(strength)
    }
  }

  strength
}

// The first distance at which the splices and the cable's loss could put a full break under the
// threshold, or none if they never do. Each splice counts from the near end of its range.
pub fn Survey.fades_at(self, threshold: Threshold, setup: Setup) -> Metres? {
  needed = F64(threshold) / faults.blocking_share
  var strength = F64(echoes.full_strength)
  var distance = setup.cable.fades_at(needed / strength)
  for splice in @splices.sorted_by(one => one.reflection.earliest) {
    near = setup.range(splice.reflection).near
    if distance is some(faded) and faded < near { break }
    strength = splice.dim(strength)
    if strength < needed { return near }
    distance = setup.cable.fades_at(needed / strength).map(faded => max(faded, near))
  }

  distance
}
