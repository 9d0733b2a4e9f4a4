// What the reference says about the cable: where its own echoes dim the pulse, and where an open or
// shorted end stops it.
part proofs/survey

import ./cable { Metres }
import ./echoes { Echo, Threshold }
import ./reflections { Reflection, blocking_share }
import ./setup { Setup }

pub type Survey {
  pub readonly reflections: List<Reflection>,  // All of the reference's own, in order of time.
  pub readonly end: Reflection?,               // The first that blocks the cable.
  counted: List<CountedEcho>,                  // Those from the pulse's start up to the end.
}

// Anything in the reference that returns a part of the pulse, and lets the rest through.
data CountedEcho {
  reflection: Reflection,
  full_echo: F64,  // How strong its echo would be if it returned all that reaches it.
}

// What's left of a strength after it passes this place, out and back. Dividing last keeps round
// figures exact, so that a fault that returns just half is still a full one.
fn CountedEcho.dim(self, strength: F64) -> F64 {
  passed = @full_echo - F64(@reflection.strength)
  strength * passed * passed / (@full_echo * @full_echo)
}

// The reverse of `dim`.
fn CountedEcho.undim(self, strength: F64) -> F64 {
  passed = @full_echo - F64(@reflection.strength)
  strength * @full_echo * @full_echo / (passed * passed)
}

// It doesn't dim an echo that's too close to be told from its own place.
fn CountedEcho.dims(self, echo: Echo, setup: Setup) -> Bool {
  own = @reflection.echo
  own.at < echo.at and not reflections.are_close(own, echo, setup.pulse.width)
}

// It's taken for a splice, where a branch leaves, if it returns a tenth or more of what reaches it.
fn CountedEcho.is_splice(self) -> Bool { 10.0 * F64(@reflection.strength) >= @full_echo }

pub spec fn Survey.allows_for(self, one: Reflection, so_far: [Reflection], setup: Setup) -> Bool {
  one.echo.at < setup.pulse.start
    or (any counted in @counted { counted.reflection == one })
    or (@end is some(end) and so_far.has(end))
}

pub fn Survey.new(own: [Reflection], setup: Setup) -> Survey {
  // Every reflection from the pulse's start on is counted, or else it's the end or behind it.
  claim every index, one in own { result.allows_for(one, own[..=index], setup) }

  var survey = Survey { reflections: own, end: none, counted: [] }
  for reflection in own {
    full_echo = survey.strength_at(reflection.echo, setup) * setup.round_trip_share(reflection)
    if F64(reflection.strength) / full_echo >= blocking_share {
      survey.end = reflection
      break
    }

    if reflection.echo.at >= setup.pulse.start {
      survey.counted.push(CountedEcho { reflection, full_echo })
    }
  }

  survey
}

// The thousandths of the pulse that the counted echoes leave for this one, apart from any splices
// that are `lost`.
pub fn Survey.strength_at(self, echo: Echo, setup: Setup, lost: [Echo] = []) -> F64 {
  var strength = F64(echoes.full_strength)
  for one in @counted {
    if one.dims(echo, setup) and not lost.has(one.reflection.echo) { strength = one.dim(strength) }
  }

  strength
}

// How strong one of the reference's echoes would be without the splices that are `lost`, or none if
// they didn't dim it.
pub fn Survey.undimmed(self, original: Reflection, lost: [Echo], setup: Setup) -> F64? {
  var strength: F64? = none
  for one in @counted {
    if one.dims(original.echo, setup) and lost.has(one.reflection.echo) {
      strength = one.undim(strength else F64(original.strength))
    }
  }

  strength
}

// Whether all of a reflection lies behind the open or shorted end.
pub fn Survey.is_past_end(self, one: Reflection) -> Bool {
  @end is some(end) and one.earliest > end.latest
}

// A change is close to one of the reference's own echoes.
pub spec fn Survey.has_echo_at(self, change: Reflection, setup: Setup) -> Bool {
  any original in @reflections {
    (change.echo.at - original.echo.at).abs() <= setup.pulse.width + 1
  }
}

// Those of these reflections that come from a splice.
pub fn Survey.splices_among(self, own: [Reflection]) -> List<Reflection> {
  splices = @counted.filter(one => one.is_splice())
  own.filter(one => splices.any(splice => splice.reflection.echo == one.echo))
}

// Whether an echo is too close to a splice's to tell if it comes from before that or behind it.
pub fn Survey.is_at_splice(self, echo: Echo, setup: Setup) -> Bool {
  @counted.any(
    one => reflections.are_close(one.reflection.echo, echo, setup.pulse.width) and one.is_splice()
  )
}

// The thousandths of the pulse that are left behind all of these.
spec fn left_behind(counted: [CountedEcho]) -> F64 {
  last = counted.last() else return 1000.0
  last.dim(left_behind(counted[..counted.size - 1]))
}

// Its range begins at this distance or before it.
spec fn CountedEcho.may_precede(self, distance: Metres, setup: Setup) -> Bool {
  setup.cable.compare(distance.units + 1, @reflection.earliest - setup.pulse.start, 97) > 0
}

// What's left is at least twice the threshold, and the cable's loss doesn't take it under that by
// this distance. A break returns at least half, so it reaches the threshold.
spec fn is_enough(left: F64, distance: Metres, threshold: Threshold, setup: Setup) -> Bool {
  needed = 2.0 * F64(threshold)
  not (left < needed)
    and 0.0 < needed / left <= 1.0
    and if setup.cable.fades_at(needed / left) returns some(faded) { distance < faded }
}

// A full break at this distance would show, behind all the counted echoes that may be before it.
pub spec fn Survey.shows_break(self, distance: Metres, threshold: Threshold, setup: Setup) -> Bool {
  opaque

  passed = @nearest_first().filter(one => one.may_precede(distance, setup))
  is_enough(left_behind(passed), distance, threshold, setup)
}

// The first distance at which the counted echoes and the cable's loss could put a full break under
// the threshold, or none if they never do. Each echo counts from the near end of its range.
pub fn Survey.fades_at(self, threshold: Threshold, setup: Setup) -> Metres? {
  claim every place: Metres {
    if result is none or (result is some(limit) and place < limit) {
      @shows_break(place, threshold, setup)
    }
  }

  needed = F64(threshold) / blocking_share
  var strength = F64(echoes.full_strength)
  var distance = setup.cable.fades_at(needed / strength)
  in_order = @nearest_first()
  for count, one in in_order {
    invariant identical(strength, left_behind(in_order[..count]))
    invariant every place: Metres {
      if count > 0 and not in_order[count - 1].may_precede(place, setup) {
        @shows_break(place, threshold, setup)
      } else if distance is none or (distance is some(limit) and place < limit) {
        is_enough(strength, place, threshold, setup)
      } else {
        true
      }
    }

    near = setup.range(one.reflection).near
    prove every place: Metres { one.may_precede(place, setup) == (near <= place) }
    proof between_echoes(self, in_order, count, threshold, setup)
    if distance is some(faded) and faded < near { return distance }
    strength = one.dim(strength)
    if strength < needed { return near }
    distance = setup.cable.fades_at(needed / strength).map(faded => max(faded, near))
  }

  proof between_echoes(self, in_order, in_order.size, threshold, setup)
  distance
}

fn Survey.nearest_first(self) -> List<CountedEcho> {
  claim never panics
  claim result.size == @counted.size,
    every counted in @counted {
      any one in result { identical(one, counted) }
    }

  claim every late, one in result {
    every early in 0..late { result[early].reflection.earliest <= one.reflection.earliest }
  }

  @counted.sorted_by(one => one.reflection.earliest)
}
