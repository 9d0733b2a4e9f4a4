// Turns an echo's delay into a distance along the cable. Distances count from the car's plug, so
// those in the test lead are negative.

pub type Metres = Decimal(2)

// Millions of samples a second.
pub type Rate = Decimal(3) where it > 0, "has to be above 0"

// The pulse's speed in the cable, as a share of the speed of light.
pub type Velocity = Decimal(3) where 0 < it <= 1, "has to be above 0 and at most 1"

// Decibels that the pulse loses in each metre.
pub type Loss = Decimal(3) where it >= 0, "can't be negative"

// Metres from the tester to the car's plug.
pub type Lead = Metres where 0 <= it <= 100, "has to be from 0 to 100"

pub data Cable { rate: Rate, velocity: Velocity, loss: Loss, lead: Lead = 0 }

pub data Range { near: Metres, far: Metres }

type Rounding = down | nearest | up

const light_metres_per_second = 299_792_458

// The velocity varies with the twist, the insulation and the temperature.
const velocity_tolerance_percent = 3

// Compares a distance with that of an echo that comes `delay` samples after the pulse, if the real
// velocity is `percent` of the stated one. It's negative if the distance is nearer than the echo.
//
// Out and back is 2 * (lead + cm) / 100 metres. The pulse covers 299,792,458 * velocity / 1000 *
// percent / 100 in a second, for delay / (1000 * rate) seconds. Both sides are multiplied out here.
pub spec fn Cable.compare(self, centimetres: Int, delay: Int, percent: Int) -> Int {
  2 * (@lead.units + centimetres) * 1000 * 1000 * @rate.units
    - 299_792_458 * @velocity.units * percent * max(delay, 0)
}

// An echo with this delay can't come from nearer, even if the pulse is 3% slow.
pub spec fn Cable.is_before(self, distance: Metres, delay: Int) -> Bool {
  @compare(distance.units, delay, 97) <= 0
}

// An echo with this delay comes from within the range, if the velocity is at most 3% off.
pub spec fn Cable.covers(self, range: Range, delay: Int) -> Bool {
  @is_before(range.near, delay) and @compare(range.far.units, delay, 103) >= 0
}

// The distance of an echo that comes `delay` samples after the pulse.
pub fn Cable.distance(self, delay: Int) -> Metres {
  claim @compare(result.units - 1, delay, 100) < 0 < @compare(result.units + 1, delay, 100)

  @scaled(delay, 100, :nearest)
}

// The distances that an echo could have come from, if its delay is between these two.
pub fn Cable.range(self, earliest: Int, latest: Int) -> Range {
  claim every delay in earliest..=latest { @covers(result, delay) }

  // A centimetre less at either end wouldn't do.
  claim @is_before(result.near, earliest), @compare(result.near.units + 1, earliest, 97) > 0
  claim @compare(result.far.units - 1, latest, 103) < 0

  Range {
    near: @scaled(earliest, 100 - velocity_tolerance_percent, :down),
    far: @scaled(latest, 100 + velocity_tolerance_percent, :up),
  }
}

// The pulse goes there and back, so it gets half as far as it travels. An echo that seems to come
// before the pulse is at the tester.
fn Cable.scaled(self, delay: Int, percent: Int, rounding: Rounding) -> Metres {
  // The rate's units are thousands of samples a second, and the velocity's are thousandths.
  travelled = i128(max(delay, 0)) * light_metres_per_second * @velocity.units * percent
  divisor = i128(@rate.units) * 2_000_000
  bias = match rounding {
    :down => 0
    :up => divisor - 1
    :nearest => divisor / 2
  }

  Metres.units(Int((travelled + bias) / divisor) - @lead.units)
}

// The share of the pulse's height that survives the trip to this distance and back.
pub fn Cable.round_trip_share(self, distance: Metres) -> F64 {
  decibels = 2.0 * (F64(@loss.units) / 1000.0) * (F64(@lead.units + distance.units) / 100.0)
  F64(10.0).pow(-decibels / 20.0)
}

// The distance at which `round_trip_share` falls to `share`, or none if it never does.
pub fn Cable.fades_at(self, share: F64) -> Metres? {
  require 0.0 < share <= 1.0

  if @loss == 0 { return none }
  decibels = -20.0 * share.log10()
  from_tester = Metres.from_float(decibels / (2.0 * F64(@loss.units) / 1000.0), :down)
    else panic("even the least loss uses up any share within range")
  from_tester - @lead
}

pub fn Range.has(self, distance: Metres) -> Bool { @near <= distance <= @far }
