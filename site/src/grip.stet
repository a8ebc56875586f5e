// How fast a corner can be taken, and the radius that a speed needs.
import ./car { Car }
import ./track { Banking, Corner, Radius }
import ./units { CentiG, Kmh, Squared, gravity, squared }

// The tangent of the banking, in ten-thousandths. It's how far the road rises over 10,000 of level
// ground, where its width along the surface is the secant.
pub type Slope = Int where -2680 <= it <= 10_000
pub type Width = Int where 10_000 <= it <= 14_142

pub fn slope(banking: Banking) -> Slope {
  (F64(banking).to_radians().tan() * 10_000.0).round().to_int_clamped(-2680, 10_000)
}

// This is Pythagoras, to the nearest whole number.
pub fn width(banking: Banking) -> Width {
  claim if slope(banking) == 0 { result == 10_000 }
  claim if slope(banking) < 0 { result <= 10_353 }

  ((4 * (10_000 * 10_000 + slope(banking) * slope(banking))).isqrt() + 1) / 2
}

// The physics that the code is held to. Forces are counted in a unit that keeps them whole, of
// which this many make the car's weight. Speeds are squared.
pub spec fn weight(radius: Int, banking: Banking) -> Int { radius * gravity * width(banking) }

// Without downforce, what presses the car into the road is g · cos θ + (v² / r) · sin θ, up to 2 g.
pub spec fn load(radius: Int, banking: Banking, speed: Int) -> Int {
  min(radius * gravity * 10_000 + speed * 100 * slope(banking), 2 * weight(radius, banking))
}

// The force that slides it up the road is (v² / r) · cos θ − g · sin θ. It never slides down.
pub spec fn sideways(radius: Int, banking: Banking, speed: Int) -> Int {
  max(speed * 100 * 10_000 - radius * gravity * slope(banking), 0)
}

// For downforce to be whole too, each of those units is cut into this many parts.
pub spec fn parts(car: Car) -> Int { car.mass * 2000 * 2000 }

// Downforce is g · (downforce / mass) · (v / 200 km/h)², up to 3 g. `parts` of these make 1 g.
pub spec fn downforce(car: Car, speed: Int) -> Int { min(car.downforce * speed, 3 * parts(car)) }

// The load with the downforce of the speed `air` added, in parts.
pub spec fn whole_load(radius: Int, banking: Banking, car: Car, speed: Int, air: Int) -> Int {
  load(radius, banking, speed) * parts(car) + weight(radius, banking) * downforce(car, air)
}

pub spec fn holds(radius: Int, banking: Banking, car: Car, speed: Int) -> Bool {
  opaque

  100 * sideways(radius, banking, speed) * parts(car)
    <= car.grip * whole_load(radius, banking, car, speed, speed)
}

// With no downforce, a corner holds a speed if v² · demand ≤ r · support. Each g of downforce adds
// `wings` to the support.
data Bound { demand: Int, support: Int, wings: Int }
  where -500_000_000 <= demand <= 500_000_000
    and 1_000_000_000 <= support <= 100_000_000_000_000
    and 0 < wings <= 10_000_000_000_000

// Under the cap on the load, it's v² · (1 − μ · tan θ) ≤ r · g · (μ + tan θ). On a steep bank the
// demand isn't positive, and only the cap sets a limit.
fn under_cap(banking: Banking, grip: CentiG) -> Bound {
  Bound {
    demand: 100 * (1_000_000 - grip * slope(banking)),
    support: 100 * gravity * (grip * 100 + slope(banking)),
    wings: gravity * grip * width(banking),
  }
}

// At the cap, it's v² ≤ r · g · (tan θ + 2μ / cos θ).
fn at_cap(banking: Banking, grip: CentiG) -> Bound {
  Bound {
    demand: 100_000_000,
    support: gravity * (2 * grip * width(banking) + 100 * slope(banking)),
    wings: gravity * grip * width(banking),
  }
}

spec fn Bound.holds(self, radius: Int, car: Car, speed: Int) -> Bool {
  opaque

  speed * @demand * parts(car) <= radius * (@support * parts(car) + @wings * downforce(car, speed))
}

// A corner holds a speed just when it's under both bounds.
proof fn holds_under_both(radius: Int, banking: Banking, car: Car, speed: Int) {
  require radius >= 1, speed >= 0
  claim holds(radius, banking, car, speed)
    == (under_cap(banking, car.grip).holds(radius, car, speed)
      and at_cap(banking, car.grip).holds(radius, car, speed))

  spec sliding = 100 * (speed * 100 * 10_000 - radius * gravity * slope(banking)) * parts(car)
  spec wings = car.grip * weight(radius, banking) * downforce(car, speed)
  spec free = radius * gravity * 10_000 + speed * 100 * slope(banking)
  spec (capped, scale) = (2 * weight(radius, banking), car.grip * parts(car))
  prove under_cap(banking, car.grip).holds(radius, car, speed) == (sliding <= free * scale + wings)
  prove at_cap(banking, car.grip).holds(radius, car, speed) == (sliding <= capped * scale + wings)
  mul_monotonic(min(free, capped), max(free, capped), scale)
  if speed * 100 * 10_000 < radius * gravity * slope(banking) {
    mul_nonnegative(car.grip * weight(radius, banking), downforce(car, speed))
  }
}

// The highest speed under the bound, or none if every speed is.
fn Bound.highest(self, radius: Radius, car: Car) -> Int? {
  claim (result is none) == (@demand <= 0)
  claim every speed: Int {
    if speed >= 0 { @holds(radius, car, speed) == (speed <= (result else speed)) }
  }

  claim (result else 2) > 1
  claim never panics

  prove every speed: Int {
    if speed >= 0 {
      @holds(radius, car, speed)
        == (speed * @demand <= radius * (@support + 3 * @wings)
          and speed * (@demand * parts(car) - radius * @wings * car.downforce)
            <= radius * @support * parts(car))
    }
  } by {
    if speed >= 0 { under_both_downforces(self, radius, car, speed) }
  }

  if @demand <= 0 { return none }
  at_most_downforce = radius * (@support + 3 * @wings) / @demand

  // Until it's capped, downforce grows with v² as the demand does, and so takes some of that away.
  demand = i128(@demand) * car.parts() - i128(radius * @wings) * car.downforce
  if demand <= 0 { return at_most_downforce }
  Int(min(i128(radius * @support) * car.parts() / demand, at_most_downforce))
}

proof fn under_both_downforces(bound: Bound, radius: Radius, car: Car, speed: Int) {
  require speed >= 0

  spec (demand, support, wings) = (bound.demand, radius * bound.support, radius * bound.wings)
  claim bound.holds(radius, car, speed)
    == (speed * demand <= support + 3 * wings
      and speed * (demand * parts(car) - wings * car.downforce) <= support * parts(car))

  unfold bound.holds(radius, car, speed)
  mul_monotonic(downforce(car, speed), car.downforce * speed, wings)
  mul_monotonic(downforce(car, speed), 3 * parts(car), wings)
  if speed * demand <= support + 3 * wings {
    mul_monotonic(speed * demand, support + 3 * wings, parts(car))
  } else {
    mul_monotonic(support + 3 * wings + 1, speed * demand, parts(car))
  }
}

// The highest squared speed that the corner holds.
pub fn limit(corner: Corner, car: Car) -> Int {
  claim result > 1
  claim every speed: Int {
    if speed >= 0 {
      holds(corner.radius, corner.banking, car, speed) == (speed <= result)
    }
  }

  claim never panics

  prove every speed: Int {
    if speed >= 0 {
      holds(corner.radius, corner.banking, car, speed)
        == (under_cap(corner.banking, car.grip).holds(corner.radius, car, speed)
          and at_cap(corner.banking, car.grip).holds(corner.radius, car, speed))
    }
  } by {
    if speed >= 0 { holds_under_both(corner.radius, corner.banking, car, speed) }
  }

  capped = at_cap(corner.banking, car.grip).highest(corner.radius, car) else never
  min(under_cap(corner.banking, car.grip).highest(corner.radius, car) else capped, capped)
}

// The smallest radius that puts a speed under the bound.
fn Bound.tightest(self, speed: Squared, car: Car) -> Int {
  claim every radius: Int { @holds(radius, car, speed) == (radius >= result) }
  claim never panics

  support = i128(@support) * car.parts() + i128(@wings) * car.downforce_at(speed)
  Int((i128(speed * @demand) * car.parts() + support - 1).floor_div(support))
}

// The smallest radius, in whole meters, that holds the car at this speed. It may be outside the
// range that a corner can have.
pub fn radius_for(speed: Kmh, banking: Banking, car: Car) -> Int {
  claim result >= 1
  claim every radius: Int {
    if radius >= 1 {
      holds(radius, banking, car, squared(speed)) == (radius >= result)
    }
  }

  claim never panics

  uncapped = under_cap(banking, car.grip).tightest(squared(speed), car)
  capped = at_cap(banking, car.grip).tightest(squared(speed), car)
  prove every radius: Int {
    if radius >= 1 {
      holds(radius, banking, car, squared(speed)) == (radius >= uncapped and radius >= capped)
    }
  } by {
    if radius >= 1 { holds_under_both(radius, banking, car, squared(speed)) }
  }

  max(1, max(uncapped, capped))
}
