// How fast a corner can be taken, and the radius that a speed needs.
import ./track { Banking, Corner }
import ./units { CentiG, Kmh, gravity, squared }

// The tangent of the banking, in ten-thousandths. It's how far the road rises over 10,000 of level
// ground, where its width along the surface is the secant.
pub type Slope = Int where -2680 <= it <= 10_000
pub type Width = Int where 10_000 <= it <= 14_142

pub fn slope(banking: Banking) -> Slope {
  (F64(banking).to_radians().tan() * 10_000.0).round().to_int_clamped(-2680, 10_000)
}

// This is Pythagoras, to the nearest whole number.
pub fn width(banking: Banking) -> Width {
  claim if slope(banking) == 0 { result == 10_000 }
  claim if slope(banking) < 0 { result <= 10_353 }

  ((4 * (10_000 * 10_000 + slope(banking) * slope(banking))).isqrt() + 1) / 2
}

// The physics that the code is held to. Forces are counted in a unit that keeps them whole, of
// which this many make the car's weight. Speeds are squared.
pub spec fn weight(radius: Int, banking: Banking) -> Int { radius * gravity * width(banking) }

// The force that presses the car into the road is g · cos θ + (v² / r) · sin θ, up to 2 g.
pub spec fn load(radius: Int, banking: Banking, speed: Int) -> Int {
  min(radius * gravity * 10_000 + speed * 100 * slope(banking), 2 * weight(radius, banking))
}

// The force that slides it up the road is (v² / r) · cos θ − g · sin θ. It never slides down.
pub spec fn sideways(radius: Int, banking: Banking, speed: Int) -> Int {
  max(speed * 100 * 10_000 - radius * gravity * slope(banking), 0)
}

pub spec fn holds(radius: Int, banking: Banking, grip: CentiG, speed: Int) -> Bool {
  sideways(radius, banking, speed) * 100 <= grip * load(radius, banking, speed)
}

// Under the cap on the load, the limit is v² = r · g · (μ + tan θ) / (1 − μ · tan θ), and these are
// its two halves. On a steep bank the second isn't positive, and only the cap sets a limit.
fn support(banking: Banking, grip: CentiG) -> Int { gravity * (grip * 100 + slope(banking)) }
fn demand(banking: Banking, grip: CentiG) -> Int { 1_000_000 - grip * slope(banking) }

// At the cap, the limit is v² = r · g · (tan θ + 2μ / cos θ).
fn capped_support(banking: Banking, grip: CentiG) -> Int {
  gravity * (2 * grip * width(banking) + 100 * slope(banking))
}

const capped_demand = 100_000_000

// A corner holds a speed just when it's under both limits.
proof fn holds_under_both(radius: Int, banking: Banking, grip: CentiG, speed: Int) {
  require radius >= 1, speed >= 0
  claim holds(radius, banking, grip, speed)
    == (speed * demand(banking, grip) <= radius * support(banking, grip)
      and speed * capped_demand <= radius * capped_support(banking, grip))
}

pub proof fn holds_when_slower(
  radius: Int,
  banking: Banking,
  grip: CentiG,
  slower: Int,
  faster: Int,
) {
  require radius >= 1, 0 <= slower <= faster, holds(radius, banking, grip, faster)
  claim holds(radius, banking, grip, slower)

  holds_under_both(radius, banking, grip, slower)
  holds_under_both(radius, banking, grip, faster)
}

// The highest squared speed that the corner holds.
pub fn limit(corner: Corner, grip: CentiG) -> Int {
  claim result > 1
  claim every speed: Int {
    if speed >= 0 {
      holds(corner.radius, corner.banking, grip, speed) == (speed <= result)
    }
  }

  claim never panics

  prove every speed: Int {
    if speed >= 0 {
      holds(corner.radius, corner.banking, grip, speed)
        == (speed * demand(corner.banking, grip) <= corner.radius * support(corner.banking, grip)
          and speed * capped_demand <= corner.radius * capped_support(corner.banking, grip))
    }
  } by {
    if speed >= 0 { holds_under_both(corner.radius, corner.banking, grip, speed) }
  }

  capped = corner.radius * capped_support(corner.banking, grip) / capped_demand
  divisor = demand(corner.banking, grip)
  if divisor <= 0 { return capped }
  min(corner.radius * support(corner.banking, grip) / divisor, capped)
}

// The smallest radius, in whole meters, that holds the car at this speed. It may be outside the
// range that a corner can have.
pub fn radius_for(speed: Kmh, banking: Banking, grip: CentiG) -> Int {
  claim result >= 1
  claim every radius: Int {
    if radius >= 1 {
      holds(radius, banking, grip, squared(speed)) == (radius >= result)
    }
  }

  claim never panics

  uncapped = (squared(speed) * demand(banking, grip)).ceil_div(support(banking, grip))
  capped = (squared(speed) * capped_demand).ceil_div(capped_support(banking, grip))
  prove every radius: Int {
    if radius >= 1 {
      holds(radius, banking, grip, squared(speed)) == (radius >= uncapped and radius >= capped)
    }
  } by {
    if radius >= 1 { holds_under_both(radius, banking, grip, squared(speed)) }
  }

  max(1, max(uncapped, capped))
}
