// How fast a corner can be taken, and the radius that a speed needs.
import ./track { Banking, Corner }
import ./units { CentiG, Kmh, gravity, squared }

// The tangent of the banking, in ten-thousandths.
type Slope = Int where -2680 <= it <= 10_000

fn slope(banking: Banking) -> Slope {
  (F64(banking).to_radians().tan() * 10_000.0).round().to_int_clamped(-2680, 10_000)
}

// The physics that the code is held to: the force that slides the car up the road is no more than
// its grip times the force that presses it into the road. `speed` is squared.
pub spec fn holds(radius: Int, banking: Banking, grip: CentiG, speed: Int) -> Bool {
  weight = radius * gravity
  turning = speed * 100
  sliding = turning * 10_000 - weight * slope(banking)
  pressing = weight * 10_000 + turning * slope(banking)
  sliding * 100 <= grip * pressing
}

// The limit is v² = r · g · (μ + tan θ) / (1 − μ · tan θ), and these are its two halves.
fn support(banking: Banking, grip: CentiG) -> Int { gravity * (grip * 100 + slope(banking)) }
fn demand(banking: Banking, grip: CentiG) -> Int { 1_000_000 - grip * slope(banking) }

// The highest squared speed that the corner holds. It's none if the banking is so steep that going
// faster only presses the car harder into the road.
pub fn limit(corner: Corner, grip: CentiG) -> Int? {
  claim if result is some(highest) { highest > 1 }
  claim every speed: Int {
    if speed >= 0 {
      holds(corner.radius, corner.banking, grip, speed) == (speed <= (result else speed))
    }
  }

  claim never panics

  divisor = demand(corner.banking, grip)
  if divisor <= 0 { return none }
  corner.radius * support(corner.banking, grip) / divisor
}

// The smallest radius, in whole meters, that holds the car at this speed. It may be outside the
// range that a corner can have.
pub fn radius_for(speed: Kmh, banking: Banking, grip: CentiG) -> Int {
  claim result >= 1
  claim every radius: Int {
    if radius >= 1 {
      holds(radius, banking, grip, squared(speed)) == (radius >= result)
    }
  }

  claim never panics

  max(1, (squared(speed) * demand(banking, grip)).ceil_div(support(banking, grip)))
}
