// The physics that the steps are held to, with no rounding and none of the code's arithmetic.
// Nothing here runs on the page.
import ./car { Car }
import ./units { gravity }

// A part of a whole, as an exact fraction.
pub spec data Share { part: Int, whole: Int }

pub spec fn Share.is_at_most(self, other: Share) -> Bool {
  @part >= 0 and @whole > 0 and other.whole > 0 and @part * other.whole <= other.part * @whole
}

// The friction circle: the squares of the two shares add up to one at most.
pub spec fn is_in_circle(along: Share, across: Share) -> Bool {
  opaque

  (x, y) = (along.part * across.whole, across.part * along.whole)
  radius = along.whole * across.whole
  x * x + y * y <= radius * radius
}

// The share of an acceleration that it takes to change a squared speed by `change` over `length`
// millimeters. It follows from v² − u² = 2as.
pub spec fn share_of(acceleration: Int, length: Int, change: Int) -> Share {
  Share { part: change * 10_000_000, whole: 2 * acceleration * gravity * length }
}

// Whether the tires can change the speed by this much while they turn the car. `limit` is the
// corner's, if there is one.
pub spec fn tires_can(car: Car, length: Int, limit: Int?, speed: Int, change: Int) -> Bool {
  along = share_of(car.grip, length, change)
  highest = limit else return along.part <= along.whole
  is_in_circle(along, Share { part: speed, whole: highest })
}

pub spec fn brakes_can(car: Car, length: Int, change: Int) -> Bool {
  share = share_of(car.brakes, length, change)
  share.part <= share.whole
}

pub proof fn less_stays_in_circle(along: Share, across: Share, more: Share, wider: Share) {
  require along.is_at_most(more), across.is_at_most(wider), is_in_circle(more, wider)
  claim is_in_circle(along, across)

  // Scaled so that the two circles are the same size, each coordinate is no greater.
  spec (x, y) = (along.part * across.whole, across.part * along.whole)
  spec (far_x, far_y) = (more.part * wider.whole, wider.part * more.whole)
  spec (radius, far_radius) = (along.whole * across.whole, more.whole * wider.whole)
  scales_down(x, y, radius, far_x, far_y, far_radius)
}

proof fn scales_down(x: Int, y: Int, radius: Int, far_x: Int, far_y: Int, far_radius: Int) {
  require x >= 0, y >= 0, radius > 0, far_radius > 0
  require x * far_radius <= far_x * radius, y * far_radius <= far_y * radius
  require far_x * far_x + far_y * far_y <= far_radius * far_radius
  claim x * x + y * y <= radius * radius

  squares_keep_order(x * far_radius, far_x * radius)
  squares_keep_order(y * far_radius, far_y * radius)
  mul_monotonic(far_x * far_x + far_y * far_y, far_radius * far_radius, radius * radius)
}

proof fn squares_keep_order(low: Int, high: Int) {
  require 0 <= low <= high
  claim low * low <= high * high
}
