// The physics that the steps are held to, with no rounding and none of the code's arithmetic.
// Nothing here runs on the page.
import ./car { Car }
import ./grip { holds, load, sideways, weight }
import ./track { Corner }
import ./units { CentiG, gravity }

// A part of a whole, as an exact fraction.
pub spec data Share { part: Int, whole: Int }

pub spec fn Share.is_at_most(self, other: Share) -> Bool {
  @part >= 0 and @whole > 0 and other.whole > 0 and @part * other.whole <= other.part * @whole
}

// The square of what's left for braking or accelerating, which is (grip · load)² − sideways².
pub spec fn left_squared(corner: Corner, grip: CentiG, speed: Int) -> Int {
  whole = grip * load(corner.radius, corner.banking, speed)
  used = 100 * sideways(corner.radius, corner.banking, speed)
  whole * whole - used * used
}

// Whether this share of `full` is no more than the root of `square`.
pub spec fn Share.fits(self, full: Int, square: Int) -> Bool {
  opaque

  (@part * full) * (@part * full) <= @whole * @whole * square
}

// Whether a corner leaves this share of the grip that the car has on a straight. It never leaves
// more than a standing car has there.
pub spec fn leaves(corner: Corner, grip: CentiG, speed: Int, along: Share) -> Bool {
  left = min(left_squared(corner, grip, speed), left_squared(corner, grip, 0))
  holds(corner.radius, corner.banking, grip, speed)
    and along.fits(grip * weight(corner.radius, corner.banking), left)
}

// The share of an acceleration that it takes to change a squared speed by `change` over `length`
// millimeters. It follows from v² − u² = 2as.
pub spec fn share_of(acceleration: Int, length: Int, change: Int) -> Share {
  Share { part: change * 10_000_000, whole: 2 * acceleration * gravity * length }
}

// Whether the tires can change the speed by this much, while they take any corner.
pub spec fn tires_can(car: Car, length: Int, corner: Corner?, speed: Int, change: Int) -> Bool {
  along = share_of(car.grip, length, change)
  turn = corner else return along.part <= along.whole
  leaves(turn, car.grip, speed, along)
}

pub spec fn brakes_can(car: Car, length: Int, change: Int) -> Bool {
  share = share_of(car.brakes, length, change)
  share.part <= share.whole
}
