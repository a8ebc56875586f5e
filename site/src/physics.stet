// The physics that the steps are held to, with no rounding and none of the code's arithmetic.
// Nothing here runs on the page.
import ./car { Car }
import ./grip { holds, holds_when_slower, load, sideways, weight }
import ./track { Corner }
import ./units { CentiG, gravity }

// A part of a whole, as an exact fraction.
pub spec data Share { part: Int, whole: Int }

pub spec fn Share.is_at_most(self, other: Share) -> Bool {
  @part >= 0 and @whole > 0 and other.whole > 0 and @part * other.whole <= other.part * @whole
}

// The square of what's left for braking or accelerating, which is (grip · load)² − sideways².
pub spec fn left_squared(corner: Corner, grip: CentiG, speed: Int) -> Int {
  whole = grip * load(corner.radius, corner.banking, speed)
  used = 100 * sideways(corner.radius, corner.banking, speed)
  whole * whole - used * used
}

// Whether this share of `full` is no more than the root of `square`.
pub spec fn Share.fits(self, full: Int, square: Int) -> Bool {
  opaque

  (@part * full) * (@part * full) <= @whole * @whole * square
}

// Whether a corner leaves this share of the grip that the car has on a straight. It never leaves
// more than a standing car has there.
pub spec fn leaves(corner: Corner, grip: CentiG, speed: Int, along: Share) -> Bool {
  left = min(left_squared(corner, grip, speed), left_squared(corner, grip, 0))
  holds(corner.radius, corner.banking, grip, speed)
    and along.fits(grip * weight(corner.radius, corner.banking), left)
}

// The share of an acceleration that it takes to change a squared speed by `change` over `length`
// millimeters. It follows from v² − u² = 2as.
pub spec fn share_of(acceleration: Int, length: Int, change: Int) -> Share {
  Share { part: change * 10_000_000, whole: 2 * acceleration * gravity * length }
}

// Whether the tires can change the speed by this much, while they take any corner.
pub spec fn tires_can(car: Car, length: Int, corner: Corner?, speed: Int, change: Int) -> Bool {
  along = share_of(car.grip, length, change)
  turn = corner else return along.part <= along.whole
  leaves(turn, car.grip, speed, along)
}

pub spec fn brakes_can(car: Car, length: Int, change: Int) -> Bool {
  share = share_of(car.brakes, length, change)
  share.part <= share.whole
}

// The rest are lemmas about those forces.

pub proof fn less_is_left(corner: Corner, grip: CentiG, speed: Int, along: Share, more: Share) {
  require along.is_at_most(more), leaves(corner, grip, speed, more)
  claim leaves(corner, grip, speed, along)

  spec left = min(left_squared(corner, grip, speed), left_squared(corner, grip, 0))
  less_fits(along, more, grip * weight(corner.radius, corner.banking), left, left)
}

pub proof fn less_fits(along: Share, more: Share, full: Int, square: Int, larger: Int) {
  require along.is_at_most(more), square <= larger, more.fits(full, square)
  claim along.fits(full, larger)

  mul_monotonic(
    (more.part * full) * (more.part * full),
    more.whole * more.whole * larger,
    along.whole * along.whole,
  )
}

// The load bends down as the speed rises, and the sideways force bends up.
proof fn forces_between(corner: Corner, slower: Int, faster: Int) {
  require 0 <= slower <= faster

  spec (radius, banking, rest) = (corner.radius, corner.banking, faster - slower)
  claim faster * load(radius, banking, slower)
    >= rest * load(radius, banking, 0) + slower * load(radius, banking, faster)
  claim faster * sideways(radius, banking, slower)
    <= rest * sideways(radius, banking, 0) + slower * sideways(radius, banking, faster)
}

// What's left may rise with the speed before it falls, but it never dips and recovers. That's why a
// car that's held to what it has standing never has more when it's faster.
pub proof fn never_dips(corner: Corner, grip: CentiG, slower: Int, faster: Int) {
  require 0 <= slower <= faster, holds(corner.radius, corner.banking, grip, faster)

  spec least = min(left_squared(corner, grip, 0), left_squared(corner, grip, faster))
  claim left_squared(corner, grip, slower) >= least and least >= 0

  spec (radius, banking, rest) = (corner.radius, corner.banking, faster - slower)
  spec (a, b) = (grip * load(radius, banking, 0), 100 * sideways(radius, banking, 0))
  spec (c, d) = (grip * load(radius, banking, faster), 100 * sideways(radius, banking, faster))
  spec (e, f) = (grip * load(radius, banking, slower), 100 * sideways(radius, banking, slower))
  prove b <= a
  squares_keep_order(d, c)
  if faster > 0 {
    forces_between(corner, slower, faster)
    mixes(a, b, c, d, e, f, rest, slower, least)
  }
}

// If a² − b² and c² − d² are both at least `least`, so is e² − f², where e is at least a mix of a
// and c, and f is at most the same mix of b and d.
proof fn mixes(a: Int, b: Int, c: Int, d: Int, e: Int, f: Int, m: Int, n: Int, least: Int) {
  require 0 <= b <= a, 0 <= d <= c, f >= 0, m >= 0, n >= 0, m + n > 0
  require 0 <= least <= a * a - b * b, least <= c * c - d * d
  require (m + n) * e >= m * a + n * c, (m + n) * f <= m * b + n * d
  claim e * e - f * f >= least

  crosses(a, b, c, d, least)
  squares_keep_order(m * a + n * c, (m + n) * e)
  squares_keep_order((m + n) * f, m * b + n * d)
  mul_monotonic(least, a * a - b * b, m * m)
  mul_monotonic(least, c * c - d * d, n * n)
  mul_monotonic(least, a * c - b * d, m * n)
}

// This is the term that crosses the two pairs, when their mix is squared.
proof fn crosses(a: Int, b: Int, c: Int, d: Int, least: Int) {
  require 0 <= b <= a, 0 <= d <= c, 0 <= least <= a * a - b * b, least <= c * c - d * d
  claim a * c - b * d >= least

  spec (cross, skew) = (a * c - b * d, a * d - b * c)

  // So the square of `cross` is at least that of `least`.
  prove cross * cross == (a * a - b * b) * (c * c - d * d) + skew * skew
  mul_monotonic(least, a * a - b * b, c * c - d * d)
  mul_monotonic(least, c * c - d * d, least)
  prove cross >= 0
  if cross < least { squares_keep_order(cross + 1, least) }
}

// A millionth under a speed that the corner holds, there's still a little grip left.
pub proof fn some_is_left(corner: Corner, grip: CentiG, slower: Int, faster: Int) {
  require 0 <= slower, 0 < faster, slower * 1_000_000 <= faster * 999_999
  require holds(corner.radius, corner.banking, grip, faster)

  spec (radius, banking, rest) = (corner.radius, corner.banking, faster - slower)
  spec full = grip * weight(radius, banking)
  claim left_squared(corner, grip, slower) * 8_000_000 >= full * full

  spec (a, b) = (grip * load(radius, banking, 0), 100 * sideways(radius, banking, 0))
  spec (c, d) = (grip * load(radius, banking, faster), 100 * sideways(radius, banking, faster))
  spec (e, f) = (grip * load(radius, banking, slower), 100 * sideways(radius, banking, slower))
  standing_has_plenty(corner, grip)
  holds_when_slower(radius, banking, grip, slower, faster)
  forces_between(corner, slower, faster)
  gap_shrinks_evenly(a, b, c, d, e, f, rest, slower)
}

// e² − f² is (e − f) · (e + f). The first keeps a millionth of its size, and the second most of
// its.
proof fn gap_shrinks_evenly(a: Int, b: Int, c: Int, d: Int, e: Int, f: Int, m: Int, n: Int) {
  require 0 <= b <= a, d <= c, n >= 0, 0 < m + n <= m * 1_000_000, 4 * (e + f) >= 3 * (a + b)
  require (m + n) * e >= m * a + n * c, (m + n) * f <= m * b + n * d
  claim (e * e - f * f) * 4_000_000 >= 3 * (a * a - b * b)

  cancels(a - b, (e - f) * 1_000_000, m + n)
}

// Even on the worst bank, a standing car has over 0.4 of its grip, and on none has it more than
// all.
pub proof fn standing_has_plenty(corner: Corner, grip: CentiG) {
  spec full = grip * weight(corner.radius, corner.banking)
  spec (a, b) = (
    grip * load(corner.radius, corner.banking, 0),
    100 * sideways(corner.radius, corner.banking, 0),
  )
  claim 0 <= b <= a
  claim left_squared(corner, grip, 0) <= full * full <= 6 * left_squared(corner, grip, 0)

  squares_keep_order(a, full)
  if b > 0 {
    prove 1000 * b <= 894 * a and 1000 * full <= 1036 * a
    squares_keep_order(1000 * b, 894 * a)
  } else {
    squares_keep_order(full, 2 * a)
  }
}

pub proof fn squares_keep_order(low: Int, high: Int) {
  require 0 <= low <= high
  claim low * low <= high * high
}

proof fn cancels(low: Int, high: Int, factor: Int) {
  require factor > 0, low * factor <= high * factor
  claim low <= high
}
