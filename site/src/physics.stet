// The physics that the steps are held to, with no rounding and none of the code's arithmetic.
// Nothing here runs on the page.
import ./car { Car }
import ./grip { downforce, holds, load, parts, sideways, weight, whole_load }
import ./track { Corner }
import ./units { gravity }

// A part of a whole, as an exact fraction.
pub spec data Share { part: Int, whole: Int }

pub spec fn Share.is_at_most(self, other: Share) -> Bool {
  @part >= 0 and @whole > 0 and other.whole > 0 and @part * other.whole <= other.part * @whole
}

// The grip that a car has standing on a straight, in the parts that a corner's forces are counted
// in.
pub spec fn full_grip(corner: Corner, car: Car) -> Int {
  car.grip * weight(corner.radius, corner.banking) * parts(car)
}

// This is grip · load, with the downforce of the speed `air`.
pub spec fn whole_grip(corner: Corner, car: Car, speed: Int, air: Int) -> Int {
  car.grip * whole_load(corner.radius, corner.banking, car, speed, air)
}

pub spec fn used_grip(corner: Corner, car: Car, speed: Int) -> Int {
  100 * sideways(corner.radius, corner.banking, speed) * parts(car)
}

// The square of what's left for braking or accelerating, which is (grip · load)² − sideways².
pub spec fn left_squared(corner: Corner, car: Car, speed: Int, air: Int) -> Int {
  (whole, used) = (whole_grip(corner, car, speed, air), used_grip(corner, car, speed))
  whole * whole - used * used
}

// A car never has more than it would standing there, with the downforce of its present speed.
pub spec fn usable_squared(corner: Corner, car: Car, speed: Int) -> Int {
  min(left_squared(corner, car, speed, speed), left_squared(corner, car, 0, speed))
}

// Whether this share of `full` is no more than the root of `square`.
pub spec fn Share.fits(self, full: Int, square: Int) -> Bool {
  opaque

  (@part * full) * (@part * full) <= @whole * @whole * square
}

// Whether a corner leaves this share of the grip that the car has standing on a straight.
pub spec fn leaves(corner: Corner, car: Car, speed: Int, along: Share) -> Bool {
  holds(corner.radius, corner.banking, car, speed)
    and along.fits(full_grip(corner, car), usable_squared(corner, car, speed))
}

// The share of an acceleration that it takes to change a squared speed by `change` over `length`
// millimeters. It follows from v² − u² = 2as.
pub spec fn share_of(acceleration: Int, length: Int, change: Int) -> Share {
  Share { part: change * 10_000_000, whole: 2 * acceleration * gravity * length }
}

// Whether the tires can change the speed by this much, while they take any corner.
pub spec fn tires_can(car: Car, length: Int, corner: Corner?, speed: Int, change: Int) -> Bool {
  along = share_of(car.grip, length, change)
  if corner is some(turn) { return leaves(turn, car, speed, along) }
  along.part * parts(car) <= along.whole * (parts(car) + downforce(car, speed))
}

pub spec fn brakes_can(car: Car, length: Int, change: Int) -> Bool {
  share = share_of(car.brakes, length, change)
  share.part <= share.whole
}

// The rest are lemmas about those forces.

pub proof fn less_is_left(corner: Corner, car: Car, speed: Int, along: Share, more: Share) {
  require along.is_at_most(more), leaves(corner, car, speed, more)
  claim leaves(corner, car, speed, along)

  spec left = usable_squared(corner, car, speed)
  less_fits(along, more, full_grip(corner, car), left, left)
}

pub proof fn less_fits(along: Share, more: Share, full: Int, square: Int, larger: Int) {
  require along.is_at_most(more), square <= larger, more.fits(full, square)
  claim along.fits(full, larger)

  mul_monotonic(
    (more.part * full) * (more.part * full),
    more.whole * more.whole * larger,
    along.whole * along.whole,
  )
}

// The load bends down as the speed rises, and the sideways force bends up.
proof fn forces_between(corner: Corner, car: Car, slower: Int, middle: Int, faster: Int) {
  require 0 <= slower <= middle <= faster

  spec (m, n) = (faster - middle, middle - slower)
  claim (m + n) * whole_grip(corner, car, middle, middle)
    >= m * whole_grip(corner, car, slower, slower) + n * whole_grip(corner, car, faster, faster)
  claim (m + n) * used_grip(corner, car, middle)
    <= m * used_grip(corner, car, slower) + n * used_grip(corner, car, faster)
}

// What's left may rise with the speed before it falls, but it never dips and recovers.
pub proof fn never_dips(corner: Corner, car: Car, slower: Int, middle: Int, faster: Int) {
  require 0 <= slower <= middle <= faster, holds(corner.radius, corner.banking, car, faster)

  spec least = min(usable_squared(corner, car, slower), usable_squared(corner, car, faster))
  claim usable_squared(corner, car, middle) >= least and least >= 0
}

// If a² − b² and c² − d² are both at least `least`, so is e² − f², where e is at least a mix of a
// and c, and f is at most the same mix of b and d.
proof fn mixes(a: Int, b: Int, c: Int, d: Int, e: Int, f: Int, m: Int, n: Int, least: Int) {
  require 0 <= b <= a, 0 <= d <= c, f >= 0, m >= 0, n >= 0, m + n > 0
  require 0 <= least <= a * a - b * b, least <= c * c - d * d
  require (m + n) * e >= m * a + n * c, (m + n) * f <= m * b + n * d
  claim e * e - f * f >= least

  crosses(a, b, c, d, least)
  squares_keep_order(m * a + n * c, (m + n) * e)
  squares_keep_order((m + n) * f, m * b + n * d)
  mul_monotonic(least, a * a - b * b, m * m)
  mul_monotonic(least, c * c - d * d, n * n)
  mul_monotonic(least, a * c - b * d, m * n)
}

// This is the term that crosses the two pairs, when their mix is squared.
proof fn crosses(a: Int, b: Int, c: Int, d: Int, least: Int) {
  require 0 <= b <= a, 0 <= d <= c, 0 <= least <= a * a - b * b, least <= c * c - d * d
  claim a * c - b * d >= least

  spec (cross, skew) = (a * c - b * d, a * d - b * c)

  // So the square of `cross` is at least that of `least`.
  prove cross * cross == (a * a - b * b) * (c * c - d * d) + skew * skew
  mul_monotonic(least, a * a - b * b, c * c - d * d)
  mul_monotonic(least, c * c - d * d, least)
  prove cross >= 0
  if cross < least { squares_keep_order(cross + 1, least) }
}

// A millionth under a speed that the corner holds, there's still a little grip left.
pub proof fn some_is_left(corner: Corner, car: Car, slower: Int, faster: Int) {
  require 0 <= slower, 0 < faster, slower * 1_000_000 <= faster * 999_999
  require holds(corner.radius, corner.banking, car, faster)

  spec full = full_grip(corner, car)
  claim usable_squared(corner, car, slower) * 8_000_000 >= full * full
}

// e² − f² is (e − f) · (e + f). The first keeps a millionth of its size, and the second most of
// its.
proof fn gap_shrinks_evenly(a: Int, b: Int, c: Int, d: Int, e: Int, f: Int, m: Int, n: Int) {
  require 0 <= b <= a, d <= c, n >= 0, 0 < m + n <= m * 1_000_000, 4 * (e + f) >= 3 * (a + b)
  require (m + n) * e >= m * a + n * c, (m + n) * f <= m * b + n * d
  claim (e * e - f * f) * 4_000_000 >= 3 * (a * a - b * b)

  cancels(a - b, (e - f) * 1_000_000, m + n)
}

// Even on the worst bank, a standing car has over 0.4 of its grip.
pub proof fn standing_has_plenty(corner: Corner, car: Car) {
  spec full = full_grip(corner, car)
  claim 0 <= used_grip(corner, car, 0) <= whole_grip(corner, car, 0, 0)
  claim full * full <= 6 * left_squared(corner, car, 0, 0)
}

pub proof fn squares_keep_order(low: Int, high: Int) {
  require 0 <= low <= high
  claim low * low <= high * high
}

proof fn cancels(low: Int, high: Int, factor: Int) {
  require factor > 0, low * factor <= high * factor
  claim low <= high
}
