// The physics that the steps are held to, with no rounding and none of the code's arithmetic.
// Nothing here runs on the page.
import ./car { Car }
import ./grip { downforce, holds, load, parts, sideways, weight, whole_load }
import ./track { Corner }
import ./units { gravity }

// A part of a whole, as an exact fraction.
pub spec data Share { part: Int, whole: Int }

pub spec fn Share.is_at_most(self, other: Share) -> Bool {
  @part >= 0 and @whole > 0 and other.whole > 0 and @part * other.whole <= other.part * @whole
}

// The grip that a car has standing on a straight, in the parts that a corner's forces are counted
// in.
pub spec fn full_grip(corner: Corner, car: Car) -> Int {
  opaque

  claim result > 0

  car.grip * weight(corner.radius, corner.banking) * parts(car)
}

// This is grip · load, with the downforce of the speed `air`.
pub spec fn whole_grip(corner: Corner, car: Car, speed: Int, air: Int) -> Int {
  opaque

  car.grip * whole_load(corner.radius, corner.banking, car, speed, air)
}

pub spec fn used_grip(corner: Corner, car: Car, speed: Int) -> Int {
  opaque

  claim result >= 0

  100 * sideways(corner.radius, corner.banking, speed) * parts(car)
}

// The square of what's left for braking or accelerating, which is (grip · load)² − sideways².
pub spec fn left_squared(corner: Corner, car: Car, speed: Int, air: Int) -> Int {
  (whole, used) = (whole_grip(corner, car, speed, air), used_grip(corner, car, speed))
  whole * whole - used * used
}

// A car never has more than it would standing there, with the downforce of its present speed.
pub spec fn usable_squared(corner: Corner, car: Car, speed: Int) -> Int {
  opaque

  min(left_squared(corner, car, speed, speed), left_squared(corner, car, 0, speed))
}

// Whether this share of `full` is no more than the root of `square`.
pub spec fn Share.fits(self, full: Int, square: Int) -> Bool {
  opaque

  (@part * full) * (@part * full) <= @whole * @whole * square
}

// Whether a corner leaves this share of the grip that the car has standing on a straight.
pub spec fn leaves(corner: Corner, car: Car, speed: Int, along: Share) -> Bool {
  holds(corner.radius, corner.banking, car, speed)
    and along.fits(full_grip(corner, car), usable_squared(corner, car, speed))
}

// The share of an acceleration that it takes to change a squared speed by `change` over `length`
// millimeters. It follows from v² − u² = 2as.
pub spec fn share_of(acceleration: Int, length: Int, change: Int) -> Share {
  Share { part: change * 10_000_000, whole: 2 * acceleration * gravity * length }
}

// Whether the tires can change the speed by this much, while they take any corner.
pub spec fn tires_can(car: Car, length: Int, corner: Corner?, speed: Int, change: Int) -> Bool {
  along = share_of(car.grip, length, change)
  if corner is some(turn) { return leaves(turn, car, speed, along) }
  along.part * parts(car) <= along.whole * (parts(car) + downforce(car, speed))
}

pub spec fn brakes_can(car: Car, length: Int, change: Int) -> Bool {
  share = share_of(car.brakes, length, change)
  share.part <= share.whole
}

// The rest are lemmas about those forces.

pub proof fn less_is_left(corner: Corner, car: Car, speed: Int, along: Share, more: Share) {
  require along.is_at_most(more), leaves(corner, car, speed, more)
  claim leaves(corner, car, speed, along)

  spec left = usable_squared(corner, car, speed)
  less_fits(along, more, full_grip(corner, car), left, left)
}

pub proof fn shares_keep_order(low: Share, middle: Share, high: Share) {
  require low.is_at_most(middle), middle.is_at_most(high)
  claim low.is_at_most(high)
}

pub proof fn less_fits(along: Share, more: Share, full: Int, square: Int, larger: Int) {
  require along.is_at_most(more), square <= larger, more.fits(full, square)
  claim along.fits(full, larger)

  mul_monotonic(
    (more.part * full) * (more.part * full),
    more.whole * more.whole * larger,
    along.whole * along.whole,
  )
}

pub proof fn holds_within_grip(corner: Corner, car: Car, speed: Int) {
  claim holds(corner.radius, corner.banking, car, speed)
    == (used_grip(corner, car, speed) <= whole_grip(corner, car, speed, speed))
}

proof fn holds_when_slower(corner: Corner, car: Car, slower: Int, faster: Int) {
  require 0 <= slower <= faster, holds(corner.radius, corner.banking, car, faster)
  claim holds(corner.radius, corner.banking, car, slower)
  claim used_grip(corner, car, slower) <= whole_grip(corner, car, slower, slower)

  prove faster <= grip.limit(corner, car)
}

// A straight line with a cap on it bends down.
proof fn capped_line(base: Int, rate: Int, cap: Int, slower: Int, middle: Int, faster: Int) {
  require slower <= middle <= faster

  spec (m, n) = (faster - middle, middle - slower)
  spec (low, high) = (min(base + rate * slower, cap), min(base + rate * faster, cap))
  claim (m + n) * min(base + rate * middle, cap) >= m * low + n * high

  mul_monotonic(low, cap, m)
  mul_monotonic(high, cap, n)
}

// The load and the downforce bend down as the speed rises, and the sideways force bends up.
proof fn forces_between(corner: Corner, car: Car, slower: Int, middle: Int, faster: Int) {
  require 0 <= slower <= middle <= faster

  spec (m, n) = (faster - middle, middle - slower)
  claim (m + n) * whole_grip(corner, car, middle, middle)
    >= m * whole_grip(corner, car, slower, slower) + n * whole_grip(corner, car, faster, faster)
  claim (m + n) * used_grip(corner, car, middle)
    <= m * used_grip(corner, car, slower) + n * used_grip(corner, car, faster)

  spec (radius, banking) = (corner.radius, corner.banking)
  spec (down, slope) = (radius * gravity, grip.slope(banking))
  capped_line(down * 10_000, 100 * slope, 2 * weight(radius, banking), slower, middle, faster)
  capped_line(0, car.downforce, 3 * parts(car), slower, middle, faster)
  capped_line(down * slope, -1_000_000, 0, slower, middle, faster)
  mul_monotonic(
    m * load(radius, banking, slower) + n * load(radius, banking, faster),
    (m + n) * load(radius, banking, middle),
    car.grip * parts(car),
  )
  mul_monotonic(
    m * downforce(car, slower) + n * downforce(car, faster),
    (m + n) * downforce(car, middle),
    car.grip * weight(radius, banking),
  )
  mul_monotonic(
    (m + n) * sideways(radius, banking, middle),
    m * sideways(radius, banking, slower) + n * sideways(radius, banking, faster),
    100 * parts(car),
  )
}

// More downforce never leaves a standing car with less.
pub proof fn standing_grows(corner: Corner, car: Car, slower: Int, faster: Int) {
  require 0 <= slower <= faster

  spec (a, b) = (whole_grip(corner, car, 0, slower), whole_grip(corner, car, 0, faster))
  claim used_grip(corner, car, 0) <= a <= b
  claim 0 <= left_squared(corner, car, 0, slower) <= left_squared(corner, car, 0, faster)

  // It has some left even with no downforce.
  standing_has_plenty(corner, car)
}

pub proof fn no_wings(corner: Corner, car: Car, air: Int) {
  require car.downforce == 0
  claim left_squared(corner, car, 0, air) == left_squared(corner, car, 0, 0)
}

// What's left may rise with the speed before it falls, but it never dips and recovers.
pub proof fn never_dips(corner: Corner, car: Car, slower: Int, middle: Int, faster: Int) {
  require 0 <= slower <= middle <= faster, holds(corner.radius, corner.banking, car, faster)

  spec least = min(usable_squared(corner, car, slower), usable_squared(corner, car, faster))
  claim usable_squared(corner, car, middle) >= least and least >= 0

  spec (a, b) = (whole_grip(corner, car, slower, slower), used_grip(corner, car, slower))
  spec (c, d) = (whole_grip(corner, car, faster, faster), used_grip(corner, car, faster))
  spec (e, f) = (whole_grip(corner, car, middle, middle), used_grip(corner, car, middle))
  holds_when_slower(corner, car, slower, faster)
  holds_within_grip(corner, car, faster)
  standing_grows(corner, car, slower, middle)
  standing_grows(corner, car, middle, faster)
  if faster > slower {
    forces_between(corner, car, slower, middle, faster)
    mixes(a, b, c, d, e, f, faster - middle, middle - slower, least)
  }
}

// So what the tires can do at two speeds, they can do at every speed in between.
pub proof fn tires_can_between(
  car: Car,
  length: Int,
  corner: Corner?,
  slower: Int,
  middle: Int,
  faster: Int,
  change: Int,
) {
  require 0 <= slower <= middle <= faster, length > 0, change >= 0
  require tires_can(car, length, corner, slower, change)
  require tires_can(car, length, corner, faster, change)
  claim tires_can(car, length, corner, middle, change)

  spec along = share_of(car.grip, length, change)
  if corner is some(turn) {
    holds_when_slower(turn, car, middle, faster)
    never_dips(turn, car, slower, middle, faster)
    spec least = min(usable_squared(turn, car, slower), usable_squared(turn, car, faster))
    less_fits(along, along, full_grip(turn, car), least, usable_squared(turn, car, middle))
  }
}

// The grip that a car has on a straight at this speed, in the parts of a corner's forces.
pub spec fn straight_grip(corner: Corner, car: Car, speed: Int) -> Int {
  opaque

  car.grip * weight(corner.radius, corner.banking) * (parts(car) + downforce(car, speed))
}

pub proof fn straight_has_most(corner: Corner, car: Car, speed: Int) {
  require speed >= 0

  spec (full, straight) = (full_grip(corner, car), straight_grip(corner, car, speed))
  claim usable_squared(corner, car, speed) <= straight * straight
  claim 0 <= straight <= 4 * full and (car.downforce > 0 or straight == full)

  prove whole_grip(corner, car, 0, speed) <= straight
}

// No corner lets the tires do more than they could on a straight at the same speed.
pub proof fn tires_can_on_straight(car: Car, length: Int, corner: Corner, speed: Int, change: Int) {
  require speed >= 0, length > 0, change >= 0, tires_can(car, length, corner, speed, change)
  claim tires_can(car, length, none, speed, change)

  spec along = share_of(car.grip, length, change)
  spec (full, straight) = (full_grip(corner, car), straight_grip(corner, car, speed))
  straight_has_most(corner, car, speed)
  fits_under_root(along, full, usable_squared(corner, car, speed), straight)
}

proof fn fits_under_root(along: Share, full: Int, square: Int, root: Int) {
  require along.whole > 0, root >= 0, square <= root * root, along.fits(full, square)
  claim along.part * full <= along.whole * root
}

// If a² − b² and c² − d² are both at least `least`, so is e² − f², where e is at least a mix of a
// and c, and f is at most the same mix of b and d.
proof fn mixes(a: Int, b: Int, c: Int, d: Int, e: Int, f: Int, m: Int, n: Int, least: Int) {
  require 0 <= b <= a, 0 <= d <= c, f >= 0, m >= 0, n >= 0, m + n > 0
  require 0 <= least <= a * a - b * b, least <= c * c - d * d
  require (m + n) * e >= m * a + n * c, (m + n) * f <= m * b + n * d
  claim e * e - f * f >= least

  crosses(a, b, c, d, least)
  squares_keep_order(m * a + n * c, (m + n) * e)
  squares_keep_order((m + n) * f, m * b + n * d)
  mul_monotonic(least, a * a - b * b, m * m)
  mul_monotonic(least, c * c - d * d, n * n)
  mul_monotonic(least, a * c - b * d, m * n)
}

// This is the term that crosses the two pairs, when their mix is squared.
proof fn crosses(a: Int, b: Int, c: Int, d: Int, least: Int) {
  require 0 <= b <= a, 0 <= d <= c, 0 <= least <= a * a - b * b, least <= c * c - d * d
  claim a * c - b * d >= least

  spec (cross, skew) = (a * c - b * d, a * d - b * c)

  // So the square of `cross` is at least that of `least`.
  prove cross * cross == (a * a - b * b) * (c * c - d * d) + skew * skew
  mul_monotonic(least, a * a - b * b, c * c - d * d)
  mul_monotonic(least, c * c - d * d, least)
  prove cross >= 0
  if cross < least { squares_keep_order(cross + 1, least) }
}

// Near a corner's limit, the square of what's left is at least that of the full grip over this. A
// standing car has a sixth of it (`standing_has_plenty`). A car that's a millionth under the limit
// keeps three quarters of a millionth of that (`gap_shrinks_evenly`). It comes to 8,000,000.
pub const left_squared_divisor = 6 * 1_000_000 * 4 / 3

// A millionth under a speed that the corner holds, there's still a little grip left.
pub proof fn some_is_left(corner: Corner, car: Car, slower: Int, faster: Int) {
  require 0 <= slower, 0 < faster, slower * 1_000_000 <= faster * 999_999
  require holds(corner.radius, corner.banking, car, faster)

  spec full = full_grip(corner, car)
  claim usable_squared(corner, car, slower) * left_squared_divisor >= full * full

  spec (a, b) = (whole_grip(corner, car, 0, 0), used_grip(corner, car, 0))
  spec (c, d) = (whole_grip(corner, car, faster, faster), used_grip(corner, car, faster))
  spec (e, f) = (whole_grip(corner, car, slower, slower), used_grip(corner, car, slower))
  standing_has_plenty(corner, car)
  standing_grows(corner, car, 0, slower)
  holds_within_grip(corner, car, faster)
  forces_between(corner, car, 0, slower, faster)
  sum_keeps_up(corner, car, slower)
  gap_shrinks_evenly(a, b, c, d, e, f, faster - slower, slower)
}

// A corner that leans outward loses load as the speed rises, but gains nearly as much sideways
// force.
proof fn sum_keeps_up(corner: Corner, car: Car, speed: Int) {
  require speed >= 0

  spec standing = whole_grip(corner, car, 0, 0) + used_grip(corner, car, 0)
  spec used = used_grip(corner, car, speed)
  claim used >= standing or 4 * (whole_grip(corner, car, speed, 0) + used) >= 3 * standing

  spec (radius, banking) = (corner.radius, corner.banking)
  spec before = car.grip * load(radius, banking, 0) + 100 * sideways(radius, banking, 0)
  spec sliding = 100 * sideways(radius, banking, speed)
  spec after = car.grip * load(radius, banking, speed) + sliding
  if sliding < before { mul_monotonic(3 * before, 4 * after, parts(car)) }
}

// e² − f² is (e − f) · (e + f). The first keeps a millionth of its size, and the second most of
// its.
proof fn gap_shrinks_evenly(a: Int, b: Int, c: Int, d: Int, e: Int, f: Int, m: Int, n: Int) {
  require 0 <= b <= a, d <= c, n >= 0, 0 < m + n <= m * 1_000_000, 4 * (e + f) >= 3 * (a + b)
  require (m + n) * e >= m * a + n * c, (m + n) * f <= m * b + n * d
  claim (e * e - f * f) * 4_000_000 >= 3 * (a * a - b * b)

  cancels(a - b, (e - f) * 1_000_000, m + n)
}

// Even on the worst bank, a standing car has over 0.4 of its grip.
pub proof fn standing_has_plenty(corner: Corner, car: Car) {
  spec full = full_grip(corner, car)
  claim 0 <= used_grip(corner, car, 0) <= whole_grip(corner, car, 0, 0)
  claim full * full <= 6 * left_squared(corner, car, 0, 0)

  spec (radius, banking) = (corner.radius, corner.banking)
  spec (pressing, sliding) =
    (car.grip * load(radius, banking, 0), 100 * sideways(radius, banking, 0))
  spec (a, b) = (whole_grip(corner, car, 0, 0), used_grip(corner, car, 0))
  prove a == pressing * parts(car) and b == sliding * parts(car)
  if sliding > 0 {
    squares_keep_order(1000 * b, 894 * a)
    squares_keep_order(1000 * full, 1036 * a)
  } else {
    squares_keep_order(full, 2 * a)
  }
}

pub proof fn squares_keep_order(low: Int, high: Int) {
  require 0 <= low <= high
  claim low * low <= high * high
}

proof fn cancels(low: Int, high: Int, factor: Int) {
  require factor > 0, low * factor <= high * factor
  claim low <= high
}
