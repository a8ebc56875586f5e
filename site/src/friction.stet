// The friction circle. Turning and changing speed draw on the same grip, and the squares of their
// shares add up to one at most. The circle grows and shrinks with the load.
import ./car { Car, Parts }
import ./grip { Slope, Width }
import ./physics { Share }
import ./track { Corner }
import ./units { Squared, gravity }

pub const million = 1_000_000
pub type Millionths = Int where 0 <= it <= million

// Millionths of the grip that a car has standing on a straight. Downforce can make it four times
// that.
pub type Spare = Int where 0 <= it <= 4 * million

// A spare share is short of the true one by less than this. Rounding its root down loses under 1.
// Its `unit` is rounded up by at most 1 in 999,999, which on the largest share loses just over 4.
// Together that can be just over 5.
pub const spare_rounding = 6

// The least that's spare at a millionth or more under a corner's limit. It's the root of the share
// that `physics.some_is_left` proves, which is 353 millionths, rounded down. That's enough for the
// weakest tires to change the speed on the shortest step, which takes 334.
pub const least_spare = 350

expect least_spare * least_spare * physics.left_squared_divisor <= million * million

// A corner's grip limit, as a squared speed. There's always room to move under it.
pub type Limit = Int where it > 1

// A corner as one car's tires meet it, with the figures that every step of it needs.
pub type Bend {
  pub readonly corner: Corner,
  pub readonly car: Car,
  pub readonly limit: Limit,
  slope: Slope,
  width: Width,
  standing: Int,
}
  claim @limit == grip.limit(@corner, @car)
  claim @slope == grip.slope(@corner.banking) and @width == grip.width(@corner.banking)
  claim is_root(@standing, unit(@corner, @car), physics.left_squared(@corner, @car, 0, 0))

pub fn Bend.new(corner: Corner, car: Car) -> Bend {
  (slope, width) = (grip.slope(corner.banking), grip.width(corner.banking))
  limit = grip.limit(corner, car)
  standing = left_on_bank(corner, car, slope, width, 0, 0)
  Bend { corner, car, limit, slope, width, standing }
}

pub fn spare_on_straight(car: Car, speed: Squared) -> Spare {
  spec parts = grip.parts(car)
  claim result * parts <= million * (parts + grip.downforce(car, speed)) < (result + 1) * parts
  claim if car.downforce == 0 { result == million }
  claim never panics

  million + car.downforce_at(speed) / (car.parts() / million)
}

// How near a speed is to the limit, rounded up. On the flat with no downforce, it's the share of
// the grip that turning uses.
fn turning(speed: Squared, limit: Limit) -> Millionths {
  min((speed * million).ceil_div(limit), million)
}

// The share that's left for braking or accelerating, rounded down.
pub fn Bend.spare(self, speed: Squared) -> Spare {
  claim never panics
  claim if @car.downforce == 0 { result <= million }

  // Within a millionth of the limit there's none. Under that, there's enough to change speed with.
  claim if speed * million <= (million - 1) * @limit { result >= least_spare } else { result == 0 }

  used = turning(speed, @limit)
  if used == million { return 0 }

  // Where the load is just the car's weight, the sums are far smaller and quicker.
  if @is_plain() { return (million * million - used * used).isqrt() }
  share = @usable(speed)
  proof usable_is_between(self, speed, share)
  share
}

fn Bend.is_plain(self) -> Bool { @slope == 0 and @car.downforce == 0 }

// The lesser of what's left on the move, and standing with the same downforce.
fn Bend.usable(self, speed: Squared) -> Int {
  proved require speed <= @limit
  claim is_root(result, unit(@corner, @car), physics.usable_squared(@corner, @car, speed))
  claim never panics

  proof physics.holds_within_grip(@corner, @car, speed)
  proof physics.standing_grows(@corner, @car, speed, speed)
  moving = left_on_bank(@corner, @car, @slope, @width, speed, speed)
  standing = if @car.downforce == 0 {
    @standing
  } else {
    left_on_bank(@corner, @car, @slope, @width, 0, speed)
  }

  proof {
    if @car.downforce == 0 { physics.no_wings(@corner, @car, speed) }
    lesser_root(
      moving,
      standing,
      unit(@corner, @car),
      physics.left_squared(@corner, @car, speed, speed),
      physics.left_squared(@corner, @car, 0, speed),
    )
  }

  min(moving, standing)
}

proof fn usable_is_between(bend: Bend, speed: Squared, share: Int) {
  spec (corner, car) = (bend.corner, bend.car)
  spec square = physics.usable_squared(corner, car, speed)

  require speed * million <= (million - 1) * bend.limit, is_root(share, unit(corner, car), square)

  claim least_spare <= share <= if car.downforce == 0 { million } else { 4 * million }

  physics.some_is_left(corner, car, speed, bend.limit)
  physics.straight_has_most(corner, car, speed)
}

// A millionth of a standing car's grip on a straight, rounded up to a whole unit of force.
spec fn unit(corner: Corner, car: Car) -> Int {
  opaque

  claim result > 0 and 999_999 * result <= physics.full_grip(corner, car) <= million * result

  (car.grip * grip.weight(corner.radius, corner.banking)).ceil_div(million) * grip.parts(car)
}

// Whether `share` units fit in the root of `square`, and no more do.
spec fn is_root(share: Int, unit: Int, square: Int) -> Bool {
  opaque

  share >= 0 and share * share * (unit * unit) <= square < (share + 1) * (share + 1) * (unit * unit)
}

// This is √((grip · load)² − sideways²) in millionths, with the downforce of the speed `air`. The
// forces aren't rounded, or what's left might dip by a hair and recover.
fn left_on_bank(
  corner: Corner,
  car: Car,
  slope: Slope,
  width: Width,
  speed: Squared,
  air: Squared,
) -> Int {
  proved require slope == grip.slope(corner.banking) and width == grip.width(corner.banking)
  proved require physics.used_grip(corner, car, speed)
    <= physics.whole_grip(corner, car, speed, air)
  claim never panics
  claim is_root(result, unit(corner, car), physics.left_squared(corner, car, speed, air))

  (down, outward) = (corner.radius * gravity, speed * 100)
  pressing = min(down * 10_000 + outward * slope, 2 * down * width)
  sliding = max(outward * 10_000 - down * slope, 0)
  full = down * width * car.grip

  // Downforce adds a whole number of units to the grip, and some parts of one more.
  wings = i128(full) * car.downforce_at(air)
  proof mul_monotonic(car.downforce_at(air), 3 * car.parts(), full)
  proof mul_monotonic(pressing, 2 * down * width, car.grip)
  prove wings / car.parts() <= 3 * full
  (whole, rest) = (pressing * car.grip + Int(wings / car.parts()), Int(wings % car.parts()))
  prove whole * car.parts() + rest == physics.whole_grip(corner, car, speed, air)
  prove sliding * 100 * car.parts() == physics.used_grip(corner, car, speed)
  share = root(whole, rest, car.parts(), sliding * 100, full.ceil_div(million))
  proof same_root(
    share,
    full.ceil_div(million) * car.parts(),
    whole * car.parts() + rest,
    sliding * 100 * car.parts(),
    corner,
    car,
    speed,
    air,
  )
  share
}

// The code's figures are the spec's, so a root of one is a root of the other.
proof fn same_root(
  share: Int,
  size: Int,
  whole: Int,
  used: Int,
  corner: Corner,
  car: Car,
  speed: Int,
  air: Int,
) {
  require is_root(share, size, whole * whole - used * used), size == unit(corner, car)
  require whole == physics.whole_grip(corner, car, speed, air),
    used == physics.used_grip(corner, car, speed)
  claim is_root(share, unit(corner, car), physics.left_squared(corner, car, speed, air))
}

// The square of `whole` and `rest` parts, rounded down. Squaring it in parts would overflow.
fn square_down(whole: Size, rest: Size, parts: Parts) -> i128 {
  require rest < parts
  claim never panics

  spec exact = whole * parts + rest
  claim result * (parts * parts) <= exact * exact < (result + 1) * (parts * parts)
  claim whole * whole <= result <= (whole + 1) * (whole + 1)

  crossed = 2 * i128(whole) * rest + i128(rest) * rest / parts
  extra = crossed / parts
  i128(whole) * whole + extra
}

// The root of (whole + rest / parts)² − used², in units.
fn root(whole: Size, rest: Size, parts: Parts, used: Size, unit: Size) -> Int {
  require rest < parts, used <= whole <= 5 * million * unit, unit > 0
  claim never panics

  spec exact = whole * parts + rest
  claim is_root(result, unit * parts, exact * exact - (used * parts) * (used * parts))

  down = square_down(whole, rest, parts)
  proof physics.squares_keep_order(whole + 1, 6 * million * unit)
  square = down - i128(used) * used
  share = Int(square / (i128(unit) * unit)).isqrt()
  proof root_in_parts(share, unit, square, parts, exact * exact - (used * parts) * (used * parts))
  share
}

proof fn root_in_parts(share: Int, unit: Int, square: Int, parts: Int, exact: Int) {
  require unit > 0, square >= 0, share >= 0
  require share * share <= square / (unit * unit) < (share + 1) * (share + 1)
  require square * (parts * parts) <= exact < (square + 1) * (parts * parts)
  claim is_root(share, unit * parts, exact)
}

proof fn lesser_root(share: Int, other: Int, unit: Int, square: Int, other_square: Int) {
  require unit > 0, is_root(share, unit, square), is_root(other, unit, other_square)
  claim is_root(min(share, other), unit, min(square, other_square))
}

proof fn root_is_on_the_edge(share: Int, unit: Int, square: Int, full: Int) {
  require is_root(share, unit, square), share <= 4 * million
  require 0 < 999_999 * unit <= full <= million * unit
  claim Share { part: share, whole: million }.fits(full, square)
  claim not Share { part: share + spare_rounding, whole: million }.fits(full, square)
}

proof fn roots_keep_order(share: Int, other: Int, unit: Int, square: Int, larger: Int) {
  require unit > 0, is_root(share, unit, square), is_root(other, unit, larger), square <= larger
  claim share <= other
}

// A millionth of a limit, rounded up, is the most that `turning` overstates a speed by. The limit
// itself was rounded down by under one more.
pub spec fn margin(limit: Limit) -> Int { limit.ceil_div(million) + 1 }

// The spare share is on the circle's edge: it's inside, and `spare_rounding` more is outside,
// either at this speed or at one that's a millionth nearer the limit.
pub proof fn spare_is_on_the_edge(bend: Bend, speed: Squared) {
  require speed <= bend.limit

  spec along = Share { part: bend.spare(speed), whole: million }
  spec more = Share { part: along.part + spare_rounding, whole: million }
  claim physics.leaves(bend.corner, bend.car, speed, along)
  claim not physics.leaves(bend.corner, bend.car, speed, more)
    or not physics.leaves(bend.corner, bend.car, speed + margin(bend.limit), more)

  spec (corner, car) = (bend.corner, bend.car)
  spec (full, square) = (physics.full_grip(corner, car), physics.usable_squared(corner, car, speed))
  if turning(speed, bend.limit) == million {
    // Without room under the limit, there's no spare share, and the corner doesn't hold any faster.
    physics.never_dips(corner, car, speed, speed, speed)
    prove along.fits(full, square)
    prove speed + margin(bend.limit) > bend.limit
  } else if bend.is_plain() {
    flat_is_on_the_edge(bend, speed)
  } else {
    root_is_on_the_edge(along.part, unit(corner, car), square, full)
  }
}

proof fn flat_is_on_the_edge(bend: Bend, speed: Squared) {
  require bend.is_plain(), turning(speed, bend.limit) < million

  spec (corner, car) = (bend.corner, bend.car)
  spec (used, spare) = (turning(speed, bend.limit), bend.spare(speed))
  spec (full, faster) = (physics.full_grip(corner, car), speed + margin(bend.limit))
  claim Share { part: spare, whole: million }.fits(full, physics.usable_squared(corner, car, speed))
  claim not Share { part: spare + spare_rounding, whole: million }.fits(
    full,
    physics.usable_squared(corner, car, faster),
  )

  // Each Squared of speed makes the same sideways force, and the limit is where that's `full`.
  spec per_unit = 100_000_000 * grip.parts(car)
  flat_forces(bend, speed)
  flat_forces(bend, faster)
  flat_forces(bend, bend.limit)
  flat_forces(bend, bend.limit + 1)
  mul_monotonic(speed * million, used * bend.limit, per_unit)
  mul_monotonic(used * (bend.limit + 1), faster * million, per_unit)
  mul_monotonic(bend.limit * per_unit, full, used)
  mul_monotonic(full, (bend.limit + 1) * per_unit, used)
  scales_up(spare, used, full, speed * per_unit, faster * per_unit)
}

proof fn flat_forces(bend: Bend, speed: Int) {
  require bend.is_plain(), speed >= 0

  spec (corner, car) = (bend.corner, bend.car)
  spec (full, used) = (physics.full_grip(corner, car), speed * (100_000_000 * grip.parts(car)))
  claim physics.usable_squared(corner, car, speed) == full * full - used * used
  claim grip.holds(corner.radius, corner.banking, car, speed) == (used <= full)

  prove physics.whole_grip(corner, car, speed, speed) == full
  prove physics.whole_grip(corner, car, 0, speed) == full
  prove physics.used_grip(corner, car, speed) == used and physics.used_grip(corner, car, 0) == 0
}

// The circle in millionths is the circle in forces, for any sideways force from `low` to `high`
// that `used` stands between.
proof fn scales_up(spare: Int, used: Int, full: Int, low: Int, high: Int) {
  require spare >= 0, used >= 0, full > 0, 0 <= low * million <= used * full <= high * million
  require spare * spare <= million * million - used * used < (spare + 1) * (spare + 1)
  claim Share { part: spare, whole: million }.fits(full, full * full - low * low)
  claim not Share { part: spare + spare_rounding, whole: million }.fits(
    full,
    full * full - high * high,
  )

  physics.squares_keep_order(low * million, used * full)
  physics.squares_keep_order(used * full, high * million)
}

pub proof fn spare_never_dips(bend: Bend, slower: Squared, middle: Squared, faster: Squared) {
  require slower <= middle <= faster
  claim bend.spare(middle) >= min(bend.spare(slower), bend.spare(faster))

  spec (corner, car) = (bend.corner, bend.car)
  if bend.is_plain() {
    prove bend.spare(faster) <= bend.spare(middle)
  } else if turning(faster, bend.limit) < million {
    physics.never_dips(corner, car, slower, middle, faster)
    spec least = if physics.usable_squared(corner, car, slower)
        <= physics.usable_squared(corner, car, faster) {
      slower
    } else {
      faster
    }

    roots_keep_order(
      bend.usable(least),
      bend.usable(middle),
      unit(corner, car),
      physics.usable_squared(corner, car, least),
      physics.usable_squared(corner, car, middle),
    )
  }
}

// Without downforce, a faster car never has more grip.
pub proof fn less_spare_when_faster(bend: Bend, slower: Squared, faster: Squared) {
  require slower <= faster, bend.car.downforce == 0
  claim bend.spare(faster) <= bend.spare(slower)

  // It has no more than it has standing, and in between it never dips.
  spec (corner, car) = (bend.corner, bend.car)
  spare_never_dips(bend, 0, slower, faster)
  if not bend.is_plain() and turning(faster, bend.limit) < million {
    physics.no_wings(corner, car, faster)
    roots_keep_order(
      bend.usable(faster),
      bend.usable(0),
      unit(corner, car),
      physics.usable_squared(corner, car, faster),
      physics.usable_squared(corner, car, 0),
    )
  }
}
