// The friction circle. Turning and changing speed draw on the same grip, and the squares of their
// shares add up to one at most. On a bank, the circle grows and shrinks with the load.
import ./grip { Slope, Width }
import ./physics { Share }
import ./track { Corner }
import ./units { CentiG, Squared, gravity }

pub const million = 1_000_000
pub type Millionths = Int where 0 <= it <= million

// A corner's grip limit, as a squared speed. There's always room to move under it.
pub type Limit = Int where it > 1

// A corner as one car's tires meet it, with the figures that every step of it needs.
pub type Bend {
  pub readonly corner: Corner,
  pub readonly grip: CentiG,
  pub readonly limit: Limit,
  slope: Slope,
  width: Width,
  standing: Int,
}
  claim @limit == grip.limit(@corner, @grip)
  claim @slope == grip.slope(@corner.banking) and @width == grip.width(@corner.banking)
  claim is_root(
    @standing,
    @grip * grip.weight(@corner.radius, @corner.banking),
    physics.left_squared(@corner, @grip, 0),
  )

pub fn Bend.new(corner: Corner, tires: CentiG) -> Bend {
  (slope, width) = (grip.slope(corner.banking), grip.width(corner.banking))
  limit = grip.limit(corner, tires)
  standing = left_on_bank(corner, tires, slope, width, 0)
  Bend { corner, grip: tires, limit, slope, width, standing }
}

// How near a speed is to the limit, rounded up. On the flat, it's the share of the grip that
// turning uses.
fn turning(speed: Squared, limit: Limit) -> Millionths {
  min((speed * million).ceil_div(limit), million)
}

// The share of a straight's grip that's left for braking or accelerating, rounded down.
pub fn Bend.spare(self, speed: Squared) -> Millionths {
  claim never panics

  // Within a millionth of the limit there's none. Under that, there's enough to change speed with.
  claim if speed * million <= (million - 1) * @limit { result >= 350 } else { result == 0 }

  used = turning(speed, @limit)
  if used == million { return 0 }

  // On the flat the load is just the car's weight, so the sums are far smaller and quicker.
  if @slope == 0 { return (million * million - used * used).isqrt() }
  moving = @moving(speed)
  prove grip.holds(@corner.radius, @corner.banking, @grip, @limit)
  prove speed * million <= (million - 1) * @limit

  // Both the moving car and the standing one are far enough under the limit to have some left.
  proof physics.some_is_left(@corner, @grip, speed, @limit)
  proof physics.some_is_left(@corner, @grip, 0, @limit)
  proof physics.standing_has_plenty(@corner, @grip)
  proof root_is_between(moving, @full(), @left_squared(speed))
  proof root_is_between(@standing, @full(), @left_squared(0))
  min(moving, @standing)
}

fn Bend.moving(self, speed: Squared) -> Int {
  require speed <= @limit
  claim is_root(result, @full(), @left_squared(speed))

  left_on_bank(@corner, @grip, @slope, @width, speed)
}

// The grip that the car has on a straight, in the unit of this corner's forces.
spec fn Bend.full(self) -> Int {
  claim result >= million * million

  @grip * grip.weight(@corner.radius, @corner.banking)
}

spec fn Bend.left_squared(self, speed: Int) -> Int { physics.left_squared(@corner, @grip, speed) }

// Whether `share` millionths of `full` fit in the root of `square`, and no more do. A millionth is
// rounded up to a whole unit of force.
spec fn is_root(share: Int, full: Int, square: Int) -> Bool {
  opaque

  unit = full.ceil_div(million)
  share >= 0 and share * share * (unit * unit) <= square < (share + 1) * (share + 1) * (unit * unit)
}

// This is √((grip · load)² − sideways²), in millionths of a straight's grip. The forces aren't
// rounded, or a faster car might come out with a hair more grip than a slower one.
fn left_on_bank(corner: Corner, tires: CentiG, slope: Slope, width: Width, speed: Squared) -> Int {
  proved require slope == grip.slope(corner.banking) and width == grip.width(corner.banking)
  proved require grip.holds(corner.radius, corner.banking, tires, speed)
  claim never panics

  spec full = tires * grip.weight(corner.radius, corner.banking)
  claim is_root(result, full, physics.left_squared(corner, tires, speed))

  (down, outward) = (corner.radius * gravity, speed * 100)
  pressing = min(down * 10_000 + outward * slope, 2 * down * width)
  sliding = max(outward * 10_000 - down * slope, 0)
  root(pressing * tires, sliding * 100, down * width * tires)
}

// The root of whole² − used², in millionths of `full`.
fn root(whole: Size, used: Size, full: Size) -> Int {
  require used <= whole <= 2 * full, full > 0
  claim never panics
  claim is_root(result, full, whole * whole - used * used)

  unit = full.ceil_div(million)
  Int((i128(whole) * whole - i128(used) * used) / (i128(unit) * unit)).isqrt()
}

proof fn root_is_between(share: Int, full: Int, square: Int) {
  require full >= million * million, is_root(share, full, square)
  claim if square * 8_000_000 >= full * full { share >= 350 }
  claim if square <= full * full { share <= million }

  spec unit = full.ceil_div(million)
  physics.squares_keep_order(999_999 * unit, full)
  physics.squares_keep_order(full, million * unit)
}

proof fn roots_keep_order(share: Int, other: Int, full: Int, square: Int, larger: Int) {
  require full > 0, is_root(share, full, square), is_root(other, full, larger), square <= larger
  claim share <= other
}

proof fn root_is_on_the_edge(share: Int, full: Int, square: Int) {
  require full >= million * million, is_root(share, full, square), share <= million
  claim Share { part: share, whole: million }.fits(full, square)
  claim not Share { part: share + 3, whole: million }.fits(full, square)

  spec unit = full.ceil_div(million)
  physics.squares_keep_order(share * full, share * million * unit)
  physics.squares_keep_order((share + 1) * million * unit, (share + 3) * full)
}

// A millionth of a limit, rounded up, is the most that `turning` overstates a speed by. The limit
// itself was rounded down by under one more.
pub spec fn margin(limit: Limit) -> Int { limit.ceil_div(million) + 1 }

// The spare share is on the circle's edge: it's inside, and three millionths more are outside at a
// speed that's a millionth nearer the limit.
pub proof fn spare_is_on_the_edge(bend: Bend, speed: Squared) {
  require speed <= bend.limit

  spec along = Share { part: bend.spare(speed), whole: million }
  spec more = Share { part: along.part + 3, whole: million }
  spec faster = speed + margin(bend.limit)
  claim physics.leaves(bend.corner, bend.grip, speed, along)
  claim not physics.leaves(bend.corner, bend.grip, faster, more)

  spec (standing, moving) = (bend.left_squared(0), bend.left_squared(speed))
  physics.never_dips(bend.corner, bend.grip, 0, speed)

  // Without room under the limit, there's no spare share, and the corner doesn't hold `faster`.
  spec has_room = turning(speed, bend.limit) < million
  if has_room and bend.slope == 0 {
    flat_is_on_the_edge(bend, speed)
  } else if has_room {
    spec (on_the_move, at_rest) = (bend.moving(speed), bend.standing)
    if moving <= standing {
      roots_keep_order(on_the_move, at_rest, bend.full(), moving, standing)
    } else {
      roots_keep_order(at_rest, on_the_move, bend.full(), standing, moving)
    }

    root_is_on_the_edge(along.part, bend.full(), min(moving, standing))
    if physics.leaves(bend.corner, bend.grip, faster, more) {
      physics.less_fits(
        more,
        more,
        bend.full(),
        min(bend.left_squared(faster), standing),
        min(moving, standing),
      )
    }
  }
}

proof fn flat_is_on_the_edge(bend: Bend, speed: Squared) {
  require bend.slope == 0, turning(speed, bend.limit) < million

  spec (used, spare, full) = (turning(speed, bend.limit), bend.spare(speed), bend.full())
  spec faster = speed + margin(bend.limit)
  claim Share { part: spare, whole: million }.fits(
    full,
    min(bend.left_squared(speed), bend.left_squared(0)),
  )
  claim not Share { part: spare + 3, whole: million }.fits(
    full,
    min(bend.left_squared(faster), bend.left_squared(0)),
  )

  // Each Squared of speed makes the same sideways force, and the limit is where that's `full`.
  spec per_unit = 100_000_000
  flat_forces(bend, faster)
  flat_forces(bend, bend.limit)
  flat_forces(bend, bend.limit + 1)
  prove speed * million <= used * bend.limit and used * (bend.limit + 1) <= faster * million
  mul_monotonic(bend.limit * per_unit, full, used)
  mul_monotonic(full, (bend.limit + 1) * per_unit, used)
  scales_up(spare, used, full, speed * per_unit, faster * per_unit)
}

proof fn flat_forces(bend: Bend, speed: Int) {
  require bend.slope == 0, speed >= 0

  spec used = speed * 100_000_000
  claim bend.left_squared(speed) == bend.full() * bend.full() - used * used
  claim grip.holds(bend.corner.radius, bend.corner.banking, bend.grip, speed)
    == (used <= bend.full())
}

// The circle in millionths is the circle in forces, for any sideways force from `low` to `high`
// that `used` stands between.
proof fn scales_up(spare: Int, used: Int, full: Int, low: Int, high: Int) {
  require spare >= 0, used >= 0, full > 0, 0 <= low * million <= used * full <= high * million
  require spare * spare <= million * million - used * used < (spare + 1) * (spare + 1)
  claim Share { part: spare, whole: million }.fits(full, full * full - low * low)
  claim not Share { part: spare + 3, whole: million }.fits(full, full * full - high * high)

  physics.squares_keep_order(low * million, used * full)
  physics.squares_keep_order(used * full, high * million)
}

pub proof fn less_spare_when_faster(bend: Bend, slower: Squared, faster: Squared) {
  require slower <= faster
  claim bend.spare(faster) <= bend.spare(slower)

  if bend.slope != 0 and turning(faster, bend.limit) < million {
    physics.never_dips(bend.corner, bend.grip, slower, faster)
    spec least = if bend.left_squared(0) <= bend.left_squared(faster) { 0 } else { faster }
    roots_keep_order(
      if least == 0 { bend.standing } else { bend.moving(faster) },
      bend.moving(slower),
      bend.full(),
      bend.left_squared(least),
      bend.left_squared(slower),
    )
  }
}
