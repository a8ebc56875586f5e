// The friction circle. Turning and changing speed draw on the same grip, and the squares of their
// shares add up to one at most. The circle grows and shrinks with the load.
import ./car { Car, Parts }
import ./grip { Slope, Width }
import ./physics { Share }
import ./track { Corner }
import ./units { Squared, gravity }

pub const million = 1_000_000
pub type Millionths = Int where 0 <= it <= million

// Millionths of the grip that a car has standing on a straight. Downforce can make it four times
// that.
pub type Spare = Int where 0 <= it <= 4 * million

// A corner's grip limit, as a squared speed. There's always room to move under it.
pub type Limit = Int where it > 1

// A corner as one car's tires meet it, with the figures that every step of it needs.
pub type Bend {
  pub readonly corner: Corner,
  pub readonly car: Car,
  pub readonly limit: Limit,
  slope: Slope,
  width: Width,
  standing: Int,
}
  claim @limit == grip.limit(@corner, @car)
  claim @slope == grip.slope(@corner.banking) and @width == grip.width(@corner.banking)
  claim is_root(@standing, unit(@corner, @car), physics.left_squared(@corner, @car, 0, 0))

pub fn Bend.new(corner: Corner, car: Car) -> Bend {
  (slope, width) = (grip.slope(corner.banking), grip.width(corner.banking))
  limit = grip.limit(corner, car)
  standing = left_on_bank(corner, car, slope, width, 0, 0)
  Bend { corner, car, limit, slope, width, standing }
}

pub fn spare_on_straight(car: Car, speed: Squared) -> Spare {
  million + car.downforce_at(speed) / (car.parts() / million)
}

// How near a speed is to the limit, rounded up. On the flat with no downforce, it's the share of
// the grip that turning uses.
fn turning(speed: Squared, limit: Limit) -> Millionths {
  min((speed * million).ceil_div(limit), million)
}

// The share that's left for braking or accelerating, rounded down.
pub fn Bend.spare(self, speed: Squared) -> Spare {
  claim never panics
  claim if @car.downforce == 0 { result <= million }

  // Within a millionth of the limit there's none. Under that, there's enough to change speed with.
  claim if speed * million <= (million - 1) * @limit { result >= 350 } else { result == 0 }

  used = turning(speed, @limit)
  if used == million { return 0 }

  // Where the load is just the car's weight, the sums are far smaller and quicker.
  if @is_plain() { return (million * million - used * used).isqrt() }
  @usable(speed)
}

fn Bend.is_plain(self) -> Bool { @slope == 0 and @car.downforce == 0 }

fn Bend.usable(self, speed: Squared) -> Int {
  proved require speed <= @limit
  claim is_root(result, unit(@corner, @car), physics.usable_squared(@corner, @car, speed))

  moving = left_on_bank(@corner, @car, @slope, @width, speed, speed)
  if @car.downforce == 0 { return min(moving, @standing) }
  min(moving, left_on_bank(@corner, @car, @slope, @width, 0, speed))
}

// A millionth of a standing car's grip on a straight, rounded up to a whole unit of force.
spec fn unit(corner: Corner, car: Car) -> Int {
  (car.grip * grip.weight(corner.radius, corner.banking)).ceil_div(million) * grip.parts(car)
}

// Whether `share` units fit in the root of `square`, and no more do.
spec fn is_root(share: Int, unit: Int, square: Int) -> Bool {
  opaque

  share >= 0 and share * share * (unit * unit) <= square < (share + 1) * (share + 1) * (unit * unit)
}

// This is √((grip · load)² − sideways²) in millionths, with the downforce of the speed `air`. The
// forces aren't rounded, or what's left might dip by a hair and recover.
fn left_on_bank(
  corner: Corner,
  car: Car,
  slope: Slope,
  width: Width,
  speed: Squared,
  air: Squared,
) -> Int {
  proved require slope == grip.slope(corner.banking) and width == grip.width(corner.banking)
  proved require physics.used_grip(corner, car, speed)
    <= physics.whole_grip(corner, car, speed, air)
  claim never panics
  claim is_root(result, unit(corner, car), physics.left_squared(corner, car, speed, air))

  (down, outward) = (corner.radius * gravity, speed * 100)
  pressing = min(down * 10_000 + outward * slope, 2 * down * width)
  sliding = max(outward * 10_000 - down * slope, 0)
  full = down * width * car.grip
  wings = i128(full) * car.downforce_at(air)
  whole = square_down(
    pressing * car.grip + Int(wings / car.parts()),
    Int(wings % car.parts()),
    car.parts(),
  )
  root(whole - i128(sliding * 100) * (sliding * 100), full.ceil_div(million))
}

// The square of `whole` and `rest` parts, rounded down. Squaring it in parts would overflow.
fn square_down(whole: Size, rest: Size, parts: Parts) -> i128 {
  require rest < parts
  claim never panics

  spec exact = whole * parts + rest
  claim result * (parts * parts) <= exact * exact < (result + 1) * (parts * parts)

  i128(whole) * whole + (2 * i128(whole) * rest + i128(rest) * rest / parts) / parts
}

fn root(square: i128, unit: Size) -> Int {
  require unit > 0, square >= 0
  claim is_root(result, unit, square)

  Int(square / (i128(unit) * unit)).isqrt()
}

proof fn roots_keep_order(share: Int, other: Int, unit: Int, square: Int, larger: Int) {
  require unit > 0, is_root(share, unit, square), is_root(other, unit, larger), square <= larger
  claim share <= other
}

// A millionth of a limit, rounded up, is the most that `turning` overstates a speed by. The limit
// itself was rounded down by under one more.
pub spec fn margin(limit: Limit) -> Int { limit.ceil_div(million) + 1 }

// The spare share is on the circle's edge: it's inside, and six millionths more are outside, either
// at this speed or at one that's a millionth nearer the limit.
pub proof fn spare_is_on_the_edge(bend: Bend, speed: Squared) {
  require speed <= bend.limit

  spec along = Share { part: bend.spare(speed), whole: million }
  spec more = Share { part: along.part + 6, whole: million }
  claim physics.leaves(bend.corner, bend.car, speed, along)
  claim not physics.leaves(bend.corner, bend.car, speed, more)
    or not physics.leaves(bend.corner, bend.car, speed + margin(bend.limit), more)
}

// The circle in millionths is the circle in forces, for any sideways force from `low` to `high`
// that `used` stands between.
proof fn scales_up(spare: Int, used: Int, full: Int, low: Int, high: Int) {
  require spare >= 0, used >= 0, full > 0, 0 <= low * million <= used * full <= high * million
  require spare * spare <= million * million - used * used < (spare + 1) * (spare + 1)
  claim Share { part: spare, whole: million }.fits(full, full * full - low * low)
  claim not Share { part: spare + 6, whole: million }.fits(full, full * full - high * high)

  physics.squares_keep_order(low * million, used * full)
  physics.squares_keep_order(used * full, high * million)
}

pub proof fn spare_never_dips(bend: Bend, slower: Squared, middle: Squared, faster: Squared) {
  require slower <= middle <= faster
  claim bend.spare(middle) >= min(bend.spare(slower), bend.spare(faster))
}

// Without downforce, a faster car never has more grip.
pub proof fn less_spare_when_faster(bend: Bend, slower: Squared, faster: Squared) {
  require slower <= faster, bend.car.downforce == 0
  claim bend.spare(faster) <= bend.spare(slower)
}
