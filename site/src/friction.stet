// The friction circle. Turning and changing speed draw on the same grip, and the squares of their
// shares add up to one at most. On a bank, the circle grows and shrinks with the load.
import ./grip { Slope, Width }
import ./physics { Share }
import ./track { Corner }
import ./units { CentiG, Squared, gravity }

pub const million = 1_000_000
pub type Millionths = Int where 0 <= it <= million

// A corner's grip limit, as a squared speed. There's always room to move under it.
pub type Limit = Int where it > 1

// A corner as one car's tires meet it, with the figures that every step of it needs.
pub type Bend {
  pub readonly corner: Corner,
  pub readonly grip: CentiG,
  pub readonly limit: Limit,
  slope: Slope,
  width: Width,
}
  claim @limit == grip.limit(@corner, @grip)
  claim @slope == grip.slope(@corner.banking) and @width == grip.width(@corner.banking)

pub fn Bend.new(corner: Corner, tires: CentiG) -> Bend {
  (slope, width) = (grip.slope(corner.banking), grip.width(corner.banking))
  Bend { corner, grip: tires, limit: grip.limit(corner, tires), slope, width }
}

// How near a speed is to the limit, rounded up. On the flat, it's the share of the grip that
// turning uses.
fn turning(speed: Squared, limit: Limit) -> Millionths {
  min((speed * million).ceil_div(limit), million)
}

// The share of a straight's grip that's left for braking or accelerating, rounded down. Within a
// millionth of the limit, there's none.
pub fn Bend.spare(self, speed: Squared) -> Millionths {
  used = turning(speed, @limit)
  if used == million { return 0 }

  // On the flat the load is just the car's weight, so the sums are far smaller and quicker.
  if @slope == 0 { return (million * million - used * used).isqrt() }
  min(@left_on_bank(speed), @left_on_bank(0))
}

// This is √((grip · load)² − sideways²), in millionths of a straight's grip. The forces aren't
// rounded, or a faster car might come out with a hair more grip than a slower one.
fn Bend.left_on_bank(self, speed: Squared) -> Int {
  require speed <= @limit

  (down, outward) = (@corner.radius * gravity, speed * 100)
  pressing = min(down * 10_000 + outward * @slope, 2 * down * @width)
  sliding = max(outward * 10_000 - down * @slope, 0)
  (whole, used) = (i128(pressing) * @grip, i128(sliding) * 100)
  millionth = i128((down * @width * @grip).ceil_div(million))
  Int((whole * whole - used * used) / (millionth * millionth)).isqrt()
}

// A millionth of a limit, rounded up, is the most that `turning` overstates a speed by. The limit
// itself was rounded down by under one more.
pub spec fn margin(limit: Limit) -> Int { limit.ceil_div(million) + 1 }

// The spare share is on the circle's edge: it's inside, and two millionths more are outside at a
// speed that's a millionth nearer the limit.
pub proof fn spare_is_on_the_edge(bend: Bend, speed: Squared) {
  require speed <= bend.limit

  spec along = Share { part: bend.spare(speed), whole: million }
  spec more = Share { part: along.part + 2, whole: million }
  claim physics.leaves(bend.corner, bend.grip, speed, along)
  claim not physics.leaves(bend.corner, bend.grip, speed + margin(bend.limit), more)
}

pub proof fn less_spare_when_faster(bend: Bend, slower: Squared, faster: Squared) {
  require slower <= faster
  claim bend.spare(faster) <= bend.spare(slower)
}
