// The friction circle. Turning and changing speed draw on the same grip, and the squares of their
// shares add up to one at most.
import ./units { Squared }

pub const million = 1_000_000
pub type Millionths = Int where 0 <= it <= million

// A corner's grip limit, as a squared speed.
pub type Limit = Int where it > 0

// The share of the grip that turning uses, rounded up.
fn turning(speed: Squared, limit: Limit) -> Millionths {
  min((speed * million).ceil_div(limit), million)
}

// The share that's left for braking or accelerating, rounded down.
pub fn spare(speed: Squared, limit: Limit) -> Millionths {
  used = turning(speed, limit)
  (million * million - used * used).isqrt()
}

pub proof fn stays_in_the_circle(speed: Squared, limit: Limit) {
  require speed <= limit

  spec (used, left) = (turning(speed, limit), spare(speed, limit))
  claim used * limit >= speed * million
  claim used * used + left * left <= million * million
}

pub proof fn less_spare_when_faster(slower: Squared, faster: Squared, limit: Limit) {
  require slower <= faster
  claim spare(faster, limit) <= spare(slower, limit)
}
