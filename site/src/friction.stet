// The friction circle. Turning and changing speed draw on the same grip, and the squares of their
// shares add up to one at most.
import ./physics { Share }
import ./units { Squared }

pub const million = 1_000_000
pub type Millionths = Int where 0 <= it <= million

// A corner's grip limit, as a squared speed. There's always room to move under it.
pub type Limit = Int where it > 1

// The share of the grip that turning uses, rounded up.
fn turning(speed: Squared, limit: Limit) -> Millionths {
  min((speed * million).ceil_div(limit), million)
}

// The share that's left for braking or accelerating, rounded down.
pub fn spare(speed: Squared, limit: Limit) -> Millionths {
  used = turning(speed, limit)
  (million * million - used * used).isqrt()
}

pub proof fn stays_in_the_circle(speed: Squared, limit: Limit) {
  require speed <= limit

  spec (used, left) = (turning(speed, limit), spare(speed, limit))
  claim used * limit >= speed * million
  claim used * used + left * left <= million * million
}

// A millionth of a limit, rounded up, which is the most that `turning` overstates a speed by.
pub spec fn margin(limit: Limit) -> Int { limit.ceil_div(million) }

// The spare share is on the circle's edge: it's inside, and a millionth more of each is outside.
pub proof fn spare_is_on_the_edge(speed: Squared, limit: Limit) {
  require speed <= limit

  spec along = Share { part: spare(speed, limit), whole: million }
  spec across = Share { part: speed, whole: limit }
  spec more = Share { part: along.part + 1, whole: million }
  spec wider = Share { part: speed + margin(limit), whole: limit }
  claim physics.is_in_circle(along, across)
  claim not physics.is_in_circle(more, wider)

  spec used = Share { part: turning(speed, limit), whole: million }
  physics.less_stays_in_circle(along, across, along, used)
  if physics.is_in_circle(more, wider) { physics.less_stays_in_circle(more, used, more, wider) }
}

pub proof fn less_spare_when_faster(slower: Squared, faster: Squared, limit: Limit) {
  require slower <= faster
  claim spare(faster, limit) <= spare(slower, limit)
}
