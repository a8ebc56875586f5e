// Finds where a run brakes, and whether each braking zone is for a corner or the exit limit.
import ./driver
import ./run { Run }
import ./step
import ./track { Shape, Target }
import ./units { Squared, squared }

// The car brakes without a break from one point of the run to another, where it comes to `target`.
// On the way it enters the corners in `through`.
pub data Zone { from: Size, to: Size, target: Target, through: List<Size> }

// The engine never slows a car, so one that slows on a step is braking.
pub spec fn is_braking(speeds: [Squared], at: Int) -> Bool {
  0 <= at < speeds.size - 1 and speeds[at + 1] < speeds[at]
}

// Whether the car brakes at the zone's start, and the ceiling falls from there to where the target
// begins, at which it's that corner's own limit, or the exit limit.
pub spec fn Zone.is_for_target(self, run: Run) -> Bool {
  run.ending is :finished(_)
    and @from < @to <= run.steps.size
    and is_braking(run.speeds, @from)
    and run.speeds[@from + 1] == run.ceilings[@from + 1]
    and (every at in @from..@to { run.ceilings[at + 1] < run.ceilings[at] })
    and @target == run.target_at(@to)
    and @to == run.point_of(@target)
    and match @target {
      :exit => run.exit_limit is some(limit) and run.ceilings[@to] == squared(limit)
      :turn(piece) =>
        run.shapes[piece] is :corner(_) and not run.steps[@to].has_room(run.ceilings[@to])
    }
}

// Whether `corners` are just those that begin between two points, each once and in order.
spec fn are_entered(run: Run, from: Size, to: Size, corners: [Size]) -> Bool {
  (every i in 1..corners.size { corners[i - 1] < corners[i] }) and every piece: Size {
    corners.has(piece)
      == (piece < run.shapes.size
        and run.shapes[piece] is :corner(_)
        and from < run.start_of(piece) < to)
  }
}

// Whether its corners come in order, and they and its target all begin after the braking does.
pub fn Zone.is_in_order(self, run: Run) -> Bool {
  @from < @to
    and @to == run.point_of(@target)
    and @through.all(corner => @target.is_beyond(corner) and @from < run.start_of(corner))
    and @through.is_sorted()
}

spec fn is_in_a_zone(found: [Zone], at: Int) -> Bool {
  any zone in found { zone.from <= at < zone.to }
}

// The first step from `start` on where the car brakes.
pub fn next_braking(speeds: [Squared], start: Size) -> Size? {
  claim if result is some(at) { at >= start and is_braking(speeds, at) }
  claim every at in start..(result else speeds.size) { not is_braking(speeds, at) }

  for at in start..speeds.size - 1 {
    if speeds[at + 1] < speeds[at] { return at }
  }

  none
}

// A run that was too fast has no zones, since it missed its braking point before the start.
pub fn zones(run: Run) -> List<Zone> {
  claim terminates
  claim never panics
  claim every zone in result {
    zone.is_for_target(run) and are_entered(run, zone.from, zone.to, zone.through)
  }

  claim every zone in result { zone.is_in_order(run) }
  claim every i in 1..result.size { result[i - 1].to <= result[i].from }

  // No braking is left out: outside the zones, the car never slows.
  claim if run.ending is :finished(_) {
    every at in 0..run.steps.size {
      if is_braking(run.speeds, at) { is_in_a_zone(result, at) }
    }
  }

  var found = List<Zone>(), done: Size = 0
  if run.crash() is not none { return found }
  while next_braking(run.speeds, done) is some(from) {
    decreases run.speeds.size - done
    invariant every zone in found { zone.to <= done }
    invariant every at in 0..done {
      if is_braking(run.speeds, at) { is_in_a_zone(found, at) }
    }

    zone = zone_from(run, from)
    done = zone.to
    found.push(zone)
  }

  found
}

fn zone_from(run: Run, from: Size) -> Zone {
  proved require run.ending is :finished(_) and is_braking(run.speeds, from)
  claim terminates
  claim never panics
  claim result.from == from and result.is_for_target(run)
  claim are_entered(run, from, result.to, result.through) and result.is_in_order(run)

  // The ceiling falls all the way to the corner that sets it, or to the exit.
  var to = from + 1
  while to < run.steps.size and run.ceilings[to + 1] < run.ceilings[to] {
    invariant from < to <= run.steps.size
    invariant every at in from..to { run.ceilings[at + 1] < run.ceilings[at] }

    to += 1
  }

  proof step.allows_any_part(
    run.steps[to - 1],
    run.ceilings[to - 1],
    run.ceilings[to],
    run.ceilings[to] + 1,
  )
  proof step.brakes_just_where_there_is_room(run.steps[to - 1], run.ceilings[to])
  proof if to < run.steps.size {
    step.brakes_just_where_there_is_room(run.steps[to], run.ceilings[to])
  }

  target = run.target_at(to)
  Zone { from, to, target, through: corners_between(run.shapes, run.steps[from].piece, target) }
}

fn corners_between(shapes: [Shape], first: Size, target: Target) -> List<Size> {
  claim every i in 1..result.size { result[i - 1] < result[i] }
  claim every piece: Size {
    result.has(piece)
      == (first < piece < shapes.size and target.is_beyond(piece) and shapes[piece] is :corner(_))
  }

  var corners = List<Size>()
  for piece in first + 1..shapes.size {
    if target.is_beyond(piece) and shapes[piece] is :corner(_) { corners.push(piece) }
  }

  corners
}

// The target really forces the braking. A car that's any faster after the zone's first step comes
// to the target above its ceiling, which is the target's limit, however it brakes in between.
pub proof fn later_is_too_late(run: Run, zone: Zone, speeds: [Squared]) {
  require zone.is_for_target(run), speeds.size > zone.to
  require speeds[zone.from + 1] > run.speeds[zone.from + 1]
  require every at in zone.from + 1..zone.to { run.steps[at].allows(speeds[at], speeds[at + 1]) }

  claim speeds[zone.to] > run.ceilings[zone.to]

  // A car that's above one ceiling is above the next, and so on to the target.
  prove every at in zone.from + 1..zone.to {
    speeds[at] <= run.ceilings[at] or speeds[at + 1] > run.ceilings[at + 1]
  } by {
    if speeds[at + 1] <= run.ceilings[at + 1] {
      step.starts_within(run.steps[at], speeds[at], speeds[at + 1], run.ceilings[at + 1])
    }
  }
}

pub fn Zone.meters(self, run: Run) -> F64 { run.positions[@to] - run.positions[@from] }

// The hardest braking in the zone, in g.
pub fn Zone.peak(self, run: Run) -> F64 {
  var peak = 0.0
  for at in @from..@to { peak = max(peak, -run.acceleration(at)) }
  peak
}
