// Finds where a run brakes, and whether each braking zone is for a corner or the exit limit.
import ./driver
import ./run { Run }
import ./step
import ./track { Shape, Target }
import ./units { Squared, squared }

// The car brakes without a break from one point of the run to another, where it comes to `target`.
// On the way it enters the corners in `through`.
pub data Zone { from: Size, to: Size, target: Target, through: List<Size> }

// The engine never slows a car, so one that slows on a step is braking.
spec fn is_braking(speeds: [Squared], at: Int) -> Bool {
  0 <= at < speeds.size - 1 and speeds[at + 1] < speeds[at]
}

// Whether the car brakes at the zone's start, and the ceiling falls from there to where the target
// begins, at which it's that corner's own limit, or the exit limit.
spec fn Zone.is_for_target(self, run: Run) -> Bool {
  run.ending is :finished(_)
    and @from < @to <= run.steps.size
    and is_braking(run.speeds, @from)
    and run.speeds[@from + 1] == run.ceilings[@from + 1]
    and (every at in @from..@to { run.ceilings[at + 1] < run.ceilings[at] })
    and @target == run.target_at(@to)
    and @to == run.point_of(@target)
    and match @target {
      :exit => run.exit_limit is some(limit) and run.ceilings[@to] == squared(limit)
      :turn(piece) =>
        run.shapes[piece] is :corner(_) and not run.steps[@to].has_room(run.ceilings[@to])
    }
}

// Whether `corners` are just those that begin between two points, each once and in order.
spec fn are_entered(run: Run, from: Size, to: Size, corners: [Size]) -> Bool {
  (every i in 1..corners.size { corners[i - 1] < corners[i] }) and every piece: Size {
    corners.has(piece)
      == (piece < run.shapes.size
        and run.shapes[piece] is :corner(_)
        and from < run.start_of(piece) < to)
  }
}

spec fn is_in_a_zone(found: [Zone], at: Int) -> Bool {
  any zone in found { zone.from <= at < zone.to }
}

// The first step from `start` on where the car brakes.
fn next_braking(speeds: [Squared], start: Size) -> Size? {
  claim if result is some(at) { at >= start and is_braking(speeds, at) }
  claim every at in start..(result else speeds.size) { not is_braking(speeds, at) }

  for at in start..speeds.size - 1 {
    if speeds[at + 1] < speeds[at] { return at }
  }

  none
}

// A run that was too fast has no zones, since it missed its braking point before the start.
pub fn zones(run: Run) -> List<Zone> {
  claim terminates
  claim never panics
  claim every zone in result {
    zone.is_for_target(run) and are_entered(run, zone.from, zone.to, zone.through)
  }

  claim every zone in result { zone.is_in_order(run) }
  claim every i in 1..result.size { result[i - 1].to <= result[i].from }

  // No braking is left out: outside the zones, the car never slows.
  claim if run.ending is :finished(_) {
    every at in 0..run.steps.size {
      if is_braking(run.speeds, at) { is_in_a_zone(result, at) }
    }
  }

  var found = List<Zone>(), done: Size = 0
  if run.crash() is not none { return found }
  while next_braking(run.speeds, done) is some(from) {
    decreases run.speeds.size - done
    invariant every zone in found { zone.to <= done }
    invariant every at in 0..done {
      if is_braking(run.speeds, at) { is_in_a_zone(found, at) }
    }

    zone = zone_from(run, from)
    done = zone.to
    found.push(zone)
  }

  found
}

fn zone_from(run: Run, from: Size) -> Zone {
  proved require run.ending is :finished(_) and is_braking(run.speeds, from)
  claim terminates
  claim never panics
  claim result.from == from and result.is_for_target(run)
  claim are_entered(run, from, result.to, result.through) and result.is_in_order(run)

  // The ceiling falls all the way to the corner that sets it, or to the exit.
  var to = from + 1
  while to < run.steps.size and run.ceilings[to + 1] < run.ceilings[to] {
    invariant from < to <= run.steps.size
    invariant every at in from..to { run.ceilings[at + 1] < run.ceilings[at] }

    to += 1
  }

  proof step.allows_any_part(
    run.steps[to - 1],
    run.ceilings[to - 1],
    run.ceilings[to],
    run.ceilings[to] + 1,
  )
  proof step.brakes_just_where_there_is_room(run.steps[to - 1], run.ceilings[to])
  proof if to < run.steps.size {
    step.brakes_just_where_there_is_room(run.steps[to], run.ceilings[to])
  }

  target = run.target_at(to)
  Zone { from, to, target, through: corners_between(run.shapes, run.steps[from].piece, target) }
}

fn corners_between(shapes: [Shape], first: Size, target: Target) -> List<Size> {
  claim every i in 1..result.size { result[i - 1] < result[i] }
  claim every piece: Size {
    result.has(piece)
      == (first < piece < shapes.size and target.is_beyond(piece) and shapes[piece] is :corner(_))
  }

  var corners = List<Size>()
  for piece in first + 1..shapes.size {
    if target.is_beyond(piece) and shapes[piece] is :corner(_) { corners.push(piece) }
  }

  corners
}

// The target really forces the braking. A car that's any faster after the zone's first step comes
// to the target above its ceiling, which is the target's limit, however it brakes in between.
pub proof fn later_is_too_late(run: Run, zone: Zone, speeds: [Squared]) {
  require zone.is_for_target(run), speeds.size > zone.to
  require speeds[zone.from + 1] > run.speeds[zone.from + 1]
  require every at in zone.from + 1..zone.to { run.steps[at].allows(speeds[at], speeds[at + 1]) }

  claim speeds[zone.to] > run.ceilings[zone.to]

  // A car that's above one ceiling is above the next, and so on to the target.
  prove every at in zone.from + 1..zone.to {
    speeds[at] <= run.ceilings[at] or speeds[at + 1] > run.ceilings[at + 1]
  } by {
    if speeds[at + 1] <= run.ceilings[at + 1] {
      step.starts_within(run.steps[at], speeds[at], speeds[at + 1], run.ceilings[at + 1])
    }
  }
}

// The last point up to the zone at which the car is under its ceiling, or else the start. The
// target may have been holding the car back since then, but can't have done so before.
fn Zone.lead_in(self, run: Run) -> Size {
  require @from < run.speeds.size
  claim result <= @from and (result == 0 or run.speeds[result] < run.ceilings[result])

  for at in reverse 1..=@from {
    if run.speeds[at] < run.ceilings[at] { return at }
  }

  0
}

// A way of driving from the start of the section to some point, with its ceilings.
data Attempt { ceilings: List<Squared>, speeds: List<Squared> }

// Whether it enters as the run does, and is flat out on a road that's clear from `end` on.
spec fn Attempt.is_clear_from(self, run: Run, end: Size) -> Bool {
  if end > run.end() { return false }
  steps = run.steps[..end]
  driver.are_clear_ceilings(steps, @ceilings)
    and driver.is_flat_out(steps, run.car, @ceilings, @speeds)
    and @speeds[0] == run.speeds[0]
}

spec fn Attempt.is_without_target(self, zone: Zone, run: Run) -> Bool {
  zone.from <= zone.to and @is_clear_from(run, zone.to)
}

// Taking the target away changes the car's speed only where the run is on its ceiling.
proof fn same_under_the_ceiling(zone: Zone, run: Run, other: Attempt, at: Size) {
  require run.ending is :finished(_), other.is_without_target(zone, run), at <= zone.to
  claim other.speeds[at] >= run.speeds[at]
  claim other.speeds[at] == run.speeds[at] or run.speeds[at] == run.ceilings[at]

  if at > 0 {
    same_under_the_ceiling(zone, run, other, at - 1)
    if run.speeds[at] > other.ceilings[at] {
      driver.no_recovery_above(run.steps[..zone.to], other.ceilings, run.speeds[..=zone.to], at)
    }

    // If the other car is already faster, the ceiling isn't rising, so the run stays on it.
    if other.speeds[at - 1] > run.speeds[at - 1] {
      prove run.steps[at - 1].allows(other.speeds[at - 1], other.speeds[at])
      prove run.ceilings[at] <= run.ceilings[at - 1]
      if other.speeds[at] <= run.ceilings[at] {
        step.starts_within(
          run.steps[at - 1],
          other.speeds[at - 1],
          other.speeds[at],
          run.ceilings[at],
        )
      }

      prove other.speeds[at] > run.ceilings[at]
      prove run.speeds[at] == run.ceilings[at]
    } else {
      prove run.steps[..zone.to][at - 1] == run.steps[at - 1]
    }
  }
}

// Where braking would begin if the road were clear from the zone's target on, with no exit limit.
// It's none if the car then wouldn't brake at all.
pub fn Zone.start_without_target(self, run: Run) -> Size? {
  require run.ending is :finished(_), @from < @to <= run.steps.size
  claim terminates
  claim never panics except [driver.engine_stalled]
  claim if result is some(later) { @from <= later < @to }

  // Such a car doesn't brake in the zone before the result, and does brake there.
  claim every it: Attempt {
    if it.is_without_target(self, run) {
      (every at in @from..(result else @to) { not is_braking(it.speeds, at) })
        and (result is none or is_braking(it.speeds, result else @to))
    }
  }

  start = @lead_in(run)
  steps = run.steps[start..@to]
  ceilings = driver.find_ceilings(steps)
  entry = run.speeds[start]

  // The car got over these steps, so taking the target away can't have made it too fast for them.
  prove entry <= ceilings[0] by {
    if entry > ceilings[0] {
      driver.no_recovery_above(steps, ceilings, run.speeds[start..=@to], 0)
    }
  }

  speeds = driver.drive(steps, run.car, ceilings, entry)

  // From the lead-in on, any such car drives just these speeds.
  prove every it: Attempt {
    if it.is_without_target(self, run) { it.speeds[start..] == speeds }
  } by {
    same_under_the_ceiling(self, run, it, start)
    driver.ceilings_are_unique(steps, it.ceilings[start..], ceilings)
    driver.flat_out_is_unique(steps, run.car, ceilings, it.speeds[start..], speeds)
  }

  next_braking(speeds, @from - start).map(at => start + at)
}

// Whether `cause` is a corner in the zone or its target, and comes after a corner that's in it.
spec fn Zone.has_later(self, cause: Target) -> Bool {
  (cause == @target or (cause is :turn(turn) and @through.has(turn)))
    and any corner in @through { cause.is_beyond(corner) }
}

// Whether, with a clear road from `cause` on, the car would brake later than it does or not at all.
spec fn Zone.is_forced_by(self, run: Run, cause: Target) -> Bool {
  every it: Attempt {
    if it.is_clear_from(run, run.point_of(cause)) { not is_braking(it.speeds, @from) }
  }
}

// Whether it would brake at the same point all the same.
spec fn Zone.is_needed_without(self, run: Run, cause: Target) -> Bool {
  every it: Attempt {
    if it.is_clear_from(run, run.point_of(cause)) { is_braking(it.speeds, @from) }
  }
}

// Whether its corners come in order, and they and its target all begin after the braking does.
fn Zone.is_in_order(self, run: Run) -> Bool {
  @from < @to
    and @to == run.point_of(@target)
    and @through.all(corner => @target.is_beyond(corner) and @from < run.start_of(corner))
    and @through.is_sorted()
}

// The zone as far as the last corner, or the exit, that forces its braking before an earlier
// corner. It's none if the first corner needs the same braking point by itself.
pub fn Zone.forced_part(self, run: Run) -> Zone? {
  require run.ending is :finished(_), @is_in_order(run)
  claim terminates
  claim never panics except [driver.engine_stalled]
  claim if result is some(part) {
    @has_later(part.target)
      and @is_forced_by(run, part.target)
      and (part.from, part.to) == (@from, run.point_of(part.target))
      and part.through == @through.filter(corner => part.target.is_beyond(corner))
  }

  // No corner or exit after that one forces it.
  claim every cause: Target {
    if @has_later(cause)
        and (if result is some(part) { cause.is_after(part.target) } else { true }) {
      @is_needed_without(run, cause)
    }
  }

  targets = @through.map(corner => Target.turn(corner)) + [@target]
  for i, target in reverse targets {
    invariant every cause in targets[i..] {
      if @has_later(cause) { @is_needed_without(run, cause) }
    }

    through = @through.filter(corner => target.is_beyond(corner))
    part = Zone { from: @from, to: run.point_of(target), target, through }
    if not through.is_empty() and part.start_without_target(run) != @from {
      // They're in order, so each that's later has been tried.
      prove every cause in targets { not cause.is_after(target) or targets[i + 1..].has(cause) }
      return part
    }
  }

  none
}

// Whether a later corner or the exit limit forces the zone's braking before an earlier corner.
pub fn Zone.is_early(self, run: Run) -> Bool {
  require run.ending is :finished(_), @is_in_order(run)
  claim if result {
    any cause: Target { @has_later(cause) and @is_forced_by(run, cause) }
  } else {
    every cause: Target {
      if @has_later(cause) { @is_needed_without(run, cause) }
    }
  }

  @forced_part(run) is not none
}

// For the exit's zone, the car that it's judged against is just the same run with no exit limit.
pub proof fn exit_is_judged_without_its_limit(zone: Zone, run: Run, free: Run) {
  require zone.is_for_target(run), zone.target is :exit
  require free.exit_limit is none, free.steps == run.steps, free.car == run.car
  require free.speeds[0] == run.speeds[0]
  claim Attempt { ceilings: free.ceilings, speeds: free.speeds }.is_without_target(zone, run)

  if free.ending is :too_fast(_) {
    driver.none_slower(
      run.steps,
      units.max_squared,
      free.speeds,
      run.speeds[..=free.end()],
      free.end(),
    )
  }
}

pub fn Zone.meters(self, run: Run) -> F64 { run.positions[@to] - run.positions[@from] }

// The hardest braking in the zone, in g.
pub fn Zone.peak(self, run: Run) -> F64 {
  var peak = 0.0
  for at in @from..@to { peak = max(peak, -run.acceleration(at)) }
  peak
}
