// Judges which braking zones are yellow. That's when a later turn, or the exit limit, forces the
// braking before an earlier turn.
import ./braking { Zone, is_braking, next_braking }
import ./driver
import ./run { Run }
import ./step
import ./track { Target }
import ./units { Squared }

// `cause` forces a zone's braking before the turns in `before`. With a clear road from the cause
// on, the braking would start at the point `start_without`, or not at all.
pub data Forcing { cause: Target, before: List<Size>, start_without: Size? }

// A zone with no forcing is red.
pub data JudgedZone { zone: Zone, forcing: Forcing? }

pub fn JudgedZone.is_yellow(self) -> Bool { @forcing is not none }

// A way of driving from the start of the section to some point, with its ceilings.
data Attempt { ceilings: List<Squared>, speeds: List<Squared> }

// Whether it enters as the run does, and is flat out on a road that's clear from `end` on.
spec fn Attempt.is_clear_from(self, run: Run, end: Size) -> Bool {
  if end > run.end() { return false }
  steps = run.steps[..end]
  driver.are_clear_ceilings(steps, @ceilings)
    and driver.is_flat_out(steps, run.car, @ceilings, @speeds)
    and @speeds[0] == run.speeds[0]
}

// Whether, with a clear road from `end` on, the first braking from `from` on is at `start`.
spec fn would_start_at(run: Run, from: Size, end: Size, start: Size?) -> Bool {
  (if start is some(at) { from <= at < end } else { true }) and every it: Attempt {
    if it.is_clear_from(run, end) {
      (every at in from..(start else end) { not is_braking(it.speeds, at) })
        and (start is none or is_braking(it.speeds, start else end))
    }
  }
}

// Whether `cause` is a turn in the zone or its target, and comes after a turn that's in it.
spec fn is_later_in(zone: Zone, cause: Target) -> Bool {
  (cause == zone.target or (cause is :turn(turn) and zone.through.has(turn)))
    and any corner in zone.through { cause.is_beyond(corner) }
}

// Whether, with a clear road from `cause` on, the car would brake later than it does or not at all.
spec fn is_forced_by(run: Run, zone: Zone, cause: Target) -> Bool {
  every it: Attempt {
    if it.is_clear_from(run, run.point_of(cause)) { not is_braking(it.speeds, zone.from) }
  }
}

// Whether it would brake at the same point all the same.
spec fn is_needed_without(run: Run, zone: Zone, cause: Target) -> Bool {
  every it: Attempt {
    if it.is_clear_from(run, run.point_of(cause)) { is_braking(it.speeds, zone.from) }
  }
}

// Judging drives the road again for each turn in a zone, so do it once for a run.
pub fn judge(run: Run) -> List<JudgedZone> {
  claim terminates
  claim never panics except [driver.engine_stalled]

  spec zones = braking.zones(run)
  claim result.size == zones.size and every i, it in result {
    it.zone == zones[i] and it.forcing == find_forcing(run, zones[i])
  }

  claim every it in result {
    if it.is_yellow() {
      any cause: Target {
        is_later_in(it.zone, cause) and is_forced_by(run, it.zone, cause)
      }
    } else {
      every cause: Target {
        if is_later_in(it.zone, cause) { is_needed_without(run, it.zone, cause) }
      }
    }
  }

  braking.zones(run).map(zone => JudgedZone { zone, forcing: find_forcing(run, zone) })
}

// The last turn, or the exit, that forces a zone's braking before an earlier turn. It's none if the
// first turn needs the same braking point by itself.
fn find_forcing(run: Run, zone: Zone) -> Forcing? {
  require run.ending is :finished(_), zone.is_in_order(run)
  claim terminates
  claim never panics except [driver.engine_stalled]
  claim if result is some(found) {
    is_later_in(zone, found.cause)
      and is_forced_by(run, zone, found.cause)
      and found.before == zone.through.filter(corner => found.cause.is_beyond(corner))
      and would_start_at(run, zone.from, run.point_of(found.cause), found.start_without)
  }

  // No turn or exit after that one forces it.
  claim every cause: Target {
    is_after = if result is some(found) { cause.is_after(found.cause) } else { true }
    if is_after and is_later_in(zone, cause) { is_needed_without(run, zone, cause) }
  }

  causes = zone.through.map(corner => Target.turn(corner)) + [zone.target]
  for i, cause in reverse causes {
    invariant every it in causes[i..] {
      if is_later_in(zone, it) { is_needed_without(run, zone, it) }
    }

    before = zone.through.filter(corner => cause.is_beyond(corner))
    if before.is_empty() { continue }
    start_without = start_on_clear_road(run, zone.from, run.point_of(cause))
    if start_without != zone.from {
      // They're in order, so each that's later has been tried.
      prove every it in causes { not it.is_after(cause) or causes[i + 1..].has(it) }
      return Forcing { cause, before, start_without }
    }
  }

  none
}

// Where the braking that starts at `from` would start if the road were clear from `end` on, with no
// exit limit. It's none if the car then wouldn't brake at all.
pub fn start_on_clear_road(run: Run, from: Size, end: Size) -> Size? {
  require run.ending is :finished(_), from < end <= run.steps.size
  claim terminates
  claim never panics except [driver.engine_stalled]
  claim would_start_at(run, from, end, result)

  start = lead_in(run, from)
  steps = run.steps[start..end]
  ceilings = driver.find_ceilings(steps)
  entry = run.speeds[start]

  // The car got over these steps, so clearing the road can't have made it too fast for them.
  prove entry <= ceilings[0] by {
    if entry > ceilings[0] {
      driver.no_recovery_above(steps, ceilings, run.speeds[start..=end], 0)
    }
  }

  speeds = driver.drive(steps, run.car, ceilings, entry)

  // From the lead-in on, any such car drives just these speeds.
  prove every it: Attempt {
    if it.is_clear_from(run, end) { it.speeds[start..] == speeds }
  } by {
    same_under_the_ceiling(run, end, it, start)
    driver.ceilings_are_unique(steps, it.ceilings[start..], ceilings)
    driver.flat_out_is_unique(steps, run.car, ceilings, it.speeds[start..], speeds)
  }

  next_braking(speeds, from - start).map(at => start + at)
}

// The last point up to `from` at which the car is under its ceiling, or else the start. The road
// ahead may have been holding the car back since then, but can't have done so before.
fn lead_in(run: Run, from: Size) -> Size {
  require from < run.speeds.size
  claim result <= from and (result == 0 or run.speeds[result] < run.ceilings[result])

  for at in reverse 1..=from {
    if run.speeds[at] < run.ceilings[at] { return at }
  }

  0
}

// Clearing the road from `end` on changes the car's speed only where the run is on its ceiling.
proof fn same_under_the_ceiling(run: Run, end: Size, other: Attempt, at: Size) {
  require run.ending is :finished(_), other.is_clear_from(run, end), at <= end
  claim other.speeds[at] >= run.speeds[at]
  claim other.speeds[at] == run.speeds[at] or run.speeds[at] == run.ceilings[at]

  if at > 0 {
    same_under_the_ceiling(run, end, other, at - 1)
    if run.speeds[at] > other.ceilings[at] {
      driver.no_recovery_above(run.steps[..end], other.ceilings, run.speeds[..=end], at)
    }

    // If the other car is already faster, the ceiling isn't rising, so the run stays on it.
    if other.speeds[at - 1] > run.speeds[at - 1] {
      prove run.steps[at - 1].allows(other.speeds[at - 1], other.speeds[at])
      prove run.ceilings[at] <= run.ceilings[at - 1]
      if other.speeds[at] <= run.ceilings[at] {
        step.starts_within(
          run.steps[at - 1],
          other.speeds[at - 1],
          other.speeds[at],
          run.ceilings[at],
        )
      }

      prove other.speeds[at] > run.ceilings[at]
      prove run.speeds[at] == run.ceilings[at]
    } else {
      prove run.steps[..end][at - 1] == run.steps[at - 1]
    }
  }
}

// For the exit's zone, the car that it's judged against is just the same run with no exit limit.
pub proof fn exit_is_judged_without_its_limit(zone: Zone, run: Run, free: Run) {
  require zone.is_for_target(run), zone.target is :exit
  require free.exit_limit is none, free.steps == run.steps, free.car == run.car
  require free.speeds[0] == run.speeds[0]
  claim Attempt { ceilings: free.ceilings, speeds: free.speeds }.is_clear_from(run, zone.to)

  if free.ending is :too_fast(_) {
    driver.none_slower(
      run.steps,
      units.max_squared,
      free.speeds,
      run.speeds[..=free.end()],
      free.end(),
    )
  }
}
