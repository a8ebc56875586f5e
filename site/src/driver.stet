// A perfect driver, who is at full power except when that would make a corner or the exit limit
// impossible. A list of speeds has one for the start of each step, and one for the end of the last.
// `exit` is the highest speed that's allowed there.
import ./car { Car }
import ./step { Step }
import ./units { Squared, max_squared, squared }

// Whether these speeds keep within every grip limit, and within the car's brakes and tires.
pub spec fn is_drivable(steps: [Step], speeds: [Squared]) -> Bool {
  speeds.size == steps.size + 1
    and every i in 0..steps.size { steps[i].allows(speeds[i], speeds[i + 1]) }
}

// Whether they keep to the exit limit too.
pub spec fn gets_through(steps: [Step], exit: Squared, speeds: [Squared]) -> Bool {
  is_drivable(steps, speeds) and speeds[steps.size] <= exit
}

// The last ceiling is the exit's, and the others follow from it.
pub spec fn are_ceilings(steps: [Step], speeds: [Squared]) -> Bool {
  speeds.size == steps.size + 1 and speeds[steps.size] > 0 and every i in 0..steps.size {
    speeds[i] == steps[i].highest_within(speeds[i + 1], steps[i].brakes)
  }
}

// Whether they're the ceilings for a road that's clear after these steps.
pub spec fn are_clear_ceilings(steps: [Step], speeds: [Squared]) -> Bool {
  are_ceilings(steps, speeds) and speeds[steps.size] == max_squared
}

// The highest speed at each point from which the rest can still be driven. Working backward is
// what lets a corner slow the car before the corners that come ahead of it.
pub fn find_ceilings(steps: [Step], exit: Squared = max_squared) -> List<Squared> {
  require exit > 0
  claim are_ceilings(steps, result) and result[steps.size] == exit

  var ceilings = List<Squared>.filled(steps.size + 1, exit)
  for i in reverse 0..steps.size {
    ceilings[i] = steps[i].highest_within(ceilings[i + 1], steps[i].brakes)
  }

  ceilings
}

// No way of driving, however clever, gets through from above a ceiling.
pub proof fn no_recovery_above(steps: [Step], ceilings: [Squared], speeds: [Squared], at: Size) {
  require are_ceilings(steps, ceilings), at < min(speeds.size, ceilings.size)
  require speeds[at] > ceilings[at]
  decreases steps.size - at
  claim not gets_through(steps, ceilings[steps.size], speeds)

  // Such a car would stay above the ceiling to the end, where the ceiling is the exit's.
  if is_drivable(steps, speeds) and at < steps.size {
    if speeds[at + 1] <= ceilings[at + 1] {
      step.starts_within(steps[at], speeds[at], speeds[at + 1], ceilings[at + 1])
    } else {
      no_recovery_above(steps, ceilings, speeds, at + 1)
    }
  }
}

// The speed at the end of a step with the throttle open.
fn flat_out(step: Step, car: Car, speed: Squared) -> Squared {
  require speed <= step.cap(), speed <= squared(car.top_speed)
  claim every other in speed..=result { step.allows(speed, other) }
  claim if car.at_full_power(speed, step.meters()) > 0 { result > 0 }

  // Nothing that the engine can reach and the step allows is faster.
  claim every other: Squared {
    if other <= car.at_full_power(speed, step.meters()) and step.allows(speed, other) {
      other <= result
    }
  }

  // Nor is it faster than the engine makes it, or slower than it was.
  claim speed <= result <= car.at_full_power(speed, step.meters())

  gain = car.at_full_power(speed, step.meters()) - speed
  step.highest_within(speed, gain)
}

// The prover can't follow the engine's curve, so it's only tested that this never happens.
pub fn engine_stalled() -> never { panic("the engine didn't move the car") }

// Whether the car only holds back to the speed that the road ahead allows, so it never brakes
// early.
pub spec fn is_flat_out(steps: [Step], car: Car, ceilings: [Squared], speeds: [Squared]) -> Bool {
  is_drivable(steps, speeds)
    and ceilings.size == speeds.size
    and (every speed in speeds { speed <= squared(car.top_speed) })
    and every i in 0..steps.size {
      speeds[i + 1] == min(flat_out(steps[i], car, speeds[i]), ceilings[i + 1])
    }
}

proof fn ceilings_are_above_zero(steps: [Step], ceilings: [Squared], at: Size) {
  require are_ceilings(steps, ceilings), at <= steps.size
  decreases steps.size - at
  claim ceilings[at] > 0

  if at < steps.size { ceilings_are_above_zero(steps, ceilings, at + 1) }
}

pub fn drive(steps: [Step], car: Car, ceilings: [Squared], entry: Squared) -> List<Squared> {
  proved require are_ceilings(steps, ceilings) and entry <= ceilings[0]
  proved require entry <= squared(car.top_speed)
  claim is_drivable(steps, result) and result[0] == entry
  claim is_flat_out(steps, car, ceilings, result)
  claim every i in 1..result.size { result[i] > 0 }

  var speeds: List<Squared> = [entry]
  for i, step in steps {
    invariant speeds.size == i + 1 and speeds[0] == entry
    invariant every j in 0..=i { speeds[j] <= min(ceilings[j], squared(car.top_speed)) }
    invariant every j in 0..i { steps[j].allows(speeds[j], speeds[j + 1]) }

    proof ceilings_are_above_zero(steps, ceilings, i + 1)
    powered = flat_out(step, car, speeds[i])
    if powered == 0 { engine_stalled() }
    speeds.push(min(powered, ceilings[i + 1]))
  }

  speeds
}

pub proof fn ceilings_are_unique(steps: [Step], one: [Squared], other: [Squared]) {
  require are_ceilings(steps, one), are_ceilings(steps, other)
  require one[steps.size] == other[steps.size]
  claim one == other

  // They agree at the end, and so at each point working backward.
  prove every back in 0..=steps.size { one[steps.size - back] == other[steps.size - back] }
}

pub proof fn flat_out_is_unique(
  steps: [Step],
  car: Car,
  ceilings: [Squared],
  one: [Squared],
  other: [Squared],
) {
  require is_flat_out(steps, car, ceilings, one), is_flat_out(steps, car, ceilings, other)
  require one[0] == other[0]
  claim one == other

  prove every i in 0..=steps.size { one[i] == other[i] }
}

// The highest speed that's allowed on the step that starts at a point, or else at the exit.
pub fn cap_at(steps: [Step], exit: Squared, point: Size) -> Squared {
  steps.get(point)?.cap() else exit
}

// Whether the car brakes as hard as it can all the way, and stops short at a step that can't hold
// it, or comes to the exit above its limit.
pub spec fn is_skid(steps: [Step], exit: Squared, speeds: [Squared]) -> Bool {
  end = speeds.size - 1
  0 <= end <= steps.size and speeds[end] > cap_at(steps, exit, end) and every i in 0..end {
    steps[i].allows(speeds[i], speeds[i + 1])
      and speeds[i + 1] == steps[i].hardest_braking(speeds[i])
  }
}

// No way of driving from the same entry is slower than a skid, at any point.
pub proof fn none_slower(
  steps: [Step],
  exit: Squared,
  skidding: [Squared],
  speeds: [Squared],
  at: Size,
) {
  require is_skid(steps, exit, skidding), is_drivable(steps[..skidding.size - 1], speeds)
  require speeds[0] == skidding[0], at < skidding.size
  claim speeds[at] >= skidding[at]

  // A faster car may have more grip, but to get below the skid it would have to brake through the
  // skid's own speeds, with no more grip than the skid has there.
  if at > 0 {
    none_slower(steps, exit, skidding, speeds, at - 1)
    if speeds[at] < skidding[at] {
      step.allows_any_part(steps[at - 1], speeds[at - 1], speeds[at], skidding[at - 1])
    }
  }
}

// Brakes as hard as possible from an entry that's too fast, up to the step that can't hold the car,
// or else to the exit.
pub fn skid(steps: [Step], ceilings: [Squared], entry: Squared) -> List<Squared> {
  proved require are_ceilings(steps, ceilings) and entry > ceilings[0]
  claim 1 <= result.size <= steps.size + 1 and result[0] == entry
  claim is_drivable(steps[..result.size - 1], result)
  claim is_skid(steps, ceilings[steps.size], result)
  claim every speed in result { 0 < speed <= entry }

  var speeds: List<Squared> = [entry], at = 0
  while at < steps.size and speeds[at] <= steps[at].cap() {
    // So a car that gets as far as the exit is above its limit.
    invariant speeds[at] > ceilings[at]

    next = steps[at].hardest_braking(speeds[at])
    proof if next <= ceilings[at + 1] {
      step.starts_within(steps[at], speeds[at], next, ceilings[at + 1])
    }

    speeds.push(next)
    at += 1
  }

  speeds
}

// A road that's cut off can be driven from a skid's entry just if the skid gets to its end.
pub proof fn skid_decides(
  steps: [Step],
  exit: Squared,
  skidding: [Squared],
  end: Size,
  ceilings: [Squared],
) {
  require is_skid(steps, exit, skidding),
    end <= steps.size,
    are_clear_ceilings(steps[..end], ceilings)
  claim (skidding[0] <= ceilings[0]) == (end < skidding.size)

  if end < skidding.size and skidding[0] > ceilings[0] {
    no_recovery_above(steps[..end], ceilings, skidding[..=end], 0)
  } else if end >= skidding.size and skidding[0] <= ceilings[0] {
    skid_stays_under(steps, exit, skidding, end, ceilings, skidding.size - 1)
  }
}

proof fn skid_stays_under(
  steps: [Step],
  exit: Squared,
  skidding: [Squared],
  end: Size,
  ceilings: [Squared],
  at: Size,
) {
  require is_skid(steps, exit, skidding), at < skidding.size <= end <= steps.size
  require are_ceilings(steps[..end], ceilings), skidding[0] <= ceilings[0]
  claim skidding[at] <= ceilings[at]

  if at > 0 {
    skid_stays_under(steps, exit, skidding, end, ceilings, at - 1)
    prove ceilings[at - 1] == steps[at - 1].highest_within(ceilings[at], steps[at - 1].brakes)
    if ceilings[at] < skidding[at - 1] {
      prove steps[at - 1].allows(skidding[at - 1], ceilings[at])
    }
  }
}

// Cutting a road off never lowers a ceiling.
pub proof fn cut_off_is_higher(
  steps: [Step],
  whole: [Squared],
  end: Size,
  cut: [Squared],
  at: Size,
) {
  require at <= end <= steps.size, are_ceilings(steps, whole), are_clear_ceilings(steps[..end], cut)
  decreases end - at
  claim cut[at] >= whole[at]

  if at < end {
    cut_off_is_higher(steps, whole, end, cut, at + 1)
    step.starts_within(steps[at], whole[at], min(whole[at], whole[at + 1]), cut[at + 1])
  }
}
