import ./helpers { coupe, draw_exit_limit, left, right, small_section }
import ./models { downforce_of, real_limiting_target, grip_left }

fn total(run: Run) -> Int { run.times()?.total else panic("it should have finished") }

test "a straight at top speed takes its length over that speed" {
  run = Run([:straight(700), :straight(35)], coupe, 252)
  expect run.times()?.pieces == [10_000, 500] and total(run) == 10_500
  expect run.positions[run.end()] == 735.0 and run.start_of(1) == 700
}

test "a standing start that's limited by grip takes the root of 2s / a" {
  expect total(Run([:straight(20)], coupe, 0)) == 2019
}

test "a corner at its limit takes its arc over that speed" {
  // 157.08 m at 22.147 m/s is 7.0925 s.
  run = Run([:straight(100), left(50, 180)], coupe, 150)
  expect run.times()?.pieces[1] is some(7092 | 7093)
}

test "an entry that's 1 km/h too fast is reported, with the corner that it fails at" {
  shapes = [Shape.straight(100), left(50, 90)]
  expect Run(shapes, coupe, 178).crash() is none
  run = Run(shapes, coupe, 179)
  expect run.times() is none and run.fastest_entry() == 178
  expect run.crash() is some(Crash { target: :turn(1), limit: 635_688, .. })
}

test "a car can get through one corner and still be too fast for the next" {
  run = Run([left(400, 10), right(20, 90)], coupe, 200)
  expect run.crash()?.target == :turn(1)
}

test "a section that starts with a corner can be too fast at once" {
  run = Run([left(50, 90)], coupe, 80)
  expect run.end() == 0 and run.crash()?.target == :turn(0) and run.fastest_entry() == 79
}

test "an empty section takes no time" { expect total(Run([], coupe, 500)) == 0 }

test "a car brakes as late as it can for the exit limit" {
  // From 70 m/s to 20 takes 229.4 m and 5.097 s, and the 270.6 m before that take 3.866 s.
  run = Run([:straight(500)], coupe, 252, exit_limit: 72)
  expect run.speeds[270] == squared(252) and run.speeds[271] < squared(252)
  expect run.speeds[500] == squared(72) and total(run) == 8963
}

test "a car that can't slow to the exit limit is too fast, and has no times" {
  // 100 m of braking take 1962 off v², so 20 m/s can be reached from 48.6, which is 174.96 km/h.
  expect Run([:straight(100)], coupe, 174, exit_limit: 72).crash() is none
  run = Run([:straight(100)], coupe, 175, exit_limit: 72)
  expect run.times() is none and run.end() == 100 and run.fastest_entry() == 174
  expect run.crash() is some(Crash { target: :exit, limit: 518_400, .. })
    and run.missing_run_up() == 1
}

test "a car that's too fast for a corner is reported there, though the exit limit sets its entry" {
  run = Run([:straight(100), left(50, 5)], coupe, 200, exit_limit: 10)
  expect run.crash()?.target == :turn(1) and run.limiting_target() == :exit
}

test "an exit limit is met, never speeds a car up, and leaves a slower one alone" (seed: u32) {
  drawn = each(helpers.draw_race(seed), helpers.draw_extreme_race(seed))
  race = each(drawn, drawn.with_wings(seed))
  free = Run(race.shapes, race.car, race.entry)

  // The last two are on either side of the speed that the car would leave at.
  leaving = free.speeds[free.end()].isqrt() / 10
  limit = ExitLimit.of(each(draw_exit_limit(seed), leaving, leaving + 1)) else return
  run = Run(race.shapes, race.car, race.entry, exit_limit: limit)
  if free.crash() is not none or free.speeds[free.end()] <= squared(limit) {
    expect run.speeds == free.speeds and run.ending == free.ending
    return
  }

  expect run.speeds.size == free.speeds.size
  for i, speed in run.speeds { expect speed <= free.speeds[i] }
  if run.crash() is none {
    expect run.speeds[run.end()] == squared(limit) and total(run) >= total(free)
  } else {
    expect run.speeds[run.end()] > squared(limit) and run.crash()?.target == :exit
  }
}

test "the missing run-up is just enough" (
  drawn: [Shape],
  any_car: Car,
  entry: Kmh,
  limit: ExitLimit,
) {
  (shapes, car) = (small_section(drawn), each(any_car, Car { ..any_car, downforce: 0 }))
  exit_limit = each(none, some(limit))
  run = Run(shapes, car, entry, exit_limit: exit_limit)
  meters = track.Length.of(run.missing_run_up()) else return
  expect Run([Shape.straight(meters)] + shapes, car, entry, exit_limit: exit_limit).crash() is none
  shorter = track.Length.of(meters - 1) else return
  expect Run([Shape.straight(shorter)] + shapes, car, entry, exit_limit: exit_limit).crash()
    is not none
}

test "the fastest entry is set by the first turn that the section could end after, or the exit" (
  seed: u32,
) {
  drawn = each(helpers.draw_race(seed), helpers.draw_extreme_race(seed))
  race = each(drawn, drawn.with_wings(seed))
  run = Run(race.shapes, race.car, 500, exit_limit: each(none, some(draw_exit_limit(seed))))
  expect run.limiting_target() == if run.crash() is none { none } else { real_limiting_target(run) }
}

// This checks the units and the rounding against the textbook's formulas, in meters and seconds.
test "a run obeys the physics" (drawn: [Shape], any_car: Car, entry: Kmh) {
  (shapes, car) = (small_section(drawn), each(any_car, Car { ..any_car, downforce: 0 }))
  run = Run(shapes, car, entry)
  friction = F64(car.grip) / 100.0
  for i in 0..run.end() {
    (from, to) = (units.to_mps(run.speeds[i]), units.to_mps(run.speeds[i + 1]))
    along = (to * to - from * from) / (2.0 * run.steps[i].meters() * 9.81)
    expect along.is_near(run.acceleration(i), 1e-6) and -along <= F64(car.brakes) / 100.0
    expect run.speeds[i + 1] <= squared(car.top_speed)
    :corner(corner) = shapes[run.steps[i].piece] else continue
    across = max(from, to).powi(2) / (F64(corner.radius) * 9.81)
    tilt = F64(corner.banking).to_radians()
    sliding = across * tilt.cos() - tilt.sin()
    wings = downforce_of(car, max(from, to))
    expect sliding <= (friction + 0.001) * (tilt.cos() + across * tilt.sin() + wings)
    if corner.banking != 0 { continue }
    for speed in [from, to] {
      expect along.hypot(speed * speed / (F64(corner.radius) * 9.81))
        <= friction * (1.0 + downforce_of(car, speed)) + 1e-9
    }
  }
}

// The slack on the grip is for the banking's angle, which the code knows to four places.
test "on any banking, a car uses all the grip that's left when it needs to, and never more" (
  seed: u32,
  banking: track.Banking,
) {
  drawn = each(helpers.draw_race(seed), helpers.draw_extreme_race(seed))
  race = each(drawn, drawn.with_wings(seed))
  shapes = race.shapes.map(shape => match shape {
    :corner(corner) => Shape.corner(track.Corner { ..corner, banking })
    else => shape
  })

  car = race.car
  exit_limit = each(none, some(draw_exit_limit(seed)))
  run = Run(shapes, car, each(0, race.entry), exit_limit: exit_limit)
  for i in 0..run.end() {
    (from, to) = (run.speeds[i], run.speeds[i + 1])
    shape = shapes[run.steps[i].piece]
    (slower, faster) = (units.to_mps(min(from, to)), units.to_mps(max(from, to)))
    used = run.acceleration(i).abs()
    for speed in [slower, (slower + faster) / 2.0, faster] {
      expect used <= grip_left(shape, car, 1.0005, speed)
    }

    // It needs to unless the engine, the brakes or the road ahead is what holds it back.
    is_skidding = run.crash() is not none
    is_on_ceiling = from == run.ceilings[i] and to < from < run.steps[i].cap()
    is_pulling = to < min(run.ceilings[i + 1], car.at_full_power(from, run.steps[i].meters()))
    most = min(grip_left(shape, car, 0.9995, slower), grip_left(shape, car, 0.9995, faster + 0.05))
    if is_skidding or is_on_ceiling {
      expect used >= min(most, F64(car.brakes) / 100.0) - 0.0003
    } else if is_pulling {
      expect used >= most - 0.0003
    }
  }
}
