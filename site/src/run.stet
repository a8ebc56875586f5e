// One car's run through a section. Everything that the page shows is read from one of these.
import ./car { Car }
import ./driver
import ./grip
import ./step { Step }
import ./stopwatch
import ./timing { Times }
import ./track { ExitLimit, Shape, Target, max_pieces }
import ./units { Kmh, Squared, gravity, max_squared, squared }

// Even with full braking from the start, the car reaches `target` at `speed`, which is above
// `limit`.
pub data Crash { target: Target, speed: Squared, limit: Squared }
pub type Ending = finished(Times) | too_fast(Crash)

// A point is the start of a step, or the end of the last. `speeds` and `clock` have one item for
// each point that the car reaches, and `positions` and `ceilings` for every point. `positions` are
// in meters, and `clock` is in nanoseconds.
pub type Run {
  pub readonly shapes: List<Shape>,
  pub readonly car: Car,
  pub readonly exit_limit: ExitLimit?,
  pub readonly steps: List<Step>,
  pub readonly ceilings: List<Squared>,
  pub readonly speeds: List<Squared>,
  pub readonly positions: List<F64>,
  pub readonly clock: List<Size>,
  pub readonly ending: Ending,
}
  claim step.is_cut(@shapes, @car, @steps)
  claim driver.are_ceilings(@steps, @ceilings) and 1 <= @speeds.size <= @ceilings.size
  claim @ceilings[@steps.size] == exit_cap(@exit_limit)

  // No car finishes the section above the exit limit.
  claim if @ending is :finished(_) and @exit_limit is some(limit) {
    @speeds[@steps.size] <= squared(limit)
  }

  // The car is never above its top speed, whether or not it gets through.
  claim every speed in @speeds { speed <= squared(@car.top_speed) }

  // A car that gets through is flat out wherever it can be. See also `never_brakes_early`.
  claim if @ending is :finished(_) { driver.is_flat_out(@steps, @car, @ceilings, @speeds) }

  // One that doesn't has braked as hard as it can. See also `crash_is_unavoidable`.
  claim if @ending is :too_fast(crash) {
    driver.is_skid(@steps, exit_cap(@exit_limit), @speeds)
      and (is_reported(crash, @shapes, @car, @steps, @speeds)
        or is_reported_at_exit(crash, @exit_limit, @steps, @speeds))
  }

  claim are_positions(@steps, @positions) and stopwatch.is_clock(@steps, @speeds, @clock)
  claim if @ending is :finished(times) { stopwatch.are_times(@shapes.size, @steps, @clock, times) }

// The highest speed that's allowed at the very end. With no limit, the road beyond is clear.
fn exit_cap(exit_limit: ExitLimit?) -> Squared {
  if exit_limit is some(limit) { squared(limit) } else { max_squared }
}

spec fn length_of(steps: [Step]) -> Int { steps.sum(it => Int(it.length)) }

spec fn are_positions(steps: [Step], positions: [F64]) -> Bool {
  positions.size == steps.size + 1
    and every i in 0..=steps.size { positions[i] == F64(length_of(steps[..i])) / 1000.0 }
}

spec fn is_held(shape: Shape, car: Car, speed: Squared) -> Bool {
  :corner(corner) = shape else return true
  grip.holds(corner.radius, corner.banking, car, speed)
}

// Whether a report has the corner at whose start the trace ends, the speed there, and the highest
// speed that the corner holds, which is less.
spec fn is_reported(
  crash: Crash,
  shapes: [Shape],
  car: Car,
  steps: [Step],
  speeds: [Squared],
) -> Bool {
  :turn(piece) = crash.target else return false
  end = speeds.size - 1
  0 <= end < steps.size
    and piece < shapes.size
    and piece == steps[end].piece
    and (end == 0 or steps[end - 1].piece < piece)
    and crash.speed == speeds[end]
    and crash.speed > crash.limit
    and every speed: Squared { is_held(shapes[piece], car, speed) == (speed <= crash.limit) }
}

// Whether the trace gets to the exit, and a report has the speed there and the limit, which is
// less.
spec fn is_reported_at_exit(
  crash: Crash,
  exit_limit: ExitLimit?,
  steps: [Step],
  speeds: [Squared],
) -> Bool {
  limit = exit_limit else return false
  speeds.size == steps.size + 1
    and crash == Crash { target: :exit, speed: speeds[steps.size], limit: squared(limit) }
    and crash.speed > crash.limit
}

pub fn Run.new(shapes: [Shape], car: Car, entry: Kmh, exit_limit: ExitLimit? = none) -> Run {
  require shapes.size <= max_pieces
  claim terminates
  claim never panics except [driver.engine_stalled]

  spec steps = result.steps
  spec speeds = result.speeds
  claim result.shapes == shapes and result.car == car and result.exit_limit == exit_limit
  claim steps == step.cut(shapes, car) and speeds[0] == squared(min(entry, car.top_speed))

  // The car never slides off a corner, at either end of any step that it drives.
  claim every i in 0..speeds.size - 1 {
    shape = shapes[steps[i].piece]
    is_held(shape, car, speeds[i]) and is_held(shape, car, speeds[i + 1])
  }

  // It never slows harder than its brakes can, or changes speed on downforce that it doesn't have.
  claim every i in 0..speeds.size - 1 { steps[i].is_within_reason(car, speeds[i], speeds[i + 1]) }

  // Turning and changing speed together never ask more of the tires than they have.
  claim every i in 0..speeds.size - 1 { steps[i].is_possible(car, speeds[i], speeds[i + 1]) }

  // It either drives the whole section, or says that it can't. See also `too_fast_is_final`.
  claim (result.ending is :finished(_)) == (min(entry, car.top_speed) <= result.fastest_entry())

  road = step.cut(shapes, car)
  ceilings = driver.find_ceilings(road, exit: exit_cap(exit_limit))
  start = squared(car.entering(entry))
  trace = if start <= ceilings[0] {
    driver.drive(road, car, ceilings, start)
  } else {
    driver.skid(road, ceilings, start)
  }

  prove every i in 0..trace.size - 1 { road[i].is_possible(car, trace[i], trace[i + 1]) } by {
    step.allows_what_physics_does(road[i], car, trace[i], trace[i + 1])
  }

  prove every i in 0..trace.size - 1 { road[i].is_within_reason(car, trace[i], trace[i + 1]) } by {
    step.stays_within_reason(road[i], car, trace[i], trace[i + 1])
  }

  clock = stopwatch.run_clock(road, trace)
  speed = trace[trace.size - 1]
  ending: Ending = if road.get(trace.size - 1) is some(next) {
    :too_fast(Crash { target: :turn(next.piece), speed, limit: next.cap() })
  } else if speed > exit_cap(exit_limit) {
    :too_fast(Crash { target: :exit, speed, limit: exit_cap(exit_limit) })
  } else {
    :finished(stopwatch.piece_times(shapes.size, road, clock))
  }

  // The first ceiling decides both the ending and the fastest entry.
  prove (ending is :finished(_)) == (start <= ceilings[0])
  prove (start <= ceilings[0]) == (car.entering(entry) <= ceilings[0].isqrt() / 10)

  positions = find_positions(road)
  Run { shapes, car, exit_limit, steps: road, ceilings, speeds: trace, positions, clock, ending }
}

// Whether physics lets the car drive these speeds, with a margin for rounding.
spec fn is_possible_despite_rounding(steps: [Step], car: Car, speeds: [Squared]) -> Bool {
  speeds.size == steps.size + 1 and every i in 0..steps.size {
    steps[i].is_possible_despite_rounding(car, speeds[i], speeds[i + 1])
  }
}

// When the page says that an entry is too fast, no way of driving would have got through.
pub proof fn too_fast_is_final(
  shapes: [Shape],
  car: Car,
  entry: Kmh,
  exit_limit: ExitLimit?,
  speeds: [Squared],
) {
  spec run = Run(shapes, car, entry, exit_limit: exit_limit)

  require speeds.size > 0, speeds[0] == squared(min(entry, car.top_speed))
  require run.ending is :too_fast(_)

  claim not driver.gets_through(run.steps, exit_cap(exit_limit), speeds)

  // That isn't down to the rules being too strict, since physics wouldn't have let it through.
  claim not (is_possible_despite_rounding(run.steps, car, speeds)
    and speeds[run.steps.size] <= exit_cap(exit_limit))

  driver.no_recovery_above(run.steps, run.ceilings, speeds, 0)
  if is_possible_despite_rounding(run.steps, car, speeds) {
    prove every i in 0..run.steps.size { run.steps[i].allows(speeds[i], speeds[i + 1]) } by {
      step.allows_what_physics_does(run.steps[i], car, speeds[i], speeds[i + 1])
    }
  }
}

// Any driver who gets as far as the reported corner or exit reaches it at the reported speed or
// more.
pub proof fn crash_is_unavoidable(run: Run, crash: Crash, speeds: [Squared]) {
  require run.ending == :too_fast(crash)
  require driver.is_drivable(run.steps[..run.end()], speeds), speeds[0] == run.speeds[0]
  claim speeds[run.end()] >= crash.speed
  claim match crash.target {
    :exit => run.exit_limit is some(limit) and speeds[run.end()] > squared(limit)
    :turn(piece) => not is_held(run.shapes[piece], run.car, speeds[run.end()])
  }

  driver.none_slower(run.steps, exit_cap(run.exit_limit), run.speeds, speeds, run.end())
}

// No driver who gets through could leave a step faster than the run does, if he came to it at the
// same speed and had the same engine.
pub proof fn never_brakes_early(run: Run, speeds: [Squared], at: Size) {
  require run.ending is :finished(_), at < run.steps.size
  require driver.gets_through(run.steps, exit_cap(run.exit_limit), speeds)
  require speeds[at] == run.speeds[at]
  require speeds[at + 1] <= run.car.at_full_power(speeds[at], run.steps[at].meters())
  claim speeds[at + 1] <= run.speeds[at + 1]

  if speeds[at + 1] > run.ceilings[at + 1] {
    driver.no_recovery_above(run.steps, run.ceilings, speeds, at + 1)
  }
}

// An exit limit changes nothing for a car that would leave at or below it anyway.
pub proof fn slower_car_drives_as_before(free: Run, limited: Run, limit: ExitLimit) {
  require free.exit_limit is none, limited.exit_limit == limit
  require limited.steps == free.steps, limited.car == free.car, limited.speeds[0] == free.speeds[0]
  require free.ending is :finished(_), free.speeds[free.end()] <= squared(limit)
  claim limited.ending is :finished(_) and limited.speeds == free.speeds

  // The free run gets through the limit, so it's under the lower ceilings too.
  prove every at in 0..=free.steps.size {
    free.speeds[at] <= limited.ceilings[at] <= free.ceilings[at]
  } by {
    if free.speeds[at] > limited.ceilings[at] {
      driver.no_recovery_above(free.steps, limited.ceilings, free.speeds, at)
    }

    driver.cut_off_is_higher(free.steps, limited.ceilings, free.steps.size, free.ceilings, at)
  }

  if limited.ending is :too_fast(_) {
    driver.none_slower(
      free.steps,
      squared(limit),
      limited.speeds,
      free.speeds[..=limited.end()],
      limited.end(),
    )
  } else {
    driver.flat_out_is_unique(free.steps, free.car, limited.ceilings, free.speeds, limited.speeds)
  }
}

// The meters from the start to each point.
fn find_positions(steps: [Step]) -> List<F64> {
  claim are_positions(steps, result)

  var positions: List<F64> = [0.0], millimeters = 0
  for i, it in steps {
    invariant millimeters == length_of(steps[..i]) and positions.size == i + 1
    invariant every done in 0..=i { positions[done] == F64(length_of(steps[..done])) / 1000.0 }

    millimeters += it.length
    positions.push(F64(millimeters) / 1000.0)
  }

  positions
}

// The highest whole km/h at which the car can enter and still get through.
pub fn Run.fastest_entry(self) -> Kmh {
  claim result <= @car.top_speed

  @car.entering(@ceilings[0].isqrt() / 10)
}

// What sets the fastest entry, which is where the car fails if it enters a km/h faster. It's none
// if the top speed does.
pub fn Run.limiting_target(self) -> Target? {
  claim (result is none) == (@fastest_entry() == @car.top_speed)
  claim if result is some(:turn(piece)) { @shapes[piece] is :corner(_) }

  if @fastest_entry() == @car.top_speed { return none }
  speeds = driver.skid(@steps, @ceilings, squared(@fastest_entry() + 1))
  @target_at(speeds.size - 1)
}

// Cut off anywhere after that target, the section has the same fastest entry. Cut off any
// sooner, it has a higher one. A section that's cut off has no exit limit.
pub proof fn limiting_target_is_first(run: Run, target: Target, last: Size, ceilings: [Squared]) {
  require run.limiting_target() == target, last < run.shapes.size
  require driver.are_clear_ceilings(run.steps[..run.end_of(last)], ceilings)

  spec entry = min(ceilings[0].isqrt() / 10, run.car.top_speed)
  spec is_cut_away = target.is_beyond(last)
  claim if is_cut_away { entry > run.fastest_entry() } else { entry == run.fastest_entry() }

  spec end = run.end_of(last)
  spec skidding = driver.skid(run.steps, run.ceilings, squared(run.fastest_entry() + 1))

  // The skid ends just at the target.
  prove is_cut_away == (end < skidding.size)
  driver.cut_off_is_higher(run.steps, run.ceilings, end, ceilings, 0)
  driver.skid_decides(run.steps, exit_cap(run.exit_limit), skidding, end, ceilings)
}

// The fewest meters of straight that would have to come first, for the car to get through.
pub fn Run.missing_run_up(self) -> Int {
  a_meter = Step(0, 1000, none, @car)
  var meters = 0, ceiling = @ceilings[0]
  while ceiling < @speeds[0] {
    ceiling = a_meter.highest_within(ceiling, a_meter.brakes)
    meters += 1
  }

  meters
}

pub fn Run.times(self) -> Times? {
  :finished(times) = @ending else return none
  times
}

pub fn Run.crash(self) -> Crash? {
  :too_fast(crash) = @ending else return none
  crash
}

// The last point that the car reaches.
pub fn Run.end(self) -> Size { @speeds.size - 1 }

// The points at which a piece starts and ends.
pub fn Run.start_of(self, piece: Size) -> Size { step.start_of(@steps, piece) }

pub fn Run.end_of(self, piece: Size) -> Size { step.end_of(@steps, piece) }

// The point at which the car comes to a target.
pub fn Run.point_of(self, target: Target) -> Size {
  match target {
    :turn(piece) => @start_of(piece)
    :exit => @steps.size
  }
}

// The target at a point where a turn begins or the section ends.
pub fn Run.target_at(self, point: Size) -> Target {
  if @steps.get(point) is some(next) { :turn(next.piece) } else { :exit }
}

// The seconds from the start to a point.
pub fn Run.seconds_at(self, point: Size) -> F64 { F64(@clock[point]) / 1e9 }

// The acceleration over a step in g, which is negative while the car slows.
pub fn Run.acceleration(self, at: Size) -> F64 {
  F64(@speeds[at + 1] - @speeds[at]) * 100.0 / (2.0 * F64(gravity) * @steps[at].meters())
}
