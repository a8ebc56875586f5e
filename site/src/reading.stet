// Reads a run at any distance or time. Between two points, the acceleration is steady.
import ./run { Run }
import ./units { Squared }

// `acceleration` is in g, and `seconds` are counted from the start of the section.
pub data Reading { piece: Size, speed: Squared, acceleration: F64, seconds: F64 }

// How far the car gets, in meters.
pub fn reach(run: Run) -> F64 { run.positions[run.end()] }

// The step that the car is on, once it has passed this many points.
fn step_after(run: Run, passed: Size) -> Size { (passed - 1).clamp(0, run.end() - 1) }

// It's none beyond the car's reach. The slack is for lengths that were added up in another order.
pub fn at(run: Run, meters: F64) -> Reading? {
  if run.end() == 0 or meters > reach(run) + 1e-6 { return none }
  i = step_after(run, run.positions.partition_point(it => it <= meters))
  share = ((meters - run.positions[i]) / run.steps[i].meters()).clamp(0.0, 1.0)
  (from, to) = (run.speeds[i], run.speeds[i + 1])
  speed = from + (F64(to - from) * share).round().to_int_clamped()

  // This can't use `speed`, which rounds to nothing just after a standing start.
  (first, last) = (units.to_mps(from), units.to_mps(to))
  mean = (first + (first * first * (1.0 - share) + last * last * share).sqrt()) / 2.0
  seconds = run.seconds_at(i) + if mean > 0.0 { share * run.steps[i].meters() / mean } else { 0.0 }
  Reading { piece: run.steps[i].piece, speed, acceleration: run.acceleration(i), seconds }
}

// Where the car is after some seconds. It stays at the end once it gets there.
pub fn meters_after(run: Run, seconds: F64) -> F64 {
  if seconds >= run.seconds_at(run.end()) { return reach(run) }
  i = step_after(run, run.clock.partition_point(it => F64(it) / 1e9 <= seconds))
  (from, to) = (units.to_mps(run.speeds[i]), units.to_mps(run.speeds[i + 1]))
  elapsed = seconds - run.seconds_at(i)
  speed = from + (to - from) * elapsed / (run.seconds_at(i + 1) - run.seconds_at(i))
  run.positions[i] + elapsed * (from + speed) / 2.0
}

// The lowest and highest speeds of some runs in km/h, widened to multiples of ten.
pub fn speed_range(runs: [Run]) -> (Int, Int) {
  var lowest = units.max_squared, highest = 0
  for run in runs {
    for speed in run.speeds {
      (lowest, highest) = (min(lowest, speed), max(highest, speed))
    }
  }

  low = (lowest.isqrt() / 10).round_down(10)
  (low, max(units.to_kmh(highest).ceil().to_int_clamped().round_up(10), low + 10))
}
