// Slow, plain models that tests compare the code with. Don't merge one with the code that it
// checks, however alike they look, or one slip would change both.
import ./braking { Zone }
import ./car { Car }
import ./run { Run }
import ./track { Banking, Shape, Target }

// The forces in a corner in g, at a speed in m/s. They're worked out from the angle itself, and
// share nothing with the code or its claims.
pub data Forces { load: F64, sideways: F64 }

pub fn forces(radius: Int, banking: Banking, speed: F64, downforce: F64) -> Forces {
  (tilt, turning) = (F64(banking).to_radians(), speed * speed / (F64(radius) * 9.81))
  Forces {
    load: min(tilt.cos() + turning * tilt.sin(), 2.0) + downforce,
    sideways: max(turning * tilt.cos() - tilt.sin(), 0.0),
  }
}

// A car's downforce in g, at a speed in m/s.
pub fn downforce_of(car: Car, speed: F64) -> F64 {
  min(F64(car.downforce) / F64(car.mass) * (speed * 3.6 / 200.0).powi(2), 3.0)
}

// What's left for braking or accelerating on a piece, in g, with `slack` times the car's grip.
pub fn grip_left(shape: Shape, car: Car, slack: F64, speed: F64) -> F64 {
  (grip, downforce) = (F64(car.grip) / 100.0 * slack, downforce_of(car, speed))
  :corner(corner) = shape else return grip * (1.0 + downforce)
  [moving, standing] = [speed, 0.0].map(it => {
    here = forces(corner.radius, corner.banking, it, downforce)
    max((grip * here.load).powi(2) - here.sideways.powi(2), 0.0).sqrt()
  }) else never

  min(moving, standing)
}

// The pieces that come before a target.
pub fn shapes_before(shapes: [Shape], target: Target) -> [Shape] {
  if target is :turn(piece) { shapes[..piece] } else { shapes }
}

// Where the car first slows on a zone's road, in a run of its own that stops short of `target` and
// has no exit limit.
pub fn real_start_without(run: Run, zone: Zone, target: Target) -> Size? {
  speeds = Run(shapes_before(run.shapes, target), run.car, run.speeds[0].isqrt() / 10).speeds
  for at in zone.from..speeds.size - 1 {
    if speeds[at + 1] < speeds[at] { return at }
  }

  none
}

// The last turn or exit in a zone, apart from the first, without which its braking could wait.
pub fn real_cause(run: Run, zone: Zone) -> Target? {
  targets = zone.through.map(piece => Target.turn(piece)) + [zone.target]
  targets[1..].last_where(it => real_start_without(run, zone, it) != zone.from)
}

pub fn is_really_early(run: Run, zone: Zone) -> Bool { real_cause(run, zone) is not none }

// The first turn after which a section that's cut off has the same fastest entry. If there's
// none, it's the exit.
pub fn real_limiting_target(run: Run) -> Target {
  for piece, shape in run.shapes {
    entry = Run(run.shapes[..=piece], run.car, 0).fastest_entry()
    if shape is :corner(_) and entry == run.fastest_entry() { return :turn(piece) }
  }

  :exit
}
