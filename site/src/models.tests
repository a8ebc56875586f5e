// Slow, plain models that tests compare the code with. Don't merge one with the code that it
// checks, however alike they look, or one slip would change both.
import ./braking { Zone }
import ./car { Car }
import ./run { Run }
import ./track { Banking, Shape }

// The forces in a corner in g, at a speed in m/s. They're worked out from the angle itself, and
// share nothing with the code or its claims.
pub data Forces { load: F64, sideways: F64 }

pub fn forces(radius: Int, banking: Banking, speed: F64, downforce: F64) -> Forces {
  (tilt, turning) = (F64(banking).to_radians(), speed * speed / (F64(radius) * 9.81))
  Forces {
    load: min(tilt.cos() + turning * tilt.sin(), 2.0) + downforce,
    sideways: max(turning * tilt.cos() - tilt.sin(), 0.0),
  }
}

// A car's downforce in g, at a speed in m/s.
pub fn downforce_of(car: Car, speed: F64) -> F64 {
  min(F64(car.downforce) / F64(car.mass) * (speed * 3.6 / 200.0).powi(2), 3.0)
}

// What's left for braking or accelerating on a piece, in g, with `slack` times the car's grip.
pub fn grip_left(shape: Shape, car: Car, slack: F64, speed: F64) -> F64 {
  (grip, downforce) = (F64(car.grip) / 100.0 * slack, downforce_of(car, speed))
  :corner(corner) = shape else return grip * (1.0 + downforce)
  [moving, standing] = [speed, 0.0].map(it => {
    here = forces(corner.radius, corner.banking, it, downforce)
    max((grip * here.load).powi(2) - here.sideways.powi(2), 0.0).sqrt()
  }) else never

  min(moving, standing)
}

// Where the car first slows on a zone's road, in a run of its own that stops short of `piece` and
// has no exit limit.
pub fn start_without(run: Run, zone: Zone, piece: Size) -> Size? {
  speeds = Run(run.shapes[..piece], run.car, run.speeds[0].isqrt() / 10).speeds
  for at in zone.from..speeds.size - 1 {
    if speeds[at + 1] < speeds[at] { return at }
  }

  none
}

// The last turn or exit in a zone, apart from the first, without which its braking could wait.
pub fn real_cause(run: Run, zone: Zone) -> Size? {
  (zone.through + [zone.target])[1..].last_where(it => start_without(run, zone, it) != zone.from)
}

pub fn is_really_early(run: Run, zone: Zone) -> Bool { real_cause(run, zone) is not none }

// The first turn after which a section that's cut off has the same fastest entry. If there's
// none, it's the piece after the last, which stands for the exit.
pub fn first_turn_with_same_entry(run: Run) -> Size {
  for piece, shape in run.shapes {
    entry = Run(run.shapes[..=piece], run.car, 0).fastest_entry()
    if shape is :corner(_) and entry == run.fastest_entry() { return piece }
  }

  run.shapes.size
}
