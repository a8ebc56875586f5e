// Finds where a run brakes, and which corner each braking zone is for.
import ./driver
import ./run { Run }
import ./track { Shape }
import ./units { Squared }

// The car brakes without a break from one point of the run to another, where the corner `target`
// begins. On the way it enters the corners in `through`.
pub data Zone { from: Size, to: Size, target: Size, through: List<Size> }

// The first step from `start` on where the ceiling brings the car's speed down. A car that slows
// while it's under the ceiling is only being slowed by drag.
fn next_braking(speeds: [Squared], ceilings: [Squared], start: Size) -> Size? {
  for at in start..speeds.size - 1 {
    if speeds[at + 1] < speeds[at] and speeds[at + 1] == ceilings[at + 1] { return at }
  }

  none
}

// A run that was too fast has no zones, since it missed its braking point before the start.
pub fn zones(run: Run, shapes: [Shape]) -> List<Zone> {
  var found = List<Zone>(), to: Size = 0
  if run.crash() is not none { return found }
  while next_braking(run.speeds, run.ceilings, to) is some(from) {
    // The ceiling falls all the way to the corner that sets it.
    to = from + 1
    while run.ceilings[to + 1] < run.ceilings[to] { to += 1 }
    target = run.steps[to].piece
    found.push(Zone { from, to, target, through: corners_after(run, shapes, from, target) })
  }

  found
}

fn corners_after(run: Run, shapes: [Shape], from: Size, target: Size) -> List<Size> {
  var corners = List<Size>()
  for piece in run.steps[from].piece + 1..target {
    if shapes[piece] is :corner(_) { corners.push(piece) }
  }

  corners
}

// Where braking would begin if the road were clear from the zone's target on. It's none if the car
// then wouldn't brake at all.
pub fn Zone.start_without_target(self, run: Run) -> Size? {
  steps = run.steps[@from..@to]
  ceilings = driver.find_ceilings(steps)
  entry = run.speeds[@from]
  if entry > ceilings[0] { panic("taking a corner away lowered the ceiling") }
  speeds = driver.drive(steps, run.car, ceilings, entry)
  next_braking(speeds, ceilings, 0).map(at => @from + at)
}

pub fn Zone.meters(self, run: Run) -> F64 { run.positions[@to] - run.positions[@from] }

// The hardest braking in the zone, in g.
pub fn Zone.peak(self, run: Run) -> F64 {
  var peak = 0.0
  for at in @from..@to { peak = max(peak, -run.acceleration(at)) }
  peak
}
