// Turns runs into the lines of the charts. Each is in real units, with meters across.
import ./figures
import ./layout { Point }
import ./run { Run }
import ./units

// The points of a run that are worth drawing. A long run is thinned out, but never at the end of a
// piece or at a change of pedal, so that no line cuts across a limit.
fn notable_points(run: Run) -> List<Size> {
  claim every i in 1..result.size { result[i - 1] < result[i] }
  claim result.has(0) and result.last() == run.end()
  claim every i in 1..run.end() {
    if run.steps[i - 1].piece != run.steps[i].piece { result.has(i) }
  }

  stride = max(run.end().ceil_div(600), 1)
  var points = List<Size>()
  for i in 0..=run.end() {
    if i % stride == 0 or i == run.end() or is_turning_point(run, i) { points.push(i) }
  }

  points
}

fn is_turning_point(run: Run, i: Size) -> Bool {
  run.steps[i - 1].piece != run.steps[i].piece
    or (run.acceleration(i) - run.acceleration(i - 1)).abs() > 0.02
}

pub fn speed(run: Run) -> List<Point> {
  notable_points(run).map(i => Point { x: run.positions[i], y: units.to_kmh(run.speeds[i]) })
}

// Each point has the step before it and the step after it, so a change of pedal is a vertical line.
pub fn acceleration(run: Run) -> List<Point> {
  var line = List<Point>()
  for i in notable_points(run) {
    if i > 0 {
      line.push(Point { x: run.positions[i], y: run.acceleration(i - 1) })
    }

    if i < run.end() {
      line.push(Point { x: run.positions[i], y: run.acceleration(i) })
    }
  }

  line
}

// The hardest that the car could brake on a straight, at the speed that it has at each point. With
// no downforce that needs no speed, so it spans the section even if the car doesn't get through.
pub fn full_braking(run: Run) -> List<Point> {
  if run.car.downforce == 0 {
    return [0, run.steps.size].map(i => Point { x: run.positions[i], y: -run.car.stopping(0) })
  }

  notable_points(run).map(i => Point { x: run.positions[i], y: -run.car.stopping(run.speeds[i]) })
}

// The seconds by which `b` trails `a`, for two runs that get through the same section.
pub fn gap(a: Run, b: Run) -> List<Point> {
  notable_points(a).map(i => Point { x: a.positions[i], y: b.seconds_at(i) - a.seconds_at(i) })
}

// The area between a line and zero, on the side that `sign` gives.
pub fn area(line: [Point], sign: F64) -> List<Point> {
  first = line.first() else return []
  edge = line.map(point => Point { x: point.x, y: sign * max(sign * point.y, 0.0) })
  [Point { x: first.x, y: 0.0 }] + edge + [Point { x: line[line.size - 1].x, y: 0.0 }]
}

// As the `points` of an SVG polyline.
pub fn text(line: [Point]) -> Text {
  line.map(point => "{point.x.round_to(2)},{point.y.round_to(3)}").join(" ")
}

// An axis that includes zero, with about `count` round steps along it.
pub data Axis { low: F64, high: F64, ticks: List<F64> }

pub fn Axis.new(values: [F64], count: F64) -> Axis {
  var low = 0.0, high = 0.0
  for value in values { (low, high) = (min(low, value), max(high, value)) }
  span = max(high - low, 0.01)
  (low, high) =
    (if low < 0.0 { low - span * 0.08 } else { 0.0 }, max(high, low + span) + span * 0.08)
  Axis { low, high, ticks: ticks(low, high, count) }
}

pub fn ticks(low: F64, high: F64, count: F64) -> List<F64> {
  step = figures.round_step((high - low) / count)
  (first, last) = ((low / step).ceil().to_int_clamped(), (high / step).floor().to_int_clamped())
  List.filled_by(last - first + 1, i => (F64(first + i) * step).round_to(6))
}

// How far up the axis a value is, in percent.
pub fn Axis.percent(self, value: F64) -> F64 { (value - @low) / (@high - @low) * 100.0 }
