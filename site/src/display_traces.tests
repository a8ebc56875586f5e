// Checks the charts and their readout, for display.tests.
import test_tabs { BrowserTab, css }
import ./display_helpers { Racer, gaps_of, kmh_at, nth, number, points, short_name, span }
import ./grip
import ./layout { Point }
import ./models { grip_left }
import ./page_helpers { milliseconds, readout }
import ./run { Run }
import ./units

fn line(tab: BrowserTab, selector: Str) -> List<Point> {
  points(tab.attribute(css(selector), "points") else "")
}

// The point of the run that a chart's x stands for, which is rounded to a centimeter.
fn point_at(run: Run, x: F64) -> Size {
  point = run.positions.partition_point(it => it < x - 0.1)
  expect run.positions[point].is_near(x, 0.0051)
  point
}

pub fn check_traces(tab: BrowserTab, racers: [Racer], shown: Racer) {
  expect tab.count(css(".speed .line")) == racers.size
  expect tab.count(css(".pedals .line")) == racers.size
  for racer in racers {
    check_speed(tab, racer)
    check_pedals(tab, racer, is_shown: racer.seat == shown.seat)
  }

  expect tab.count(css(".speed .cross")) == racers.count(it => it.run.crash() is not none)
  check_pieces(tab, shown.run)
  check_gap(tab, racers)
  check_readout(tab, racers)
}

fn check_speed(tab: BrowserTab, racer: Racer) {
  (run, seat) = (racer.run, ".seat-{racer.seat.name}")
  trace = line(tab, ".speed .line{seat}")
  drawn = trace.map(it => point_at(run, it.x))
  expect drawn.first() == 0 and drawn.last() == run.end() and drawn == drawn.sorted()
  for i, point in drawn {
    expect trace[i].y.is_near(units.to_kmh(run.speeds[point]), 0.00051)
  }

  expect tab.count(css(".speed .doomed{seat}")) == if run.crash() is none { 0 } else { 1 }

  // Each corner that the car drives has its own dotted line, which the trace stays under.
  var limits = 0
  for piece, shape in run.shapes {
    :corner(corner) = shape else continue
    limit = grip.limit(corner, run.car)
    (from, to) = span(run, piece)
    ends = ["x1", "x2", "y1", "y2"].map(
      name => number(nth(tab, ".speed g", ".limit{seat}", limits, name))
    )
    expect ends[0] == run.positions[from] and ends[1] == run.positions[to]
    expect ends[2].is_near(units.to_kmh(limit), 0.00051) and ends[3] == ends[2]
    limits += 1
    if to > run.end() { continue }
    (first, last) = (drawn.find(from), drawn.find(to))
    expect first is some(a) and last is some(b) and trace[a..=b].all(it => it.y <= ends[2])
  }

  expect tab.count(css(".speed .limit{seat}")) == limits
}

// With no downforce it's level across the section. Otherwise it goes as far as the car does.
fn check_full_braking(dotted: [Point], run: Run) {
  (car, ends) = (run.car, [dotted[0], dotted[dotted.size - 1]].map(it => point_at(run, it.x)))
  if car.downforce == 0 {
    expect ends == [0, run.steps.size]
    expect dotted.all(it => it.y == -F64(min(car.brakes, car.grip)) / 100.0)
    return
  }

  expect ends == [0, run.end()]
  for it in dotted {
    grip = grip_left(:straight(1), car, 1.0, units.to_mps(run.speeds[point_at(run, it.x)]))
    expect it.y.is_near(-min(F64(car.brakes) / 100.0, grip), 0.00051)
  }
}

fn check_pedals(tab: BrowserTab, racer: Racer, is_shown: Bool = false) {
  (run, seat) = (racer.run, ".seat-{racer.seat.name}")
  dotted = line(tab, ".pedals .limit{seat}")
  check_full_braking(dotted, run)
  if run.end() == 0 { return }

  // The line is in pairs: from the start of one step to the end of the same or a later one.
  trace = line(tab, ".pedals .line{seat}")
  expect trace[0].x == 0.0 and point_at(run, trace[trace.size - 1].x) == run.end()
  for i, it in trace {
    expect it.y.is_near(run.acceleration(point_at(run, it.x) - i % 2), 0.00051)
    expect it.y >= dotted[dotted.partition_point(dot => dot.x < it.x)].y
  }

  if is_shown {
    (go, stop) = (line(tab, ".pedals .go"), line(tab, ".pedals .stop"))
    expect go[1..go.size - 1] == trace.map(it => Point { ..it, y: max(it.y, 0.0) })
    expect stop[1..stop.size - 1] == trace.map(it => Point { ..it, y: min(it.y, 0.0) })
  }
}

// The percentages in a style, such as "left: 10%; width: 5%".
fn percentages(style: Str) -> List<F64> {
  style.words().list().filter_map(word => word.replace(";", "").strip_suffix("%")?.to_float())
}

// Each piece's box and shading are over its own stretch of the charts.
fn check_pieces(tab: BrowserTab, run: Run) {
  length = run.positions[run.steps.size]
  frame = (tab.attribute(css(".speed svg"), "viewBox") else "").split(' ').list().map(number)
  expect frame[0] == 0.0 and frame[2] == length
  for piece, shape in run.shapes {
    (from, to) = span(run, piece)
    box = percentages(nth(tab, ".names", "div", piece, "style"))
    expect box[0].is_near(run.positions[from] / length * 100.0, 1e-3)
    expect (box[0] + box[1]).is_near(run.positions[to] / length * 100.0, 1e-3)
    is_shaded = tab.count(css(".speed rect.turn[x='{run.positions[from]}']")) == 1
    expect is_shaded == (shape is :corner(_))
  }
}

fn check_gap(tab: BrowserTab, racers: [Racer]) {
  if gaps_of(racers) is none {
    expect tab.count(css(".chart.gap, .gaps")) == 0
    return
  }

  (a, b) = (racers[0].run, racers[1].run)
  trace = line(tab, ".gap .line")
  expect trace[0].x == 0.0 and point_at(a, trace[trace.size - 1].x) == a.end()
  for it in trace {
    point = point_at(a, it.x)
    expect it.y.is_near(F64(Int(b.clock[point]) - a.clock[point]) / 1e9, 0.00051)
  }
}

fn check_readout(tab: BrowserTab, racers: [Racer]) {
  meters = racers[0].run.shapes.sum(shape => Int(shape.length())) * 2 / 3000
  tab.type("Distance along the section", "{meters}")
  lines = readout(tab)
  expect lines.size == 1 + racers.size and lines[0] == "At {meters} m"
  for i, racer in racers {
    run = racer.run
    reading = lines[i + 1].strip_prefix("{racer.label}: ") else panic("it's the wrong car")
    if run.end() == 0 or F64(meters) > run.positions[run.end()] {
      expect reading == "off the road"
      continue
    }

    // The speed is rounded down to a tenth.
    (words, at) =
      (reading.words().list(), run.positions[1..run.end()].count(it => it <= F64(meters)))
    expect -0.001 < kmh_at(run, F64(meters)) - number(words[0]) < 0.101
    expect number(words[2]).is_near(run.acceleration(at), 0.0051)
  }
}

// The words in the boxes above and below the charts. A box under 40 pixels wide may hide its
// name, and one that couldn't hold the widest gap with 7 pixels to spare may hide its gap.
pub fn check_strips(tab: BrowserTab, racers: [Racer]) {
  run = racers[0].run
  for piece in 0..run.shapes.size {
    box = "div:nth-child({piece + 1})"
    width = tab.bounding_box(css(".names > {box}")).width
    name = tab.texts(css(".names > {box} span"))
    expect name == [short_name(run, piece)] or (width < 40.0 and name.is_empty())
    gaps = gaps_of(racers) else continue
    gap = tab.texts(css(".gaps > {box} span")).map(milliseconds)
    is_narrow = tab.bounding_boxes(css(".gaps span")).any(it => width < it.width + 7.1)
    expect gap == [gaps[piece]] or (is_narrow and gap.is_empty())
    expect nth(tab, ".gaps", "div", piece, "style") == nth(tab, ".names", "div", piece, "style")
  }
}
