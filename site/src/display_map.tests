// Checks the map, for display.tests.
import test_tabs { BrowserTab, css }
import ./braking
import ./display_helpers {
  Racer, kmh_at, limit_text, long_name, meters_between, nth, number, points, short_name, span,
}
import ./figures
import ./layout { Layout, Point }
import ./models { is_really_early }
import ./page_helpers { map_labels }
import ./run { Run }
import ./units

// A crowded map may leave out its plain labels. labels.tests checks that they had no room.
pub fn check_tags(tab: BrowserTab, run: Run, is_crowded: Bool) {
  var expected = List<Text>()
  if run.crash() is some(crash) {
    expected.push("Too fast: {figures.kmh_over(crash.speed, crash.limit)} km/h")
  }

  for zone in braking.zones(run) {
    title = if is_really_early(run, zone) { "Brake early" } else { "Brake" }
    target = if zone.target is :turn(piece) { short_name(run, piece) } else { "exit" }
    expected.push("{title}: {meters_between(run, zone.from, zone.to)} to {target}")
  }

  for piece, shape in run.shapes {
    if shape is :straight(_) { continue }
    (from, to) = span(run, piece)
    detail = if to <= run.end() {
      (going_in, coming_out) = (figures.kmh(run.speeds[from]), figures.kmh(run.speeds[to]))
      if going_in == coming_out { "{going_in} km/h" } else { "{going_in} → {coming_out}" }
    } else {
      "limit {limit_text(run, piece)}"
    }

    expected.push("{long_name(run, piece)}: {detail}")
  }

  expected.push("In: {figures.kmh(run.speeds[0])} km/h")
  if run.crash() is none {
    expected.push("Out: {figures.kmh(run.speeds[run.end()])} km/h")
  }

  found = map_labels(tab)
  if is_crowded {
    kept = expected.filter(
      it => found.has(it) or it.starts_with("Too fast") or it.starts_with("Brake early")
    )
    expect found.sorted() == kept.sorted() and found.size >= min(12, expected.size - 1)
  } else {
    expect found == expected
  }
}

// Where a distance falls on the map is left to `Layout`, which has its own tests.
pub fn check_road(tab: BrowserTab, racers: [Racer], shown: Racer) {
  (run, svg) = (shown.run, ".map svg[role=img]")
  frame = (tab.attribute(css(svg), "viewBox") else "").split(' ').list().map(number)
  road = Layout(run.shapes, frame[2], frame[3], min(frame[2] / 10.0, 54.0))
  expect tab.attribute(css(svg), "aria-label") == "The section, colored by {shown.label}'s speed"

  zones = braking.zones(run)
  expect tab.count(css(".map .zone")) == zones.size and tab.count(css(".map .brake")) == zones.size
  for i, zone in zones {
    (start, end) =
      (road.pose_at(run.positions[zone.from]).at, road.pose_at(run.positions[zone.to]).at)
    edge = points(nth(tab, svg, ".zone", i, "points"))
    expect edge[0].distance_to(start) < 0.1 and edge[edge.size - 1].distance_to(end) < 0.1
    ends = ["x1", "x2", "y1", "y2"].map(name => number(nth(tab, svg, ".brake", i, name)))
    expect Point { x: (ends[0] + ends[1]) / 2.0, y: (ends[2] + ends[3]) / 2.0 }.distance_to(start)
      < 0.1
    for kind in [".zone", ".brake"] {
      expect nth(tab, svg, kind, i, "class").contains("early") == is_really_early(run, zone)
    }
  }

  expect tab.count(css("g.crash")) == if run.crash() is none { 0 } else { 1 }
  if run.crash() is some(crash) {
    moved = (tab.attribute(css("g.crash"), "transform") else "")
      .replace("translate(", "")
      .replace(")", "")
    meters = if crash.target is :turn(piece) { road.span_of(piece).0 } else { road.length() }
    expect points(moved.replace(" ", ","))[0].distance_to(road.pose_at(meters).at) < 0.1
  }

  check_paint(tab, racers, run, road)
}

// The paint goes as far as the car does, and the legend turns its color back into the car's speed.
fn check_paint(tab: BrowserTab, racers: [Racer], run: Run, road: Layout) {
  legend = tab.texts(css(".map .legend"))[0].split(' ').list()
  (low, high) = (number(legend[0]), number(legend[1]))
  for racer in racers {
    expect racer.run.speeds.all(speed => low <= units.to_kmh(speed) <= high)
  }

  stations = road.stations().filter(meters => meters < run.positions[run.end()] + 0.0001)
  strokes = stations.size - 1
  expect tab.count(css(".paint polyline")) == strokes
  for i in 0..strokes {
    if i % 9 > 0 and i < strokes - 1 { continue }
    stroke = points(nth(tab, ".paint", "polyline", i, "points"))
    expect stroke[0].distance_to(road.pose_at(stations[i]).at) < 0.1
    expect stroke[1].distance_to(road.pose_at(stations[i + 1]).at) < 0.1
    heat = number(
      (nth(tab, ".paint", "polyline", i, "style").cut(':').1 else "").replace(";", "").trim()
    )
    speed = kmh_at(run, (stations[i] + stations[i + 1]) / 2.0)

    // The color is rounded to a thousandth, and the speed to a whole Squared.
    expect (low + heat * (high - low)).is_near(speed, 0.0005 * (high - low) + 0.071)
  }
}
