import ./helpers { left, right }

fn end_of(shapes: [Shape]) -> Text {
  layout = Layout(shapes, 1000.0, 500.0, 0.0)
  (start, end) = (layout.pose_at(0.0).at, layout.pose_at(layout.length()).at)
  (east, south) = ((end.x - start.x) / layout.scale, (end.y - start.y) / layout.scale)
  "{east.round().to_int_clamped()} east, {south.round().to_int_clamped()} south"
}

test "a left turn goes up the screen, and a right turn goes down it" {
  expect end_of([:straight(100), left(50, 90), :straight(30)]) == "150 east, -80 south"
  expect end_of([:straight(100), right(50, 180), :straight(30)]) == "70 east, 100 south"
  expect end_of([right(40, 90), left(10, 90)]) == "50 east, 50 south"
}

test "every section fits its frame" (first: Shape, rest: [Shape]) {
  layout = Layout([first] + rest[..min(rest.size, 19)], 1000.0, 400.0, 50.0)
  for meters in layout.stations() {
    point = layout.pose_at(meters).at
    expect 49.9 <= point.x <= 950.1 and 49.9 <= point.y <= 350.1
  }
}

test "a point finds the road only when it's near" {
  layout = Layout([:straight(100)], 1000.0, 400.0, 0.0)
  expect layout.nearest(Point { x: 250.0, y: 220.0 }, 30.0) == 25.0
  expect layout.nearest(Point { x: 250.0, y: 240.0 }, 30.0) is none
}
