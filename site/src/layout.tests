import ./helpers { left, right }

fn end_of(shapes: [Shape]) -> Text {
  layout = Layout(shapes, 1000.0, 500.0, 0.0)
  (start, end) = (layout.pose_at(0.0).at, layout.pose_at(layout.length()).at)
  (east, south) = ((end.x - start.x) / layout.scale, (end.y - start.y) / layout.scale)
  "{east.round().to_int_clamped()} east, {south.round().to_int_clamped()} south"
}

test "a left turn goes up the screen, and a right turn goes down it" {
  expect end_of([:straight(100), left(50, 90), :straight(30)]) == "150 east, -80 south"
  expect end_of([:straight(100), right(50, 180), :straight(30)]) == "70 east, 100 south"
  expect end_of([right(40, 90), left(10, 90)]) == "50 east, 50 south"
}

test "every section fits its frame" (first: Shape, rest: [Shape]) {
  layout = Layout([first] + rest[..min(rest.size, 19)], 1000.0, 400.0, 50.0)
  for meters in layout.stations() {
    point = layout.pose_at(meters).at
    expect 49.9 <= point.x <= 950.1 and 49.9 <= point.y <= 350.1
  }
}

test "a point finds the road only when it's near" {
  layout = Layout([:straight(100)], 1000.0, 400.0, 0.0)
  expect layout.nearest(Point { x: 250.0, y: 220.0 }, 30.0) == 25.0
  expect layout.nearest(Point { x: 250.0, y: 240.0 }, 30.0) is none
}

test "the road on the map goes where a car that steers along it does" (seed: u32) {
  shapes = helpers.draw_race(seed).shapes
  layout = Layout(shapes, 760.0, 320.0, 54.0)
  var at = layout.pose_at(0.0).at, heading = 0.0, meters = 0.0
  for piece, shape in shapes {
    (length, turn) = match shape {
      :straight(length) => (F64(length), 0.0)
      :corner(corner) => {
        angle = F64(corner.angle).to_radians()
        (F64(corner.radius) * angle, if corner.side is :right { angle } else { -angle })
      }
    }

    expect F64(shape.length()).is_near(length * 1000.0, 0.51)
    for _ in 0..100 {
      (middle, stride) = (heading + turn / 200.0, length / 100.0 * layout.scale)
      at = Point { x: at.x + stride * middle.cos(), y: at.y + stride * middle.sin() }
      (heading, meters) = (heading + turn / 100.0, meters + length / 100.0)
      expect layout.pose_at(meters).at.distance_to(at) < 0.1 * layout.scale
    }

    expect layout.span_of(piece).1.is_near(meters, 0.005)
    expect layout.piece_at(meters - length / 2.0) == piece
  }
}
