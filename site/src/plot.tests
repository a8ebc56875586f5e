import ./helpers { coupe, left }

test "a long run is thinned out, but keeps its braking point and its corner" {
  line = speed(Run([:straight(1999), :straight(2000), left(50, 90)], coupe, 252))
  expect line.size < 650
  expect line.last_where(point => point.y == 252.0)?.x == 3774.0
  expect line.first_where(point => point.y < 80.0)?.x == 3999.0
}

test "an area keeps to its own side of zero" {
  line = [Point { x: 0.0, y: 1.0 }, Point { x: 5.0, y: -2.0 }]
  expect text(area(line, 1.0)) == "0,0 0,1 5,0 5,0"
  expect area(line, -1.0).map(point => point.y) == [0.0, 0.0, -2.0, 0.0]
}

test "an axis covers its values and zero, in round steps" {
  expect Axis([80.0, 252.0], 4.0).ticks == [0.0, 100.0, 200.0]
  expect Axis([-1.3, 0.6], 5.0).ticks == [-1.0, -0.5, 0.0, 0.5]
  expect Axis([], 4.0).high > Axis([], 4.0).low
}
