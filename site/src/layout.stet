// Lays a section out on the ground, and fits it in a frame. As on a screen, y grows downward.
import ./track { Shape }

pub data Point { x: F64, y: F64 }

// A place on the road and the way that it points there, in radians clockwise from the right.
pub data Pose { at: Point, heading: F64 }

pub fn Point.distance_to(self, other: Point) -> F64 { (@x - other.x).hypot(@y - other.y) }

// The point this far to the driver's right.
pub fn Pose.beside(self, distance: F64) -> Point {
  Point { x: @at.x - distance * @heading.sin(), y: @at.y + distance * @heading.cos() }
}

fn Pose.ahead(self, distance: F64) -> Point {
  Point { x: @at.x + distance * @heading.cos(), y: @at.y + distance * @heading.sin() }
}

// The pose after following a shape for some meters.
fn Pose.follow(self, shape: Shape, meters: F64) -> Pose {
  :corner(corner) = shape else return Pose { at: @ahead(meters), heading: @heading }
  radius = F64(if corner.side is :right { corner.radius } else { -corner.radius })
  around = Pose { at: @beside(radius), heading: @heading + meters / radius }
  Pose { at: around.beside(-radius), heading: around.heading }
}

// A piece, with the meters along the section at which it starts and ends.
data Placed { shape: Shape, start: Pose, from: F64, to: F64 }

// A section in a frame. Its poses are in the frame's units, of which `scale` make a meter.
pub type Layout {
  pieces: List<Placed>,
  origin: Point,
  pub readonly scale: F64,
  pub readonly width: F64,
  pub readonly height: F64,
}

// The section starts out heading right, so that it doesn't spin while a piece is being changed.
pub fn Layout.new(shapes: [Shape], width: F64, height: F64, margin: F64) -> Layout {
  origin = Point { x: 0.0, y: 0.0 }
  ground = Layout { pieces: place(shapes), origin, scale: 1.0, width, height }
  outline = ground.stations().map(meters => ground.pose_at(meters).at)
  (left, right) = extent(outline.map(point => point.x))
  (top, bottom) = extent(outline.map(point => point.y))
  scale = min(
    (width - 2.0 * margin) / max(right - left, 20.0),
    (height - 2.0 * margin) / max(bottom - top, 20.0),
  )
  x = (width - (left + right) * scale) / 2.0
  y = (height - (top + bottom) * scale) / 2.0
  Layout { ..ground, origin: Point { x, y }, scale }
}

fn place(shapes: [Shape]) -> List<Placed> {
  var placed = List<Placed>(), from = 0.0
  var start = Pose { at: Point { x: 0.0, y: 0.0 }, heading: 0.0 }
  for shape in shapes {
    length = F64(shape.length()) / 1000.0
    placed.push(Placed { shape, start, from, to: from + length })
    start = start.follow(shape, length)
    from += length
  }

  placed
}

fn extent(numbers: [F64]) -> (F64, F64) {
  var low = 0.0, high = 0.0
  for number in numbers { (low, high) = (min(low, number), max(high, number)) }
  (low, high)
}

pub fn Layout.length(self) -> F64 { @pieces[@pieces.size - 1].to }

pub fn Layout.span_of(self, piece: Size) -> (F64, F64) { (@pieces[piece].from, @pieces[piece].to) }

pub fn Layout.piece_at(self, meters: F64) -> Size {
  min(@pieces.partition_point(it => it.to < meters), @pieces.size - 1)
}

pub fn Layout.pose_at(self, meters: F64) -> Pose {
  piece = @pieces[@piece_at(meters)]
  pose = piece.start.follow(piece.shape, meters - piece.from)
  at = Point { x: @origin.x + pose.at.x * @scale, y: @origin.y + pose.at.y * @scale }
  Pose { at, heading: pose.heading }
}

// Distances along the section that are close enough for lines between them to look smooth.
pub fn Layout.stations(self) -> List<F64> {
  var all: List<F64> = [0.0]
  for piece in @pieces {
    length = piece.to - piece.from
    for_color = (length / @length() * 200.0).ceil().to_int_clamped(1, 200)
    for_curve = if piece.shape is :corner(corner) { corner.angle.ceil_div(4) } else { 1 }
    count = max(for_color, for_curve)
    for i in 1..=count { all.push(piece.from + length * F64(i) / F64(count)) }
  }

  all
}

// The road between two distances, as the `points` of an SVG polyline.
pub fn Layout.line(self, from: F64, to: F64) -> Text {
  between = @stations().filter(meters => from < meters < to)
  @points([from] + between + [to])
}

pub fn Layout.points(self, stations: [F64]) -> Text {
  points = stations.map(meters => @pose_at(meters).at)
  points.map(point => "{point.x.to_fixed(1)},{point.y.to_fixed(1)}").join(" ")
}

// The distance along the section that's nearest a point, if the road comes within `reach` of it.
pub fn Layout.nearest(self, point: Point, reach: F64) -> F64? {
  meters = try @stations().min_by(it => @pose_at(it).at.distance_to(point).ordered_bits())
  if @pose_at(meters).at.distance_to(point) <= reach { meters } else { none }
}
