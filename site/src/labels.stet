// Finds room on the map for its labels, off the road and clear of each other.
import ./layout { Layout, Point, Pose }

pub type Kind = turn | brake | early | gate | crash

// `side` is 1 for a label that would rather be on the driver's right, and -1 for his left.
pub data Note { kind: Kind, title: Text, detail: Text, meters: F64, side: F64 }

// A line joins the label's `anchor` on the road to its `center`.
pub data Label { note: Note, anchor: Point, center: Point, width: F64 }

pub const height = 34.0
const letter_width = 6.6

// The zoom buttons take 112 by 40 pixels of the bottom right corner, whatever size the map is. This
// is that in the frame's units on the smallest phone, where each is two thirds of a pixel.
const buttons_width = 168.0
const buttons_height = 60.0

// Earlier notes get the better places. `road_width` is in the frame's units.
pub fn place(notes: [Note], layout: Layout, road_width: F64) -> List<Label> {
  road = layout.stations().map(meters => layout.pose_at(meters).at)
  var placed = List<Label>()
  for note in notes {
    options = candidates(note, layout, road_width)
    best = options.min_by(label => clashes(label, placed, road, road_width, layout))
    placed.extend([best else continue])
  }

  placed
}

// The places to try, starting with the best. All are in the frame, and clear of the zoom buttons.
fn candidates(note: Note, layout: Layout, road_width: F64) -> List<Label> {
  pose = layout.pose_at(note.meters)
  width = F64(max(note.title.char_count(), note.detail.char_count())) * letter_width + 14.0
  var all = List<Label>()
  for gap in [10.0, 30.0, 56.0] {
    for swing in [0.0, 0.6, -0.6, 1.1, -1.1] {
      for side in [note.side, -note.side] {
        heading = pose.heading + swing
        to_edge = (heading.sin().abs() * width + heading.cos().abs() * height) / 2.0
        wanted = Pose { at: pose.at, heading }.beside(side * (road_width / 2.0 + gap + to_edge))
        x = wanted.x.clamp(width / 2.0 + 1.0, layout.width - width / 2.0 - 1.0)
        is_over_buttons = x + width / 2.0 > layout.width - buttons_width
        bottom = layout.height - if is_over_buttons { buttons_height } else { 0.0 }
        y = wanted.y.clamp(height / 2.0 + 1.0, bottom - height / 2.0 - 1.0)
        all.push(Label { note, anchor: pose.at, center: Point { x, y }, width })
      }
    }
  }

  all
}

// How many labels this one would cover, counting the scale, and then whether it would cover the
// road.
fn clashes(
  label: Label,
  others: [Label],
  road: [Point],
  road_width: F64,
  frame: Layout,
) -> (Int, Bool) {
  labels = others.count(it => label.is_within(it.center, it.width / 2.0 + 3.0, height / 2.0 + 3.0))

  // The scale is in the bottom left corner.
  scale = if label.is_within(Point { x: 0.0, y: frame.height }, 100.0, 36.0) { 1 } else { 0 }
  clearance = road_width / 2.0 + 3.0
  (labels + scale, road.any(point => label.is_within(point, clearance, clearance)))
}

fn Label.is_within(self, point: Point, across: F64, down: F64) -> Bool {
  (point.x - @center.x).abs() < @width / 2.0 + across
    and (point.y - @center.y).abs() < height / 2.0 + down
}

test "labels for one spot keep off the road and apart" {
  note = Note { kind: :turn, title: "Turn 1", detail: "80.0 km/h", meters: 50.0, side: -1.0 }
  found = place([note, note], Layout([:straight(100)], 400.0, 300.0, 20.0), 20.0)
  expect found.map(label => label.center.y) == [113.0, 187.0]
}
