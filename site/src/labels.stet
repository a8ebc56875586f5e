// Finds room on the map for its labels, off the road and clear of each other.
import ./layout { Layout, Point, Pose }

pub type Kind = turn | brake | early | gate | crash

// `side` is 1 for a label that would rather be on the driver's right, and -1 for his left.
pub data Note {
  kind: Kind,
  title: Text,
  detail: Text,
  meters: F64,
  side: F64,
  is_picked: Bool = false,
}

// The order in which notes get room on a crowded map.
fn Note.rank(self) -> Int {
  if @is_essential() { 0 } else if @kind is :early { 1 } else { 2 }
}

fn Note.is_essential(self) -> Bool { @kind is :crash or @is_picked }

// A line joins the label's `anchor` on the road to its `center`.
pub data Label { note: Note, anchor: Point, center: Point, width: F64 }

pub const height = 34.0
const letter_width = 6.6

// The zoom buttons take 112 by 40 pixels of the bottom right corner, whatever size the map is. This
// is that in the frame's units on the smallest phone, where each is two thirds of a pixel.
const buttons_width = 168.0
const buttons_height = 60.0

spec fn Label.covers(self, other: Label) -> Bool {
  (other.center.x - @center.x).abs() < @width / 2.0 + other.width / 2.0
    and (other.center.y - @center.y).abs() < height
}

spec fn are_apart(labels: [Label]) -> Bool {
  every i in 0..labels.size {
    every earlier in 0..i { not labels[i].covers(labels[earlier]) }
  }
}

// Earlier notes get the better places. If there isn't room for them all, they go by rank, and those
// that still have none are left out. `road_width` is in the frame's units.
pub fn place(notes: [Note], layout: Layout, road_width: F64) -> List<Label> {
  claim are_apart(result)

  all = place_in_order(notes, layout, road_width, false)
  if all.size == notes.size { return all }
  place_in_order(notes.sorted_by(note => note.rank()), layout, road_width, true)
}

fn place_in_order(notes: [Note], layout: Layout, road_width: F64, is_crowded: Bool) -> List<Label> {
  claim are_apart(result)

  road = layout.stations().map(meters => layout.pose_at(meters).at)
  var placed = List<Label>()
  for note in notes {
    invariant are_apart(placed)

    var free = candidates(note, layout, road_width).filter(label => label.has_room(placed, layout))
    if free.is_empty() and is_crowded and note.is_essential() {
      spot = layout.pose_at(note.meters).at
      free = last_resorts(note, spot, layout).filter(label => label.has_room(placed, layout))
    }

    best = free.first_where(label => not label.covers_road(road, road_width)) else free.first()
    placed.push(best else continue)
  }

  placed
}

fn Note.width(self) -> F64 {
  F64(max(@title.char_count(), @detail.char_count())) * letter_width + 14.0
}

// The label that's nearest to `wanted` while in the frame, and clear of the zoom buttons.
fn Note.label_at(self, wanted: Point, anchor: Point, frame: Layout) -> Label {
  width = @width()
  x = wanted.x.clamp(width / 2.0 + 1.0, frame.width - width / 2.0 - 1.0)
  is_over_buttons = x + width / 2.0 > frame.width - buttons_width
  bottom = frame.height - if is_over_buttons { buttons_height } else { 0.0 }
  y = wanted.y.clamp(height / 2.0 + 1.0, bottom - height / 2.0 - 1.0)
  Label { note: self, anchor, center: Point { x, y }, width }
}

// The places to try beside the road, starting with the best.
fn candidates(note: Note, layout: Layout, road_width: F64) -> List<Label> {
  (pose, width) = (layout.pose_at(note.meters), note.width())
  var all = List<Label>()
  for gap in [10.0, 30.0, 56.0] {
    for swing in [0.0, 0.6, -0.6, 1.1, -1.1] {
      for side in [note.side, -note.side] {
        heading = pose.heading + swing
        to_edge = (heading.sin().abs() * width + heading.cos().abs() * height) / 2.0
        wanted = Pose { at: pose.at, heading }.beside(side * (road_width / 2.0 + gap + to_edge))
        all.push(note.label_at(wanted, pose.at, layout))
      }
    }
  }

  all
}

// Places all the way up and down the frame, nearest to the spot first. Only one other essential
// label can be in the way, and it can't take them all.
fn last_resorts(note: Note, spot: Point, layout: Layout) -> List<Label> {
  rows = List.filled_by(9, row => Point { ..spot, y: layout.height * F64(row) / 8.0 })
  rows
    .sorted_by(it => it.distance_to(spot).ordered_bits())
    .map(it => note.label_at(it, spot, layout))
}

// Whether it's clear of the other labels, and of the scale in the bottom left corner.
fn Label.has_room(self, others: [Label], frame: Layout) -> Bool {
  claim if result {
    every other in others { not @covers(other) }
  }

  not others.any(it => @is_within(it.center, it.width / 2.0 + 3.0, height / 2.0 + 3.0))
    and not @is_within(Point { x: 0.0, y: frame.height }, 100.0, 36.0)
}

fn Label.covers_road(self, road: [Point], road_width: F64) -> Bool {
  clearance = road_width / 2.0 + 3.0
  road.any(point => @is_within(point, clearance, clearance))
}

fn Label.is_within(self, point: Point, across: F64, down: F64) -> Bool {
  (point.x - @center.x).abs() < @width / 2.0 + across
    and (point.y - @center.y).abs() < height / 2.0 + down
}

test "labels for one spot keep off the road and apart" {
  note = Note { kind: :turn, title: "Turn 1", detail: "80.0 km/h", meters: 50.0, side: -1.0 }
  found = place([note, note], Layout([:straight(100)], 400.0, 300.0, 20.0), 20.0)
  expect found.map(label => label.center.y) == [113.0, 187.0]
}
