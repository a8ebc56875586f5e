import ./design
import ./helpers { draw_extreme_race, draw_race }
import ./map_notes
import ./run { Run }
import ./track { Shape }
import ./yellow

fn note_of(kind: Kind, is_picked: Bool = false) -> Note {
  Note { kind, title: "Title", detail: "80.0 km/h", meters: 50.0, side: -1.0, is_picked }
}

test "at a crowded spot, room goes to a crash and the picked turn, and then to the yellow labels" {
  (plain, yellow) = (List.filled(30, note_of(:brake)), List.filled(each(1, 30), note_of(:early)))
  notes = plain + yellow + [note_of(:turn, is_picked: true), note_of(:crash)]
  kinds = place(notes, Layout([:straight(100)], 400.0, 300.0, 20.0), 20.0).map(it => it.note.kind)
  expect kinds[..3] == [:turn, :crash, :early] and kinds.size < 30
  expect kinds.has(:brake) == (yellow.size == 1)
}

test "picking a turn moves no label on a map that has room for them all" {
  layout = Layout([:straight(100)], 400.0, 300.0, 20.0)
  [before, after] = [false, true].map(is_picked => {
    place([note_of(:brake), note_of(:turn, is_picked)], layout, 20.0).map(it => it.center)
  }) else never

  expect before.size == 2 and after == before
}

test "an essential label finds room even if another takes every place beside the road" {
  layout = Layout([:straight(100)], 360.0, 320.0, 36.0)
  wide = Note { ..note_of(:crash), title: "x".repeat(50) }
  picked = note_of(:turn, is_picked: true)
  for x in [0.0, 180.0, 360.0] {
    for y in 0..=320 by 4 {
      at = Point { x, y: F64(y) }
      spots = last_resorts(picked, at, layout)
      for other in 0..=320 by 4 {
        blocker = wide.label_at(Point { x: 180.0, y: F64(other) }, at, layout)
        expect spots.any(it => it.has_room([blocker], layout))
      }
    }
  }
}

fn overlaps(a: Label, b: Label) -> Bool {
  a.center.x - a.width / 2.0 < b.center.x + b.width / 2.0
    and b.center.x - b.width / 2.0 < a.center.x + a.width / 2.0
    and (a.center.y - b.center.y).abs() < height
}

test "on a drawn map, labels are apart, and only one that may go and has no room is left out" (
  seed: u16,
  pick: u8,
) {
  var shapes = List<Shape>()
  for part in 0..4 {
    drawn = u32(seed) * 4 + u32(part)
    race = if drawn % 7 == 0 { draw_extreme_race(drawn) } else { draw_race(drawn) }
    shapes.extend(race.shapes)
  }

  shapes.truncate(20)
  run = Run(shapes, draw_race(seed).car, if seed % 2 == 0 { 0 } else { 500 })
  picked = Int(pick) % shapes.size
  notes = map_notes.all(run, yellow.judge(run), shapes, design.names(shapes), picked)
  expect notes.count(it => it.is_picked) == if shapes[picked] is :corner(_) { 1 } else { 0 }

  width = each(360.0, 760.0)
  layout = Layout(shapes, width, 320.0, min(width / 10.0, 54.0))
  placed = place(notes, layout, 9.0)
  for i, label in placed { expect not placed[..i].any(other => overlaps(label, other)) }
  for note in notes {
    if placed.any(it => it.note == note) { continue }
    expect note.kind is not :crash and not note.is_picked

    // A yellow label never gives way to a plain one.
    rivals = placed.filter(
      it => note.kind is not :early or it.note.kind is :early | :crash or it.note.is_picked
    )
    expect not candidates(note, layout, 9.0).any(it => it.has_room(rivals, layout))
  }
}
