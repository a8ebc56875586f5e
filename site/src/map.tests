import test_tabs { BrowserTab, css, open_tab }
import ./design { Design }
import ./helpers { left, right }
import ./page_helpers {
  driving, duel, enter, formula_hairpin, headlines, hot_kart, hot_stop, link_to, map_labels,
  one_stop, open_design, pick, solo,
}
import ./presets { Model }
import ./track { Shape }

with test_tabs

fn heat(tab: BrowserTab, stroke: Str) -> Text {
  tab.attribute(css(".paint polyline:{stroke}"), "style") else ""
}

test "the map gives the braking point, and the speeds in, through and out" {
  tab = open_design(one_stop())
  expect map_labels(tab)
    == ["Brake: 225 m to T1", "Turn 1: 79.7 km/h", "In: 252.0 km/h", "Out: 79.7 km/h"]
}

test "the road is painted by where its speed falls in the legend" {
  tab = open_design(one_stop())
  expect tab.texts(css(".map .legend")) == ["70 260 km/h"]

  // 252 and 79.73 km/h are these shares of the way from 70 to 260.
  expect heat(tab, "first-child").contains("0.958") and heat(tab, "last-child").contains("0.051")
}

test "the braking zone and the scale are drawn to size" {
  // The section is 550 m wide, which is drawn 652 wide, starting from 54. The mark is at 275 m.
  tab = open_design(one_stop())
  tab.resize(1440, 900)
  x = tab.attribute(css("line.brake"), "x1")?.to_float() else 0.0
  expect x.is_near(380.0, 0.01)

  // The red edge runs from there to the corner, at 500 m.
  edge = (tab.attribute(css(".zone"), "points") else "").split(' ').list()
  expect edge[0].starts_with("380.0,") and edge[edge.size - 1].starts_with("646.7,")

  // At that scale, 50 m is 59.27 wide.
  expect tab.texts(css(".scale text")) == ["50 m"]
  expect tab.attribute(css(".scale path"), "d")?.contains("H59.27") == true
}

test "the map can show the second car" {
  tab = open_design(duel())
  expect map_labels(tab)[..2] == ["Brake: 103 m to T1", "Turn 1: 79.7 km/h"]
  tab.click("Show Car B")
  expect map_labels(tab)[..2] == ["Brake: 39 m to T1", "Turn 1: 112.7 km/h"]
}

test "the map marks where a car that's too fast leaves the road" {
  // After 500 m of braking from 400 km/h, v² = 12345.7 − 9810.
  tab = open_design(hot_stop())
  expect map_labels(tab) == ["Too fast: 181.2 km/h", "Turn 1: limit 79.7", "In: 400.0 km/h"]
  expect tab.count(css("g.crash")) == 1
}

test "the map gives the speed that a car enters at, if that's its top speed" {
  expect map_labels(open_design(hot_kart())).last() == "In: 130.0 km/h"
}

test "a turn that the car brakes through has its speeds in and out" {
  // The car enters at v² = 852, as yellow.tests works out, give or take a step of braking.
  tab = open_design(solo([:straight(500), left(200, 10), right(20, 90)], 252))
  expect map_labels(tab)[0] == "Brake early: 242 m to T2"
  expect map_labels(tab)[1].starts_with("Turn 1: 105.") and map_labels(tab)[1].ends_with(" → 50.4")
}

test "the map fills its panel" {
  tab = open_design(one_stop())
  expect tab.bounding_box(css(".map svg[role=img]")).width
    > tab.bounding_box(css(".map")).width - 40.0
}

fn labels_under_buttons(tab: BrowserTab) -> Int {
  buttons = ["Zoom in", "Zoom out", "Show all"].map(name => tab.bounding_box(name))
  labels = tab.bounding_boxes(css(".tag rect"))
  expect labels.size >= 2
  labels.count(label => buttons.any(button => button.overlaps(label)))
}

// These boxes take in a label's words too, in case they're wider than its frame.
fn covered_labels(tab: BrowserTab) -> Int {
  boxes = tab.bounding_boxes(css(".tag"))
  boxes.count(box => boxes.count(other => other.overlaps(box)) > 1)
}

test "the zoom buttons don't cover the label of a turn that's beside them" {
  shapes = [Shape.straight(400), right(60, 30), left(25, 90), :straight(100), right(40, 60)]
  opened = Design { ..driving(:gt, 200, shapes), car_b: Model.lightweight.car() }
  tab = open_design(Design { ..opened, is_comparing: true })
  tab.resize(1440, 1000)
  expect labels_under_buttons(tab) == 0
  tab.click("Show Car B")
  expect labels_under_buttons(tab) == 0
  expect headlines(tab)[0] == "15.560 s" and headlines(tab)[2] == "15.469 s"
}

// The buttons keep their size as the map shrinks. These windows draw each of its frames smallest.
test "no label covers another or is under a zoom button, however crowded or small the map is" {
  set_time_limit(120s)

  seed = each(0..6)
  var shapes = List<Shape>()
  for part in 0..1 + seed {
    shapes.extend(helpers.draw_race(u32(seed * 10 + part)).shapes)
  }

  tab = open_design(solo(shapes[..min(shapes.size, 20)], 0))
  for width in [320, 521, 900, 1061, 1240, 1381] {
    tab.resize(width, 1000)
    expect labels_under_buttons(tab) == 0 and covered_labels(tab) == 0
  }
}

fn circuit() -> Design {
  driving(:gt, 200, [
    :straight(600), right(25, 90), :straight(40), left(30, 80), :straight(350),
    right(220, 70, banking: 4), :straight(200), left(60, 45), right(45, 90), :straight(150),
    right(18, 150), :straight(500), left(150, 30), right(140, 40), left(90, 50), :straight(120),
    right(70, 110, banking: 8), :straight(300), left(20, 70), right(22, 75),
  ])
}

test "a map of a dozen turns leaves out the labels that have no room, but never the picked turn's" {
  set_time_limit(120s)

  tab = open_design(circuit())
  tab.resize(each(1440, 360), 900)
  expect headlines(tab)[0] == "77.309 s"
  expect labels_under_buttons(tab) == 0 and covered_labels(tab) == 0
  for turn in 1..=12 {
    tab.click("Edit Turn {turn}")
    expect map_labels(tab).any(it => it.starts_with("Turn {turn}: "))
    expect labels_under_buttons(tab) == 0 and covered_labels(tab) == 0
  }
}

test "a crowded map on a phone keeps both Too fast and the picked turn" {
  tab = open_design(Design { ..circuit(), pieces: circuit().pieces[1..] })
  tab.resize(360, 900)
  tab.click("Edit Turn 2")
  expect map_labels(tab).size < 14 and covered_labels(tab) == 0
  expect map_labels(tab).has("Too fast: 200.0 km/h") and map_labels(tab).has("Turn 2: limit 73.0")
}

test "a simple map keeps all of its labels" {
  tab = open_design(formula_hairpin())
  tab.resize(1440, 900)
  expect map_labels(tab)
    == ["Brake: 112 m to T1", "Turn 1: 63.8 km/h", "In: 250.0 km/h", "Out: 214.7 km/h"]
  expect covered_labels(tab) == 0
}

// Whether the whole drawing is inside the map's frame.
fn is_whole(tab: BrowserTab) -> Bool {
  tab.bounding_box(css(".map svg[role=img]")).width
    <= tab.bounding_box(css(".map .zoomable-frame")).width + 1.0
}

test "an example opens with its whole map, and edits and the other car keep the zoom" {
  tab = open_design(one_stop())
  for _ in 0..3 { tab.click("Zoom in") }
  expect not is_whole(tab)
  pick(tab, "Examples", "Banked bowl")
  expect is_whole(tab)
  tab.click("Zoom in")
  enter(tab, "Entry speed", "99")
  tab.click("Undo")
  tab.click("Show Car B")
  expect not is_whole(tab)
}

type Change =
  | example
  | same_example
  | link
  | link_with_storage_full
  | earlier_design
  | undo_of_opening
  | new_entry
  | new_piece
  | undo_of_edit

test "every way of opening a design shows its whole map in every tab, and no edit does" {
  set_time_limit(120s)

  change = Change.all[each(0..Change.all.size)]
  tab = open_design(one_stop())
  pick(tab, "Examples", "Banked bowl")
  if change is :undo_of_edit | :link_with_storage_full { enter(tab, "Entry speed", "98") }
  other = open_tab("/")
  for it in [other, tab] { it.click("Zoom in") }
  tab.set_storage_full(change is :link_with_storage_full)
  match change {
    :example => pick(tab, "Examples", "Tightening esses")
    :same_example => pick(tab, "Examples", "Banked bowl")
    :link | :link_with_storage_full => tab.visit(link_to(duel()))
    :earlier_design => pick(tab, "Earlier designs", page_helpers.earlier_labels(tab)[0])
    :undo_of_opening | :undo_of_edit => tab.click("Undo")
    :new_entry => enter(tab, "Entry speed", "99")
    :new_piece => tab.click("Add straight")
  }

  is_edit = change is :new_entry | :new_piece | :undo_of_edit
  expect is_whole(tab) != is_edit

  // In these two, the other tab goes on showing the design that it had.
  is_left_alone = change is :same_example | :link_with_storage_full
  expect test_tabs.becomes_true(5s, () => is_left_alone or headlines(other) == headlines(tab))
  expect is_whole(other) != (is_edit or is_left_alone)
}
