import test_tabs { BrowserTab, css }
import ./design { Design }
import ./helpers { left }
import ./page_helpers {
  drag_slider, enter, headlines, one_bend, one_stop, open_design, pit_straight, solo, splits,
}

with test_tabs

fn pieces(tab: BrowserTab) -> List<Text> {
  tab.texts(css(".piece .title b, .piece .title small")).chunks(2).map(words => words.join(": "))
}

test "a section can be built from one straight" {
  tab = open_design(solo([:straight(200)], 100))
  enter(tab, "Entry speed", "252")
  tab.click("Edit Straight 1")
  expect tab.is_disabled("Remove Straight 1")
  enter(tab, "Length", "500")
  tab.click("Add corner")
  enter(tab, "Radius", "50")
  enter(tab, "Angle", "90")
  tab.click("Left")
  expect pieces(tab) == ["Straight 1: 500 m", "Turn 1: 90° left, r 50 m"]
  tab.reload()
  expect headlines(tab)[0] == "12.356 s"
}

test "a new corner bends the other way from the last, and a new straight is 100 m" {
  tab = open_design(one_bend())
  for button in ["Add corner", "Add corner", "Add straight"] { tab.click(button) }
  expect pieces(tab)[3..]
    == ["Turn 2: 60° left, r 60 m", "Turn 3: 60° right, r 60 m", "Straight 3: 100 m"]
  expect headlines(tab)[0] == "19.048 s"
}

test "banking changes the limit" {
  tab = open_design(solo([left(100, 90)], 50))
  tab.click("Edit Turn 1")
  enter(tab, "Banking", "20")
  expect splits(tab)[0].starts_with("Turn 1 | 90° left, r 100 m, bank +20° | 165.1 |")
  enter(tab, "Banking", "-10")
  expect splits(tab)[0].starts_with("Turn 1 | 90° left, r 100 m, bank −10° | 94.3 |")
}

test "a number that's out of range or blank changes nothing" {
  tab = open_design(one_stop())
  tab.click("Edit Turn 1")
  for typed in ["0", "1001", "-50"] {
    enter(tab, "Radius", typed)
    expect tab.is_visible("Radius has to be from 5 to 1000 m.") and tab.value("Radius") == "50"
  }

  enter(tab, "Radius", "")
  tab.click("Edit Straight 1")
  expect headlines(tab)[0] == "12.356 s" and tab.is_disabled("Undo")
}

test "a number that's left in its field goes to its own piece" {
  tab = open_design(solo([left(50, 90), left(70, 90)], 50))
  tab.click("Edit Turn 1")
  tab.type("Radius", "55")
  tab.click("Edit Turn 2")
  expect pieces(tab) == ["Turn 1: 90° left, r 55 m", "Turn 2: 90° left, r 70 m"]
  expect tab.value("Radius") == "70"
}

test "each drag of a slider is one step to undo" {
  tab = open_design(one_stop())
  drag_slider(tab, "Entry speed, slider", [50.0, 40.0, 30.0])
  first = tab.value("Entry speed")
  drag_slider(tab, "Entry speed, slider", [70.0, 80.0])
  expect first != "252" and tab.value("Entry speed") != first
  tab.click("Undo")
  expect tab.value("Entry speed") == first
  tab.click("Undo")
  expect tab.value("Entry speed") == "252" and tab.is_disabled("Undo")
}

fn pit_lane() -> Design { Design { ..pit_straight(), exit_limit: 80 } }

test "an exit limit that's typed is still there after a reload" {
  tab = open_design(Design { ..pit_lane(), exit_limit: none })
  expect tab.value("Exit limit") == "" and not tab.is_visible("Clear Exit limit")
  enter(tab, "Exit limit", "80")
  tab.reload()
  expect tab.value("Exit limit") == "80" and headlines(tab)[0] == "9.633 s"
}

test "an exit limit is from 10 to 500" {
  tab = open_design(Design { ..pit_lane(), exit_limit: each(none, some(80)) })
  (before, complaint) = (tab.value("Exit limit"), "Exit limit has to be from 10 to 500 km/h.")
  expect not tab.is_visible(complaint)
  for typed in ["9", "501", "0"] {
    enter(tab, "Exit limit", typed)
    expect tab.is_visible(complaint) and tab.value("Exit limit") == before
  }

  expect tab.is_disabled("Undo")
  for typed in ["10", "500"] {
    enter(tab, "Exit limit", typed)
    expect tab.is_visible("Exit limit {typed} km/h") and not tab.is_visible(complaint)
  }
}

test "an exit limit can be set back to none, and Undo brings it back" {
  tab = open_design(pit_lane())
  if each(true, false) { enter(tab, "Exit limit", "") } else { tab.click("Clear Exit limit") }
  expect tab.value("Exit limit") == ""
  expect headlines(tab)
    == ["8.398 s", "Can enter at up to 300 km/h", "500 m", "Entered at 150 km/h"]
  tab.click("Undo")
  expect tab.value("Exit limit") == "80" and headlines(tab)[0] == "9.633 s"
  tab.click("Redo")
  tab.reload()
  expect tab.value("Exit limit") == "" and headlines(tab)[0] == "8.398 s"
}

test "a drag sets an exit limit where there was none, and is one step to undo" {
  tab = open_design(Design { ..pit_lane(), exit_limit: none })
  drag_slider(tab, "Exit limit, slider", [50.0, 40.0, 30.0])
  expect tab.is_visible("Exit limit {tab.value("Exit limit")} km/h")
  tab.click("Undo")
  expect tab.value("Exit limit") == "" and tab.is_disabled("Undo")
}

test "a piece can be removed, and brought back" {
  tab = open_design(one_stop())
  tab.click("Edit Turn 1")
  tab.click("Remove Turn 1")
  expect pieces(tab) == ["Straight 1: 500 m"] and headlines(tab)[0] == "7.143 s"
  tab.click("Undo")
  expect headlines(tab)[0] == "12.356 s"
}

test "pieces can be put in another order" {
  tab = open_design(solo([:straight(100), left(50, 90), left(70, 45)], 50))
  tab.press_in(css(".pieces li:last-child > button"), "space")
  for key in ["up", "up", "space"] { tab.press(key) }
  expect pieces(tab)
    == ["Turn 1: 45° left, r 70 m", "Straight 1: 100 m", "Turn 2: 90° left, r 50 m"]
}

test "a full section takes no more pieces" {
  tab = open_design(solo(List.filled(19, :straight(5)), 50))
  tab.click("Add straight")
  expect tab.is_disabled("Add straight") and tab.is_disabled("Add corner")
  expect tab.is_visible("A section can have up to 20 pieces.") and splits(tab).size == 21
}
