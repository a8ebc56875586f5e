import test_tabs { css, open_tab, role }
import ./design { Design }
import ./helpers { left }
import ./page_helpers {
  duel, headlines, hot_duel, milliseconds, one_stop, open_design, solo, splits,
}
import ./presets { Example }

with test_tabs

test "the figures for one car match those worked out by hand" {
  tab = open_design(one_stop())
  expect headlines(tab)
    == ["12.356 s", "Can enter at up to 252 km/h", "579 m", "Entered at 252 km/h"]
  expect splits(tab) == [
    "Straight 1 | 500 m | none | 252.0 | 79.7 | 79.7 | 8.810",
    "Turn 1 | 90° left, r 50 m | 79.7 | 79.7 | 79.7 | 79.7 | 3.546",
    "Total |  |  |  |  |  | 12.356",
  ]
}

test "the table tells the speeds in and out from the lowest" {
  // From rest at 1 g, 10 m takes 1.428 s and ends at 50.4 km/h.
  tab = open_design(solo([:straight(10)], 0))
  expect splits(tab)[0] == "Straight 1 | 10 m | none | 0.0 | 0.0 | 50.4 | 1.428"
}

// A stop from u to v takes (u − v)² / 2au longer than holding u: 0.791 s for A and 0.178 s for B.
// Car B leaves the straight at 10.1778 s and the corner at 12.6854 s.
test "the second car's gain is shown for each piece, and adds up" {
  tab = open_design(duel())
  expect splits(tab) == [
    "Straight 1 | 500 m | none | 180.0 | 79.7 | 79.7 | 10.791 | 10.178 | −0.613",
    "Turn 1 | 90° left, r 50 m | 79.7 | 79.7 | 79.7 | 79.7 | 3.546 | 2.507 | −1.039",
    "Total |  |  |  |  |  | 14.337 | 12.685 | −1.652",
  ]
  expect headlines(tab)[4..6] == ["−1.652 s", "Car B is quicker"]
}

test "a car that enters too fast gets no time, and the other keeps its own" {
  tab = open_design(Design { ..hot_duel(), entry: 366 })
  expect headlines(tab)[..2] == ["Too fast", "Can enter at up to 365 km/h"]
  expect splits(tab)[1].starts_with("Turn 1 | 90° left, r 50 m | 79.7 | – | – | – | – | 2.50")
  expect not tab.is_visible("B against A")
}

test "the times shown for each example add up to the totals shown" {
  tab = open_tab("/")
  for example in [Example.quick_pair, :hidden_hairpin, :banked_bowl, :esses] {
    tab.click("Examples")
    tab.click(example.label)
    for column in 7..=9 {
      times = tab.texts(css(".splits tbody tr > :nth-child({column})")).map(milliseconds)
      expect times.size == example.design().pieces.size + 1
      expect times[..times.size - 1].sum() == times[times.size - 1]
    }
  }
}

test "opening an example can be undone and redone, and outlasts a reload" {
  tab = open_design(one_stop())
  expect tab.is_disabled("Undo")
  tab.click("Examples")
  tab.click("One straight, to start afresh")
  expect tab.is_visible("Entered at 100 km/h")
  tab.click("Undo")
  expect tab.is_visible("12.356 s")
  tab.click("Redo")
  tab.reload()
  expect tab.is_visible("Entered at 100 km/h")
}

test "a damaged save gives the first example" {
  tab = open_tab("/")
  first = headlines(tab)
  tab.store(:local, "design", `{"pieces":[]}`)
  tab.reload()
  expect headlines(tab) == first
}

test "the keys undo and redo too" {
  tab = open_design(one_stop())
  tab.click("Add straight")
  tab.press("ctrl+z")
  expect tab.is_visible("579 m")
  tab.press("ctrl+shift+z")
  expect tab.is_visible("679 m")
}

test "a change in another tab shows here, and Undo can't erase it" {
  tab = open_design(one_stop())
  tab.click("Add straight")
  other = open_tab("/")
  other.click("Add straight")
  expect tab.is_visible("779 m") and tab.is_disabled("Undo")
}

test "the page fits a phone" {
  tab = open_tab("/")
  tab.resize(360, 740)
  for name in ["Section", "Cars", "Find a radius"] {
    tab.click(role(:tab, name))
    expect not tab.overflows_horizontally(css("html"))
  }

  // The last column has the gaps, which shouldn't need scrolling to.
  gaps = tab.bounding_box(css(".splits thead th:last-child"))
  expect gaps.x + gaps.width < 360.0 - 16.0
}

test "the smallest and the largest sections are both drawn" {
  set_time_limit(120s)

  // From rest, 1 m at 1 g takes the root of 2 / 9.81.
  expect headlines(open_design(solo([:straight(1)], 0)))[0] == "0.452 s"

  // Each corner holds 356 km/h, so 94,247.78 m go by at 70 m/s.
  tab = open_design(Design { ..solo(List.filled(20, left(1000, 270)), 252), is_comparing: true })
  expect headlines(tab)[0] == "1346.397 s" and splits(tab).size == 21
}

test "nothing that's clicked or typed breaks the page" {
  set_time_limit(180s)

  open_tab("/").run_random_steps(120)
}
