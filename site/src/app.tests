import test_tabs { css, open_tab, role }
import ./design { Design }
import ./helpers { left }
import ./page_helpers { cards, enter, headlines, open_design, pick, solo, splits }

with test_tabs

test "the example in README.md works as it's shown" {
  tab = open_tab("/")
  pick(tab, "Examples", "One straight, to start afresh")
  enter(tab, "Entry speed", "150")
  tab.click("Edit Straight 1")
  enter(tab, "Length", "300")
  tab.click("Add corner")
  enter(tab, "Radius", "50")
  enter(tab, "Angle", "90")
  tab.click("Add straight")
  expect cards(tab)[0] == "Brake 111 m before Turn 1" and headlines(tab)[0] == "11.908 s"
  expect cards(tab)[1].contains("From 213.5 to 94.3 km/h")

  tab.click("Find a radius")
  tab.type("Corner", "Turn 1")
  enter(tab, "Intended speed", "120")
  expect tab.texts(css(".answer b")) == ["81 m"]
  tab.click("Use 81 m, for Car A")
  expect cards(tab)[0] == "Brake 98 m before Turn 1"
}

test "the page fits a phone" {
  tab = open_tab("/")
  tab.resize(360, 740)
  for name in ["Section", "Cars", "Find a radius"] {
    tab.click(role(:tab, name))
    expect not tab.overflows_horizontally(css("html"))
  }

  // The last column has the gaps, which shouldn't need scrolling to.
  gaps = tab.bounding_box(css(".splits thead th:last-child"))
  expect gaps.x + gaps.width < 360.0 - 16.0
}

test "the smallest and the largest sections are both drawn" {
  set_time_limit(120s)

  // From rest, 1 m at 1 g takes the root of 2 / 9.81.
  expect headlines(open_design(solo([:straight(1)], 0)))[0] == "0.452 s"

  // Each corner holds 356 km/h, so 94,247.78 m go by at 70 m/s.
  tab = open_design(Design { ..solo(List.filled(20, left(1000, 270)), 252), is_comparing: true })
  expect headlines(tab)[0] == "1346.397 s" and splits(tab).size == 21
}

test "nothing that's clicked or typed breaks the page" {
  set_time_limit(180s)

  open_tab("/").run_random_steps(120)
}
