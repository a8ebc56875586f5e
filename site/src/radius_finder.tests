import test_tabs { BrowserTab, css }
import ./design { Design }
import ./helpers { left }
import ./page_helpers {
  banked_hairpin, driving, duel, enter, one_stop, open_design, open_limited, solo, splits,
}

with test_tabs

fn open_finder(opened: Design) -> BrowserTab {
  tab = open_design(opened)
  tab.click("Find a radius")
  tab
}

fn answers(tab: BrowserTab) -> List<Text> { tab.texts(css(".answer b, .answer p")) }

test "the radius that's found gives the turn its intended speed" {
  // 100 km/h needs 78.65 m at 1 g, and 39.33 m at 2 g.
  tab = open_finder(duel())
  tab.type("Corner", "Turn 1")
  expect answers(tab) == [
    "79 m",
    "With it, the car takes the turn at 100.2 km/h.",
    "40 m",
    "With it, the car takes the turn at 100.8 km/h.",
  ]
  tab.click("Use 79 m, for Car A")
  expect splits(tab)[1].starts_with("Turn 1 | 90° left, r 79 m | 100.2 | 100.2 | 100.2 | 100.2")
  expect tab.is_disabled("In use")
}

test "a radius on a steep bank allows for the cap on the load" {
  tab = open_finder(banked_hairpin())
  enter(tab, "Intended speed", "200")
  enter(tab, "Banking", "20")
  expect tab.texts(css(".answer b")) == ["50 m"]
}

test "a radius is found with the downforce of the intended speed" {
  tab = open_finder(driving(:formula, 100, [:straight(500)]))
  for (speed, banking, radius) in [(100, 0, 39), (200, 0, 93), (300, 0, 126), (200, 10, 63)] {
    enter(tab, "Intended speed", "{speed}")
    enter(tab, "Banking", "{banking}")
    expect tab.texts(css(".answer b")) == ["{radius} m"]
  }
}

test "a new turn is added once, with its banking" {
  tab = open_finder(solo([:straight(500)], 252))
  enter(tab, "Intended speed", "165")
  enter(tab, "Banking", "20")
  tab.double_click("Use 100 m, for Car A")
  expect splits(tab).size == 3
  expect splits(tab)[1].starts_with("Turn 1 | 60° right, r 100 m, bank +20° | 165.1 |")
}

test "each turn starts with its own banking" {
  tab = open_finder(solo([left(50, 90, banking: 10), left(50, 90, banking: -5)], 50))
  tab.type("Corner", "Turn 1")
  expect tab.value("Banking") == "10"
  enter(tab, "Banking", "30")
  tab.type("Corner", "Turn 2")
  expect tab.value("Banking") == "-5"
}

test "an answer says when the car won't have that speed in the turn" {
  tab = open_finder(solo([:straight(5), left(50, 5)], 0))
  tab.type("Corner", "Turn 1")
  expect answers(tab)[1].ends_with("The road around it, or the engine, keeps it under 100.")
}

test "an answer has the speed that the exit limit leaves" {
  tab = open_limited(solo([:straight(500)], 252), 50)
  tab.click("Find a radius")
  expect tab.texts(css(".answer p"))
    == ["With it, the car takes the turn at between 50.0 and 100.2 km/h."]
}

test "an answer says when the radius would make the entry too fast" {
  tab = open_finder(solo([:straight(10)], 252))
  expect answers(tab)[1] == "With it, the car enters the section too fast to recover."
}

test "a radius that a corner can't have isn't offered" {
  tab = open_finder(one_stop())
  enter(tab, "Intended speed", "400")
  expect answers(tab)[0] == "1,259 m" and tab.count(css(".answer button")) == 0
  enter(tab, "Intended speed", "10")
  expect answers(tab)[0] == "5 m" and tab.is_visible("Use 5 m, for Car A")
}

test "a full section gets no new turn" {
  tab = open_finder(solo(List.filled(20, :straight(5)), 50))
  expect answers(tab) == ["79 m", "The section is full, so pick one of its turns."]
}
