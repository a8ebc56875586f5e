// The Formula car and its wings, on the page.
import test_tabs { BrowserTab, css }
import ./helpers { left, right }
import ./page_helpers {
  cards, download, driving, enter, grip_limits, headlines, open_design, readout, splits,
}
import ./presets { Example }
import ./track { Shape }
import ./units { Kmh }

with test_tabs

fn open_formula(entry: Kmh, shapes: [Shape]) -> BrowserTab {
  open_design(driving(:formula, entry, shapes))
}

test "braking for a hairpin fades with the speed" {
  tab = open_formula(250, [:straight(400), right(18, 90), :straight(100)])
  expect grip_limits(tab) == ["63.8"] and headlines(tab)[0] == "10.127 s"
  expect cards(tab)[0] == "Brake 112 m before Turn 1"
  expect cards(tab)[1].contains("From 307.2 to 63.8 km/h") and cards(tab)[1].ends_with("4.00 g.")
  expect splits(tab)[2].starts_with("Straight 2 | 100 m | none | 63.8 | 63.8 | 214.7 |")

  // At the limit, v² = 282.53 / (1 − 0.10298), where the grip is 1.7837 g.
  rows = download(tab)
  expect rows[290].ends_with(",-4.000,finished")
  expect rows[400].starts_with("Car A,S1,399.000,") and rows[400].ends_with(",-1.784,finished")
  dotted = (tab.attribute(css(".pedals .limit"), "points") else "").split(' ').list()
  expect dotted.has("288,-4") and dotted.has("400,-1.784")
}

test "a sweeper is faster with wings, and less so for a heavier car" {
  tab = open_formula(250, [:straight(200), left(100, 90)])
  expect grip_limits(tab) == ["218.0"] and headlines(tab)[0] == "5.267 s"
  expect cards(tab)[0] == "Brake 37 m before Turn 1"
  tab.click("Cars")
  enter(tab, "Mass of Car A", "1600")

  // The limit is 168.797, and speeds are shown rounded down.
  expect grip_limits(tab) == ["168.7"] and headlines(tab)[0] == "6.292 s"
  expect cards(tab)[0] == "Brake 66 m before Turn 1"
}

test "the cap on downforce sets the limit of a wide corner" {
  tab = open_formula(250, [:straight(200), left(150, 90)])
  expect grip_limits(tab) == ["349.3"] and headlines(tab)[0] == "5.348 s"
  expect cards(tab)[0].starts_with("Car A never has to brake")
}

test "downforce adds to a steep bank's load" {
  tab = open_formula(200, [:straight(100), right(40, 180, banking: 45), :straight(100)])
  expect grip_limits(tab) == ["203.8"] and headlines(tab)[0] == "5.377 s"
  tab.click("Cars")
  enter(tab, "Downforce of Car A", "0")
  expect grip_limits(tab) == ["167.6"]
}

test "a standing car has no downforce to pull away with" {
  tab = open_formula(0, [right(20, 90, banking: 45)])
  expect readout(tab)[1] == "Car A: 0.0 km/h, +1.13 g"
  expect splits(tab)[0].ends_with("| 103.9 | 2.315")
}

test "a winged car brakes in a corner that leans outward" {
  tab = open_formula(190, [right(200, 20, banking: -15), right(20, 90)])
  expect headlines(tab)[..2] == ["3.631 s", "Can enter at up to 193 km/h"]
  expect cards(tab)[0] == "Brake 69 m before Turn 2"
}

test "both remedies allow for the grip that fades, and a meter less wouldn't do" {
  tab = open_formula(300, [:straight(30), right(20, 90)])
  expect cards(tab) == [
    "Car A enters too fast to recover",
    "Even braking as hard as it can from the start, it reaches Turn 1 at 243.8 km/h, where its grip holds 67.7.",
  ]
  tab.click("Enter at 144 km/h")
  expect tab.count(css(".too-fast")) == 0
  tab.click("Undo")
  tab.click("Add 76 m of run-up")
  expect tab.count(css(".too-fast")) == 0
  tab.click("Edit Straight 1")
  enter(tab, "Length", "105")
  expect tab.is_visible("Add 1 m of run-up")
}

test "a radius is found with the downforce of the intended speed" {
  tab = open_formula(100, [:straight(500)])
  tab.click("Find a radius")
  for (speed, banking, radius) in [(100, 0, 39), (200, 0, 93), (300, 0, 126), (200, 10, 63)] {
    enter(tab, "Intended speed", "{speed}")
    enter(tab, "Banking", "{banking}")
    expect tab.texts(css(".answer b")) == ["{radius} m"]
  }
}

test "the Formula car in the esses has wings, and brakes early for the hairpin" {
  tab = open_design(Example.esses.design())
  expect headlines(tab)[0] == "11.586 s" and tab.count(css(".map .zone")) == 1
  expect cards(tab)[0] == "Brake 107 m before Turn 4" and tab.count(css(".map .zone.early")) == 1
  expect cards(tab)[2].ends_with("braking could wait another 29 m.")
  tab.click("Cars")
  expect tab.value("Model of Car A") == "formula"
  expect tab.texts(css("section[aria-label^=Car] .hint"))
    == ["Grip rises to 6.40 g at top speed.", "Below 230 km/h the tires give out first."]
}
