// A car enters at the entry speed or its own top speed, whichever is lower.
import test_tabs { css }
import ./design { Design }
import ./helpers { right }
import ./page_helpers { copied_link, download, driving, headlines, open_design, splits }
import ./portable
import ./presets { Model }
import ./track { Shape }

with test_tabs

fn truck_against_gt(shapes: [Shape]) -> Design {
  Design { ..driving(:truck, 200, shapes), car_b: Model.gt.car(), is_comparing: true }
}

test "a car enters at its top speed, and the other at the speed that was typed" {
  tab = open_design(truck_against_gt([:straight(60), right(350, 90)]))
  expect headlines(tab)[..6] == [
    "13.720 s",
    "Can enter at up to 160 km/h",
    "Enters at its top speed, 160 km/h",
    "9.217 s",
    "Can enter at up to 286 km/h",
    "−4.503 s",
  ]
  expect splits(tab)[0].starts_with("Straight 1 | 60 m | none | 160.0 | 160.0 | 160.0 | 1.350 |")
  expect splits(tab)[1].contains("| 182.6 | 160.0 | 160.0 | 160.0 | 12.370 |")
  expect tab.value("Entry speed") == "200"
  tab.click("Show Car B")
  expect splits(tab)[0].starts_with("Straight 1 | 60 m | none | 200.0 |")
}

test "a tighter turn that needs no braking doesn't slow the one before it" {
  tab = open_design(truck_against_gt([:straight(60), right(350, 90), right(340, 10)]))
  expect splits(tab)[1].contains("| 182.6 | 160.0 | 160.0 | 160.0 | 12.370 |")
}

test "a link has the entry that was typed" {
  opened = truck_against_gt([:straight(60)])
  tab = open_design(opened)
  expect portable.from_fragment(copied_link(tab).cut('#').1 else "") == opened
}

test "a car that's too fast at its top speed is reported and helped from that speed" {
  tab = open_design(driving(:kart, 220, [:straight(20), right(20, 90)]))
  expect headlines(tab)[..3]
    == ["Too fast", "Can enter at up to 100 km/h", "Enters at its top speed, 130 km/h"]
  expect tab.texts(css(".too-fast p"))[0]
    .ends_with("it reaches Turn 1 at 106.3 km/h, where its grip holds 67.6.")
  expect tab.texts(css(".tag text")).last() == "130.0 km/h"

  rows = download(tab)[1..]
  expect rows[0].starts_with("Car A,S1,0.000,0.000,36.111,")
  expect rows.all(row => row.ends_with(",too_fast"))

  tab.click("Add 25 m of run-up")
  expect tab.count(css(".too-fast")) == 0 and tab.value("Entry speed") == "220"
  tab.click("Undo")
  tab.click("Enter at 100 km/h")
  expect tab.count(css(".too-fast")) == 0 and headlines(tab)[2] == "51 m"
}

test "a car isn't too fast because of a speed that it can't reach" {
  tab = open_design(driving(:truck, 500, [right(350, 90)]))
  expect headlines(tab)[0] == "12.370 s" and tab.count(css(".too-fast")) == 0
}

test "an entry of just the top speed needs no remark" {
  expect headlines(open_design(driving(:truck, 160, [:straight(40)])))
    == ["0.900 s", "Can enter at up to 160 km/h", "40 m", "Entered at 160 km/h"]
}
