// The headlines.
import test_tabs
import ./helpers { right }
import ./page_helpers { driving, headlines, open_design, truck_against_gt }

with test_tabs

test "a car enters at its top speed, and the other at the speed that was typed" {
  tab = open_design(truck_against_gt([:straight(60), right(350, 90)]))
  expect headlines(tab)[..6] == [
    "13.720 s",
    "Can enter at up to 160 km/h",
    "Enters at its top speed, 160 km/h",
    "9.217 s",
    "Can enter at up to 286 km/h",
    "−4.503 s",
  ]
  expect tab.value("Entry speed") == "200"
}

test "an entry of just the top speed needs no remark" {
  expect headlines(open_design(driving(:truck, 160, [:straight(40)])))
    == ["0.900 s", "Can enter at up to 160 km/h", "40 m", "Entered at 160 km/h"]
}
