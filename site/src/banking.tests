// Banked corners, on the page.
import test_tabs { css }
import ./car { Car }
import ./design { Design }
import ./helpers { right }
import ./page_helpers { driving, enter, headlines, open_design, readout, solo, splits }
import ./track { Shape }
import ./units { Kmh }

with test_tabs

// The Formula car as it was before it had wings.
fn old_formula(entry: Kmh, shapes: [Shape]) -> Design {
  Design {
    ..solo(shapes, entry),
    car_a: Car { grip: 280, brakes: 280, power: 700, mass: 800, top_speed: 335 },
  }
}

test "a steep bank doesn't hold a hairpin at any speed" {
  tab = open_design(old_formula(200, [:straight(100), right(5, 180, banking: 20), :straight(100)]))
  expect splits(tab)[1].starts_with("Turn 1 | 180° right, r 5 m, bank +20° | 63.4 | 63.4 |")
  expect tab.texts(css(".cards h3")) == ["Brake 65 m before Turn 1"]
  expect headlines(tab)[..2] == ["5.431 s", "Can enter at up to 274 km/h"]
  expect tab.attribute(css(".speed .limit"), "y1")?.starts_with("63.4") == true

  tab.click("Find a radius")
  enter(tab, "Intended speed", "200")
  enter(tab, "Banking", "20")
  expect tab.texts(css(".answer b")) == ["50 m"]
}

test "the steepest bank has a limit" {
  tab = open_design(driving(:hatchback, 0, [right(20, 90, banking: 45)]))
  expect splits(tab)[0].starts_with("Turn 1 | 90° right, r 20 m, bank +45° | 100.4 |")
}

test "the table gives a corner's limit even if no car could reach it" {
  // The load is capped, so v² = 300 × 9.81 × (1 + 2 × 2.8 / cos 45°).
  tab = open_design(old_formula(200, [right(300, 20, banking: 45)]))
  expect splits(tab)[0].starts_with("Turn 1 | 20° right, r 300 m, bank +45° | 583.2 |")
}

test "a limit that's reached under twice the car's weight isn't capped" {
  tab = open_design(driving(:gt, 200, [:straight(300), right(100, 90, banking: 10)]))
  expect splits(tab)[1].starts_with("Turn 1 | 90° right, r 100 m, bank +10° | 163.1 |")
  expect headlines(tab)[..2] == ["8.506 s", "Can enter at up to 300 km/h"]
}

fn leaning_outward(entry: Kmh) -> Design {
  driving(:hatchback, entry, [right(200, 20, banking: -15), right(20, 90)])
}

test "a corner that leans outward leaves less grip for braking" {
  tab = open_design(leaning_outward(123))
  expect headlines(tab)[..2] == ["Too fast", "Can enter at up to 118 km/h"]
  expect tab.texts(css(".too-fast p"))[0].contains("it reaches Turn 2 at")
  expect tab.texts(css(".splits tbody tr > :nth-child(3)"))[..2] == ["124.5", "51.6"]
}

test "braking starts earlier in a corner that leans outward" {
  tab = open_design(leaning_outward(115))
  expect tab.texts(css(".cards h3")) == ["Brake 65 m before Turn 2"]
  expect headlines(tab)[0] == "4.983 s"
}

test "a car pulls away on a bank with the grip that it has standing there" {
  tab = open_design(driving(:hatchback, 0, [right(20, 90, banking: 45)]))
  expect readout(tab)[1] == "Car A: 0.0 km/h, +0.74 g"
  expect splits(tab)[0].ends_with("| 100.4 | 0.0 | 0.0 | 76.8 | 2.937")
}
