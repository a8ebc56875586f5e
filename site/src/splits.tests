// The table, "Piece by piece".
import test_tabs { css, open_tab }
import ./design { Design }
import ./helpers { left, right }
import ./page_helpers {
  banked_hairpin, driving, duel, enter, formula_hairpin, grip_limits, headlines, hot_duel,
  leaning_outward, milliseconds, one_stop, open_design, open_limited, pit_straight, readout, solo,
  splits, truck_against_gt, wingless_racer,
}
import ./presets { Example }

with test_tabs

test "the figures for one car match those worked out by hand" {
  tab = open_design(one_stop())
  expect headlines(tab)
    == ["12.356 s", "Can enter at up to 252 km/h", "579 m", "Entered at 252 km/h"]
  expect splits(tab) == [
    "Straight 1 | 500 m | none | 252.0 | 79.7 | 79.7 | 8.810",
    "Turn 1 | 90° left, r 50 m | 79.7 | 79.7 | 79.7 | 79.7 | 3.546",
    "Total |  |  |  |  |  | 12.356",
  ]
}

test "the table tells the speeds in and out from the lowest" {
  // From rest at 1 g, 10 m takes 1.428 s and ends at 50.4 km/h.
  tab = open_design(solo([:straight(10)], 0))
  expect splits(tab)[0] == "Straight 1 | 10 m | none | 0.0 | 0.0 | 50.4 | 1.428"
}

// A stop from u to v takes (u − v)² / 2au longer than holding u: 0.791 s for A and 0.178 s for B.
// Car B leaves the straight at 10.1778 s and the corner at 12.6854 s.
test "the second car's gain is shown for each piece, and adds up" {
  tab = open_design(duel())
  expect splits(tab) == [
    "Straight 1 | 500 m | none | 180.0 | 79.7 | 79.7 | 10.791 | 10.178 | −0.613",
    "Turn 1 | 90° left, r 50 m | 79.7 | 79.7 | 79.7 | 79.7 | 3.546 | 2.507 | −1.039",
    "Total |  |  |  |  |  | 14.337 | 12.685 | −1.652",
  ]
  expect headlines(tab)[4..6] == ["−1.652 s", "Car B is quicker"]
}

test "a car that enters too fast gets no time, and the other keeps its own" {
  tab = open_design(Design { ..hot_duel(), entry: 366 })
  expect headlines(tab)[..2] == ["Too fast", "Can enter at up to 365 km/h"]
  expect splits(tab)[1].starts_with("Turn 1 | 90° left, r 50 m | 79.7 | – | – | – | – | 2.50")
  expect not tab.is_visible("B against A")
}

test "the times shown for each example add up to the totals shown" {
  tab = open_tab("/")
  for example in [Example.quick_pair, :hidden_hairpin, :banked_bowl, :esses] {
    tab.click("Examples")
    tab.click(example.label)
    for column in 7..=9 {
      times = tab.texts(css(".splits tbody tr > :nth-child({column})")).map(milliseconds)
      expect times.size == example.design().pieces.size + 1
      expect times[..times.size - 1].sum() == times[times.size - 1]
    }
  }
}

test "each car's speeds start from the entry speed or its top speed, whichever is lower" {
  tab = open_design(truck_against_gt([:straight(60), right(350, 90)]))
  expect splits(tab)[0].starts_with("Straight 1 | 60 m | none | 160.0 | 160.0 | 160.0 | 1.350 |")
  expect splits(tab)[1].contains("| 182.6 | 160.0 | 160.0 | 160.0 | 12.370 |")
  tab.click("Show Car B")
  expect splits(tab)[0].starts_with("Straight 1 | 60 m | none | 200.0 |")
}

test "a tighter turn that needs no braking doesn't slow the one before it" {
  tab = open_design(truck_against_gt([:straight(60), right(350, 90), right(340, 10)]))
  expect splits(tab)[1].contains("| 182.6 | 160.0 | 160.0 | 160.0 | 12.370 |")
}

test "a steep bank doesn't hold a hairpin at any speed" {
  tab = open_design(banked_hairpin())
  expect splits(tab)[1].starts_with("Turn 1 | 180° right, r 5 m, bank +20° | 63.4 | 63.4 |")
}

test "the steepest bank has a limit" {
  tab = open_design(driving(:hatchback, 0, [right(20, 90, banking: 45)]))
  expect splits(tab)[0].starts_with("Turn 1 | 90° right, r 20 m, bank +45° | 100.4 |")
}

test "the table gives a corner's limit even if no car could reach it" {
  // The load is capped, so v² = 300 × 9.81 × (1 + 2 × 2.8 / cos 45°).
  tab = open_design(Design { ..solo([right(300, 20, banking: 45)], 200), car_a: wingless_racer })
  expect splits(tab)[0].starts_with("Turn 1 | 20° right, r 300 m, bank +45° | 583.2 |")
}

test "a limit that's reached under twice the car's weight isn't capped" {
  tab = open_design(driving(:gt, 200, [:straight(300), right(100, 90, banking: 10)]))
  expect splits(tab)[1].starts_with("Turn 1 | 90° right, r 100 m, bank +10° | 163.1 |")
  expect headlines(tab)[..2] == ["8.506 s", "Can enter at up to 300 km/h"]
}

test "a corner that leans outward has a lower limit" {
  expect grip_limits(open_design(leaning_outward(123))) == ["124.5", "51.6"]
}

test "a car pulls away on a bank with the grip that it has standing there" {
  tab = open_design(driving(:hatchback, 0, [right(20, 90, banking: 45)]))
  expect readout(tab)[1] == "Car A: 0.0 km/h, +0.74 g"
  expect splits(tab)[0].ends_with("| 100.4 | 0.0 | 0.0 | 76.8 | 2.937")
}

test "downforce adds little in a hairpin" {
  tab = open_design(formula_hairpin())
  expect grip_limits(tab) == ["63.8"] and headlines(tab)[0] == "10.127 s"
  expect splits(tab)[2].starts_with("Straight 2 | 100 m | none | 63.8 | 63.8 | 214.7 |")
}

test "a sweeper is faster with downforce, and less so for a heavier car" {
  tab = open_design(driving(:formula, 250, [:straight(200), left(100, 90)]))
  expect grip_limits(tab) == ["218.0"] and headlines(tab)[0] == "5.267 s"
  tab.click("Cars")
  enter(tab, "Mass of Car A", "1600")

  // The limit is 168.797, and speeds are shown rounded down.
  expect grip_limits(tab) == ["168.7"] and headlines(tab)[0] == "6.292 s"
}

test "the cap on downforce sets the limit of a wide corner" {
  tab = open_design(driving(:formula, 250, [:straight(200), left(150, 90)]))
  expect grip_limits(tab) == ["349.3"] and headlines(tab)[0] == "5.348 s"
}

test "downforce adds to a steep bank's load" {
  tab = open_design(driving(:formula, 200, [
    :straight(100),
    right(40, 180, banking: 45),
    :straight(100),
  ]))
  expect grip_limits(tab) == ["203.8"] and headlines(tab)[0] == "5.377 s"
  tab.click("Cars")
  enter(tab, "Downforce of Car A", "0")
  expect grip_limits(tab) == ["167.6"]
}

test "a standing car has no downforce to pull away with" {
  tab = open_design(driving(:formula, 0, [right(20, 90, banking: 45)]))
  expect readout(tab)[1] == "Car A: 0.0 km/h, +1.13 g"
  expect splits(tab)[0].ends_with("| 103.9 | 2.315")
}

test "the table ends at the exit limit" {
  tab = open_limited(pit_straight(), 80)
  expect splits(tab)[0] == "Straight 1 | 500 m | none | 150.0 | 80.0 | 80.0 | 9.633"
}
