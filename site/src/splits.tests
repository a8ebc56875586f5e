// The table, "Piece by piece".
import test_tabs { css, open_tab }
import ./design { Design }
import ./page_helpers {
  duel, headlines, hot_duel, milliseconds, one_stop, open_design, solo, splits,
}
import ./presets { Example }

with test_tabs

test "the figures for one car match those worked out by hand" {
  tab = open_design(one_stop())
  expect headlines(tab)
    == ["12.356 s", "Can enter at up to 252 km/h", "579 m", "Entered at 252 km/h"]
  expect splits(tab) == [
    "Straight 1 | 500 m | none | 252.0 | 79.7 | 79.7 | 8.810",
    "Turn 1 | 90° left, r 50 m | 79.7 | 79.7 | 79.7 | 79.7 | 3.546",
    "Total |  |  |  |  |  | 12.356",
  ]
}

test "the table tells the speeds in and out from the lowest" {
  // From rest at 1 g, 10 m takes 1.428 s and ends at 50.4 km/h.
  tab = open_design(solo([:straight(10)], 0))
  expect splits(tab)[0] == "Straight 1 | 10 m | none | 0.0 | 0.0 | 50.4 | 1.428"
}

// A stop from u to v takes (u − v)² / 2au longer than holding u: 0.791 s for A and 0.178 s for B.
// Car B leaves the straight at 10.1778 s and the corner at 12.6854 s.
test "the second car's gain is shown for each piece, and adds up" {
  tab = open_design(duel())
  expect splits(tab) == [
    "Straight 1 | 500 m | none | 180.0 | 79.7 | 79.7 | 10.791 | 10.178 | −0.613",
    "Turn 1 | 90° left, r 50 m | 79.7 | 79.7 | 79.7 | 79.7 | 3.546 | 2.507 | −1.039",
    "Total |  |  |  |  |  | 14.337 | 12.685 | −1.652",
  ]
  expect headlines(tab)[4..6] == ["−1.652 s", "Car B is quicker"]
}

test "a car that enters too fast gets no time, and the other keeps its own" {
  tab = open_design(Design { ..hot_duel(), entry: 366 })
  expect headlines(tab)[..2] == ["Too fast", "Can enter at up to 365 km/h"]
  expect splits(tab)[1].starts_with("Turn 1 | 90° left, r 50 m | 79.7 | – | – | – | – | 2.50")
  expect not tab.is_visible("B against A")
}

test "the times shown for each example add up to the totals shown" {
  tab = open_tab("/")
  for example in [Example.quick_pair, :hidden_hairpin, :banked_bowl, :esses] {
    tab.click("Examples")
    tab.click(example.label)
    for column in 7..=9 {
      times = tab.texts(css(".splits tbody tr > :nth-child({column})")).map(milliseconds)
      expect times.size == example.design().pieces.size + 1
      expect times[..times.size - 1].sum() == times[times.size - 1]
    }
  }
}
