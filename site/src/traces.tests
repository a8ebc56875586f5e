import test_tabs { BrowserTab, css }
import ./car { Car }
import ./design { Design }
import ./helpers { left, right, winged }
import ./page_helpers {
  banked_hairpin, driving, duel, formula_hairpin, hot_stop, one_stop, open_design, readout, solo,
  splits,
}
import ./presets { Model }
import ./track { Shape }

with test_tabs

fn points(tab: BrowserTab, selector: Str) -> List<Text> {
  (tab.attribute(css(selector), "points") else "").split(' ').list().map(point => "{point}")
}

test "the speed and braking traces are drawn from the run" {
  tab = open_design(one_stop())
  speed = points(tab, ".speed .line")
  expect speed.has("0,252") and speed.has("275,252") and speed.has("500,79.73")
  expect tab.attribute(css(".speed .limit"), "y1") == "79.73"
  pedals = points(tab, ".pedals .line")
  expect pedals.has("100,0") and pedals.has("400,-1") and pedals.has("578.54,0")
  expect points(tab, ".pedals .stop").has("400,-1") and points(tab, ".pedals .go").has("400,0")
  expect tab.count(css(".gap")) == 0
}

test "the line for a grip limit allows for the cap on a bank's load" {
  tab = open_design(banked_hairpin())
  expect tab.attribute(css(".speed .limit"), "y1")?.starts_with("63.4") == true
}

test "the gap trace ends at the total, above each piece's share" {
  tab = open_design(duel())
  gap = points(tab, ".gap .line")
  expect gap.has("300,0") and gap.has("500,-0.613") and gap.last() == "578.54,-1.652"
  expect tab.texts(css(".gaps span")) == ["−0.613", "−1.039"]
  expect points(tab, ".speed .line.seat-b").has("500,112.755")
  expect tab.attribute(css(".speed .limit.seat-b"), "y1") == "112.755"
  expect points(tab, ".pedals .limit.seat-a") == ["0,-1", "578.54,-1"]
  expect points(tab, ".pedals .limit.seat-b") == ["0,-2", "578.54,-2"]
}

test "a figure under the gap trace is left out unless it has clear space on each side" {
  set_time_limit(120s)

  // The pieces are all about 1,000 m long, and nearly every gap is about +17 s.
  lap = [Shape.straight(1000), left(500, 115), :straight(1000), right(500, 115)]
  formula = driving(:formula, 100, List.filled_by(20, i => lap[i % 4]))
  tab = open_design(Design { ..formula, car_b: Model.kart.car(), is_comparing: true })
  tab.resize(1720, 900)
  gaps = splits(tab)[..20].map(row => "{row.cut_last(' ').1 else ""}")
  expect tab.texts(css(".gaps span")) == gaps
  widths = tab.bounding_boxes(css(".gaps span")).map(box => box.width)
  for window in [1440, 1420, 1380, 1300, 1100] {
    tab.resize(window, 900)
    expect tab.count(css(".splits .loss")) == 21
    for i, piece in tab.bounding_boxes(css(".gaps > div")) {
      words = css(".gaps > :nth-child({i + 1}) span")
      if not tab.is_visible(words) {
        expect piece.width < widths[i] + 7.1
        continue
      }

      figure = tab.bounding_box(words)
      (before, after) = (figure.x - piece.x, piece.x + piece.width - figure.x - figure.width)
      expect before >= 3.0 and after.is_near(before, 0.1)
    }
  }
}

test "the line for full braking follows a car's downforce, up to its brakes" {
  // The corner holds v² = 981 / (1 − 981 / 3086.42), where the grip is 1.466 g.
  car = Car { ..winged, brakes: 250, top_speed: 300 }
  tab = open_design(Design { ..solo([:straight(300), left(100, 90)], 300), car_a: car })
  dotted = points(tab, ".pedals .limit")
  expect dotted[0] == "0,-2.5" and dotted.has("300,-1.466") and dotted.last() == "457.08,-1.466"
}

test "the line for full braking fades as the Formula car slows for a hairpin" {
  dotted = points(open_design(formula_hairpin()), ".pedals .limit")
  expect dotted.has("288,-4") and dotted.has("400,-1.784")
}

test "a car that's too fast has no trace in the corner" {
  tab = open_design(hot_stop())
  expect points(tab, ".speed .doomed").last()?.starts_with("500,181.2") == true
  tab.type("Distance along the section", "520")
  expect readout(tab) == ["At 520 m", "Car A: off the road"]
}

test "the shading under the braking trace is the shown car's" {
  tab = open_design(duel())
  expect points(tab, ".pedals .stop").has("480,-1")
  tab.click("Show Car B")
  expect points(tab, ".pedals .stop").has("480,-2")
}

test "a chart's numbers stand level with what they measure" {
  tab = open_design(solo([:straight(100)], 250))
  line = tab.bounding_box(css(".speed .line"))
  tick = tab.bounding_box(css(".speed .tick", text: "250"))
  expect (tick.y + tick.height / 2.0).is_near(line.y + line.height / 2.0, 1.5)
}
