import test_tabs { BrowserTab, css, wait }
import ./car { Car }
import ./design { Design }
import ./helpers { coupe, left, right, winged }
import ./page_helpers { driving, duel, hot_stop, one_stop, open_design, readout, solo, splits }
import ./presets { Model }
import ./track { Shape }

with test_tabs

const slider = "Distance along the section"

fn points(tab: BrowserTab, selector: Str) -> List<Text> {
  (tab.attribute(css(selector), "points") else "").split(' ').list().map(point => "{point}")
}

test "the speed and braking traces are drawn from the run" {
  tab = open_design(one_stop())
  speed = points(tab, ".speed .line")
  expect speed.has("0,252") and speed.has("275,252") and speed.has("500,79.73")
  expect tab.attribute(css(".speed .limit"), "y1") == "79.73"
  pedals = points(tab, ".pedals .line")
  expect pedals.has("100,0") and pedals.has("400,-1") and pedals.has("578.54,0")
  expect points(tab, ".pedals .stop").has("400,-1") and points(tab, ".pedals .go").has("400,0")
  expect tab.count(css(".gap")) == 0
}

test "the gap trace ends at the total, above each piece's share" {
  tab = open_design(duel())
  gap = points(tab, ".gap .line")
  expect gap.has("300,0") and gap.has("500,-0.613") and gap.last() == "578.54,-1.652"
  expect tab.texts(css(".gaps span")) == ["−0.613", "−1.039"]
  expect points(tab, ".speed .line.seat-b").has("500,112.755")
  expect tab.attribute(css(".speed .limit.seat-b"), "y1") == "112.755"
  expect points(tab, ".pedals .limit.seat-a") == ["0,-1", "578.54,-1"]
  expect points(tab, ".pedals .limit.seat-b") == ["0,-2", "578.54,-2"]
}

test "a figure under the gap trace is left out unless it has clear space on each side" {
  set_time_limit(120s)

  // The pieces are all about 1,000 m long, and nearly every gap is about +17 s.
  lap = [Shape.straight(1000), left(500, 115), :straight(1000), right(500, 115)]
  formula = driving(:formula, 100, List.filled_by(20, i => lap[i % 4]))
  tab = open_design(Design { ..formula, car_b: Model.kart.car(), is_comparing: true })
  tab.resize(1720, 900)
  gaps = splits(tab)[..20].map(row => "{row.cut_last(' ').1 else ""}")
  expect tab.texts(css(".gaps span")) == gaps
  widths = tab.bounding_boxes(css(".gaps span")).map(box => box.width)
  for window in [1440, 1420, 1380, 1300, 1100] {
    tab.resize(window, 900)
    expect tab.count(css(".splits .loss")) == 21
    for i, piece in tab.bounding_boxes(css(".gaps > div")) {
      words = css(".gaps > :nth-child({i + 1}) span")
      if not tab.is_visible(words) {
        expect piece.width < widths[i] + 7.1
        continue
      }

      figure = tab.bounding_box(words)
      (before, after) = (figure.x - piece.x, piece.x + piece.width - figure.x - figure.width)
      expect before >= 3.0 and after.is_near(before, 0.1)
    }
  }
}

test "the line for full braking follows a car's downforce, up to its brakes" {
  // The corner holds v² = 981 / (1 − 981 / 3086.42), where the grip is 1.466 g.
  car = Car { ..winged, brakes: 250, top_speed: 300 }
  tab = open_design(Design { ..solo([:straight(300), left(100, 90)], 300), car_a: car })
  dotted = points(tab, ".pedals .limit")
  expect dotted[0] == "0,-2.5" and dotted.has("300,-1.466") and dotted.last() == "457.08,-1.466"
}

test "a car that's too fast has no trace in the corner" {
  tab = open_design(hot_stop())
  expect points(tab, ".speed .doomed").last()?.starts_with("500,181.2") == true
  tab.type(slider, "520")
  expect readout(tab) == ["At 520 m", "Car A: off the road"]
}

test "the readout follows the slider, and the pointer" {
  // 50 m before the corner, A's v² is 490.5 + 981, and B hasn't braked yet.
  tab = open_design(duel())
  tab.type(slider, "450")
  expect readout(tab) == ["At 450 m", "Car A: 138.0 km/h, −1.00 g", "Car B: 180.0 km/h, 0.00 g"]
  tab.hover(css(".speed svg"))
  expect readout(tab)[0] == "At 289 m"
}

test "the replay runs in real time, pauses, stops at the end and starts over" {
  tab = open_design(one_stop())
  tab.set_frame_rate(10)
  tab.click("Replay")
  wait(2s)
  tab.click("Pause")
  paused = tab.value(slider).to_int() else 0
  expect 126 <= paused <= 140  // That's 2 s at 70 m/s, less a frame or two.
  wait(1s)
  expect tab.value(slider) == "{paused}"
  tab.click("Replay")
  wait(11s)
  expect readout(tab)[0] == "At 579 m"
  tab.click("Replay")
  expect readout(tab)[0] == "At 0 m"
}

test "the replay gets away from a standing start on ice, on a fast screen" {
  // At 0.3 g, a second from rest covers 1.47 m.
  tab = open_design(Design { ..solo([:straight(100)], 0), car_a: Car { ..coupe, grip: 30 } })
  tab.set_frame_rate(144)
  tab.click("Replay")
  wait(1s)
  expect readout(tab)[0] == "At 1 m"
}

test "the other car is drawn where it is at the same moment" {
  // When B reaches the corner at 10.178 s, A is 0.613 s and 15.4 m short of it.
  tab = open_design(duel())
  tab.resize(1440, 900)
  tab.click("Show Car B")
  tab.type(slider, "500")
  expect tab.attribute(css(".racer.seat-b"), "transform")?.starts_with("translate(646.7 ") == true
  expect tab.attribute(css(".racer.seat-a"), "transform")?.starts_with("translate(628.4 ") == true
}

test "the cursor stays on a section that gets shorter during a replay" {
  tab = open_design(one_stop())
  tab.type(slider, "400")
  tab.click("Replay")
  tab.click("Examples")
  tab.click("One straight, to start afresh")
  wait(1s)
  expect readout(tab)[0] == "At 200 m" and tab.is_visible("Replay")
}

test "the shading under the braking trace is the shown car's" {
  tab = open_design(duel())
  expect points(tab, ".pedals .stop").has("480,-1")
  tab.click("Show Car B")
  expect points(tab, ".pedals .stop").has("480,-2")
}

test "a chart's numbers stand level with what they measure" {
  tab = open_design(solo([:straight(100)], 250))
  line = tab.bounding_box(css(".speed .line"))
  tick = tab.bounding_box(css(".speed .tick", text: "250"))
  expect (tick.y + tick.height / 2.0).is_near(line.y + line.height / 2.0, 1.5)
}
