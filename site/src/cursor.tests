// The cursor on the traces, and Replay.
import test_tabs { BrowserTab, css, wait }
import ./car { Car }
import ./design { Design, Seat }
import ./helpers { coupe }
import ./page_helpers {
  driving, duel, one_stop, open_design, open_limited, pit_straight, readout, solo,
}
import ./presets { Model }

with test_tabs

const slider = "Distance along the section"

test "the readout follows the slider, and the pointer" {
  // 50 m before the corner, A's v² is 490.5 + 981, and B hasn't braked yet.
  tab = open_design(duel())
  tab.type(slider, "450")
  expect readout(tab) == ["At 450 m", "Car A: 138.0 km/h, −1.00 g", "Car B: 180.0 km/h, 0.00 g"]
  tab.hover(css(".speed svg"))
  expect readout(tab)[0] == "At 289 m"
}

test "the replay runs in real time, pauses, stops at the end and starts over" {
  tab = open_design(one_stop())
  tab.set_frame_rate(10)
  tab.click("Replay")
  wait(2s)
  tab.click("Pause")
  paused = tab.value(slider).to_int() else 0
  expect 126 <= paused <= 140  // That's 2 s at 70 m/s, less a frame or two.
  wait(1s)
  expect tab.value(slider) == "{paused}"
  tab.click("Replay")
  wait(11s)
  expect readout(tab)[0] == "At 579 m"
  tab.click("Replay")
  expect readout(tab)[0] == "At 0 m"
}

test "the replay ends at the exit limit" {
  tab = open_limited(pit_straight(), 80)
  tab.set_frame_rate(10)
  tab.click("Replay")
  wait(9s)
  expect tab.is_visible("Pause")
  wait(1s)
  expect readout(tab) == ["At 500 m", "Car A: 80.0 km/h, −1.30 g"]
}

// How far across the map a car is drawn.
fn x_of(tab: BrowserTab, seat: Seat) -> F64 {
  moved = tab.attribute(css(".racer.seat-{seat.name}"), "transform") else ""
  moved.replace("translate(", "").cut(' ').0.to_float() else panic("the car isn't on the map")
}

test "the replay stops when the car on the map does" {
  alone = driving(:formula, 100, [:straight(200)])
  tab = open_design(Design { ..alone, car_b: Model.kart.car(), is_comparing: true })
  (shown, time) = each((Seat.a, 3.6s), (Seat.b, 6.2s))
  tab.click("Show {shown.label}")
  tab.set_frame_rate(20)
  tab.click("Replay")
  wait(time - 200ms)
  expect tab.is_visible("Pause")
  wait(400ms)
  expect tab.is_visible("Replay") and readout(tab)[0] == "At 200 m"
  expect (x_of(tab, :b) < x_of(tab, :a)) == (shown is :a)
}

test "the replay gets away from a standing start on ice, on a fast screen" {
  // At 0.3 g, a second from rest covers 1.47 m.
  tab = open_design(Design { ..solo([:straight(100)], 0), car_a: Car { ..coupe, grip: 30 } })
  tab.set_frame_rate(144)
  tab.click("Replay")
  wait(1s)
  expect readout(tab)[0] == "At 1 m"
}

test "the other car is drawn where it is at the same moment" {
  // When B reaches the corner at 10.178 s, A is 0.613 s and 15.4 m short of it.
  tab = open_design(duel())
  tab.resize(1440, 900)
  tab.click("Show Car B")
  tab.type(slider, "500")
  expect tab.attribute(css(".racer.seat-b"), "transform")?.starts_with("translate(646.7 ") == true
  expect tab.attribute(css(".racer.seat-a"), "transform")?.starts_with("translate(628.4 ") == true
}

test "the cursor stays on a section that gets shorter during a replay" {
  tab = open_design(one_stop())
  tab.type(slider, "400")
  tab.click("Replay")
  tab.click("Examples")
  tab.click("One straight, to start afresh")
  wait(1s)
  expect readout(tab)[0] == "At 200 m" and tab.is_visible("Replay")
}
