// A section that ends at an exit limit, on the page.
import test_tabs { BrowserTab, css, wait }
import ./design { Design }
import ./helpers { left, right }
import ./page_helpers {
  cards, download, driving, formula_hairpin, headlines, map_labels, open_design, readout, solo,
  splits,
}
import ./presets { Example, Model }
import ./track { ExitLimit, Shape }

with test_tabs

fn open_limited(opened: Design, exit_limit: ExitLimit?) -> BrowserTab {
  open_design(Design { ..opened, exit_limit })
}

fn pit_straight() -> Design { driving(:gt, 150, [:straight(500)]) }

test "a car that would be slower than the exit limit anyway drives as before" {
  tab = open_limited(pit_straight(), each(none, some(260)))
  expect headlines(tab)[0] == "8.398 s" and map_labels(tab) == ["In: 150.0 km/h", "Out: 255.5 km/h"]
  expect cards(tab)[0].starts_with("Car A never has to brake")
}

test "braking for the exit limit has a card, a label and a red edge" {
  tab = open_limited(pit_straight(), 80)
  expect headlines(tab)[0] == "9.633 s"
  expect headlines(tab)[2..] == ["500 m", "Entered at 150 km/h", "Exit limit 80 km/h"]
  expect cards(tab).size == 2 and cards(tab)[0] == "Brake 154 m before the exit"
  expect cards(tab)[1].starts_with("At 346 m, on Straight 1. From 239.2 to 80.0 km/h")
  expect map_labels(tab) == ["Brake: 154 m to exit", "In: 150.0 km/h", "Out: 80.0 km/h"]
  expect tab.count(css(".map .zone")) == 1 and tab.count(css(".early")) == 0
}

test "a limit that's only a little lower takes only a little braking" {
  tab = open_limited(pit_straight(), 240)
  expect cards(tab)[0] == "Brake 21 m before the exit" and headlines(tab)[0] == "8.407 s"
}

test "the table, the CSV and the replay end at the exit limit" {
  tab = open_limited(pit_straight(), 80)
  expect splits(tab)[0] == "Straight 1 | 500 m | none | 150.0 | 80.0 | 80.0 | 9.633"
  expect download(tab).last() == "Car A,S1,500.000,9.633,22.222,,finished"
  tab.set_frame_rate(10)
  tab.click("Replay")
  wait(9s)
  expect tab.is_visible("Pause")
  wait(1s)
  expect readout(tab) == ["At 500 m", "Car A: 80.0 km/h, −1.30 g"]
}

test "a car with downforce brakes for a hairpin as before, and then for the exit" {
  tab = open_limited(formula_hairpin(), 60)
  expect cards(tab)[0] == "Brake 112 m before Turn 1" and map_labels(tab).has("Turn 1: 63.8 km/h")
  expect cards(tab)[2] == "Brake 46 m before the exit"
  expect cards(tab)[3].contains("From 174.7 to 60.0 km/h") and headlines(tab)[0] == "10.758 s"
}

test "the zone is yellow when the exit limit forces braking before a turn" {
  tab = open_limited(driving(:gt, 150, [:straight(400), left(200, 15), :straight(40)]), 60)
  expect cards(tab).size == 3 and cards(tab)[0] == "Brake 170 m before the exit"
  expect cards(tab)[2]
    == "The exit limit forces braking before Turn 1. Without it, braking could wait another 14 m."
  expect map_labels(tab)[0] == "Brake early: 170 m to exit" and headlines(tab)[0] == "9.912 s"
  expect tab.count(css("article.early, .zone.early, .brake.early")) == 3
}

test "it says when the turn needs no braking of its own" {
  tab = open_limited(driving(:gt, 150, [:straight(400), left(400, 10), :straight(40)]), 60)
  expect cards(tab)[0] == "Brake 165 m before the exit" and headlines(tab)[0] == "10.097 s"
  expect cards(tab)[2].ends_with("Without it, the car wouldn't brake here at all.")
}

test "the zone is red when the turn inside it needs the same braking point" {
  // findings.tests has the same zone, for a second turn that holds 66.7 km/h.
  tab = open_limited(driving(:gt, 200, [:straight(400), right(60, 30)]), 67)
  expect cards(tab)[0] == "Brake 179 m before the exit"
  expect cards(tab)[2] == "The car brakes on through Turn 1." and tab.count(css(".early")) == 0
}

test "it doesn't put down to a turn the braking that the exit limit would need too" {
  // With Turn 2 straightened, the car would still brake before Turn 1, for the exit.
  shapes = [Shape.straight(500), left(1000, 5), right(20, 10)]
  expect cards(open_limited(solo(shapes, 252), 51))[2]
    == "Turn 2 forces braking before Turn 1. Without it and the exit limit, the car wouldn't brake here at all."
  expect cards(open_limited(solo(shapes + [right(20, 10)], 252), 51))[2]
    .contains(" Without it, the turns after it and the exit limit, the car ")
}

fn ending_in_a_turn() -> Design { driving(:gt, 150, [:straight(300), left(50, 90)]) }

test "an exit limit above the last turn's own changes nothing" {
  tab = open_limited(ending_in_a_turn(), each(none, some(100)))
  expect cards(tab).size == 2 and cards(tab)[0] == "Brake 111 m before Turn 1"
  expect map_labels(tab).last() == "Out: 94.3 km/h" and headlines(tab)[0] == "9.266 s"
}

test "a lower one adds a zone that starts in that turn" {
  tab = open_limited(ending_in_a_turn(), 50)
  expect cards(tab).size == 4 and cards(tab)[0] == "Brake 111 m before Turn 1"
  expect cards(tab)[2].ends_with(" m before the exit") and cards(tab)[3].contains(", in Turn 1. ")
  expect map_labels(tab).last() == "Out: 50.0 km/h" and headlines(tab)[0] == "9.526 s"
}

test "both cars have the same exit limit" {
  duel = Design { ..pit_straight(), entry: 100, car_b: Model.kart.car(), is_comparing: true }
  tab = open_limited(duel, 140)
  expect cards(tab)[0] == "Brake 111 m before the exit"
  expect cards(tab)[2].starts_with("Car B never has to brake")
  expect headlines(tab)[0] == "9.693 s" and headlines(tab)[2] == "14.563 s"
  tab.click("Show Car B")
  expect map_labels(tab).last() == "Out: 129.7 km/h"
  slower = open_limited(duel, 120)
  slower.click("Show Car B")
  expect map_labels(slower).last() == "Out: 120.0 km/h"
}

test "a car that can't slow to the exit limit is reported, and either remedy works" {
  // 100 m of braking take v² from 4900 to 2938, and it takes 229.4 m to get down to 400.
  tab = open_limited(solo([:straight(100)], 252), 72)
  expect headlines(tab)[..2] == ["Too fast", "Can enter at up to 174 km/h"]
  expect cards(tab) == [
    "Car A enters too fast to recover",
    "Even braking as hard as it can from the start, it reaches the exit at 195.1 km/h, where the limit is 72.0.",
  ]
  expect map_labels(tab) == ["Too fast: 195.1 km/h", "In: 252.0 km/h"]
  expect download(tab)[1..].all(row => row.ends_with(",too_fast"))
  tab.click(each("Add 130 m of run-up", "Enter at 174 km/h"))
  expect tab.count(css(".too-fast")) == 0 and map_labels(tab).last() == "Out: 72.0 km/h"
}

test "a report at a turn says if it's the exit limit that sets the fastest entry" {
  hot = solo([:straight(100), left(50, 20)], 200)
  expect cards(open_limited(hot, 10))[2] == "The exit limit sets the fastest entry."
  expect cards(open_limited(hot, 79)).size == 2
}

test "Find a radius expects the speed that the exit limit leaves" {
  tab = open_limited(solo([:straight(500)], 252), 50)
  tab.click("Find a radius")
  expect tab.texts(css(".answer p"))
    == ["With it, the car takes the turn at between 50.0 and 100.2 km/h."]
}

expect Example.all.all(example => example.design().exit_limit is none)
