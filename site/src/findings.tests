// The cards under "Braking points".
import test_tabs { css }
import ./car { Car }
import ./design { Design }
import ./helpers { left, right }
import ./page_helpers {
  banked_hairpin, cards, driving, duel, enter, formula_hairpin, headlines, hot_duel, hot_kart,
  hot_stop, leaning_outward, map_labels, one_stop, open_design, open_limited, pit_straight, solo,
}
import ./presets { Example, Model }
import ./track { Shape }

with test_tabs

// Where a car brakes.

test "a braking point has its place, its speeds and its force" {
  expect cards(open_design(one_stop())) == [
    "Brake 225 m before Turn 1",
    "At 275 m, on Straight 1. From 252.0 to 79.7 km/h in 4.88 s, at up to 1.00 g.",
  ]
}

test "a section with no braking says so" {
  expect cards(open_design(solo([:straight(500)], 100)))[0].starts_with("Car A never has to brake")
}

test "each car has its own braking points, with the shown car's first" {
  // From 50 m/s, A needs (2500 − 490.5) / 19.62 = 102.4 m, and B (2500 − 981) / 39.24 = 38.7 m.
  tab = open_design(duel())
  expect tab.texts(css(".cards .whose, .cards h3"))
    == ["Car A", "Brake 103 m before Turn 1", "Car B", "Brake 39 m before Turn 1"]
  tab.click("Show Car B")
  expect tab.texts(css(".cards .whose, .cards h3"))[..2] == ["Car B", "Brake 39 m before Turn 1"]
}

test "braking that starts inside a corner isn't said to come before it" {
  // Braking from the limit of a 200 m radius to that of 20 m takes 100 × acos(0.1) = 147.1 m,
  // out of the corner's 314.2.
  tab = open_design(solo([left(200, 90), right(20, 90)], 150))
  expect cards(tab).size == 2 and cards(tab)[1].contains(" m, in Turn 1. From 159.4 to 50.4 km/h")
  meters = cards(tab)[0].split(' ').list()[1].to_int() else 0
  expect 147 <= meters <= 152
}

test "a car brakes for a hairpin on a steep bank" {
  tab = open_design(banked_hairpin())
  expect tab.texts(css(".cards h3")) == ["Brake 65 m before Turn 1"]
  expect headlines(tab)[..2] == ["5.431 s", "Can enter at up to 274 km/h"]
}

test "braking starts earlier in a corner that leans outward" {
  tab = open_design(leaning_outward(115))
  expect tab.texts(css(".cards h3")) == ["Brake 65 m before Turn 2"]
  expect headlines(tab)[0] == "4.983 s"
}

test "a car with downforce brakes harder than its standing tires could" {
  tab = open_design(formula_hairpin())
  expect cards(tab)[0] == "Brake 112 m before Turn 1"
  expect cards(tab)[1].contains("From 307.2 to 63.8 km/h") and cards(tab)[1].ends_with("4.00 g.")
}

test "a heavier car with the same downforce brakes earlier for a sweeper" {
  tab = open_design(driving(:formula, 250, [:straight(200), left(100, 90)]))
  expect cards(tab)[0] == "Brake 37 m before Turn 1"
  tab.click("Cars")
  enter(tab, "Mass of Car A", "1600")
  expect cards(tab)[0] == "Brake 66 m before Turn 1"
}

test "a car with downforce takes a wide corner with no braking" {
  tab = open_design(driving(:formula, 250, [:straight(200), left(150, 90)]))
  expect cards(tab)[0].starts_with("Car A never has to brake")
}

test "a car with downforce brakes in a corner that leans outward" {
  tab = open_design(driving(:formula, 190, [right(200, 20, banking: -15), right(20, 90)]))
  expect headlines(tab)[..2] == ["3.631 s", "Can enter at up to 193 km/h"]
  expect cards(tab)[0] == "Brake 69 m before Turn 2"
}

// Braking for the exit limit.

test "a car that would be slower than the exit limit anyway doesn't brake for it" {
  tab = open_limited(pit_straight(), each(none, some(260)))
  expect headlines(tab)[0] == "8.398 s" and map_labels(tab) == ["In: 150.0 km/h", "Out: 255.5 km/h"]
  expect cards(tab)[0].starts_with("Car A never has to brake")
}

test "braking for the exit limit has a card, a label and a red edge" {
  tab = open_limited(pit_straight(), 80)
  expect headlines(tab)[0] == "9.633 s"
  expect headlines(tab)[2..] == ["500 m", "Entered at 150 km/h", "Exit limit 80 km/h"]
  expect cards(tab).size == 2 and cards(tab)[0] == "Brake 154 m before the exit"
  expect cards(tab)[1].starts_with("At 346 m, on Straight 1. From 239.2 to 80.0 km/h")
  expect map_labels(tab) == ["Brake: 154 m to exit", "In: 150.0 km/h", "Out: 80.0 km/h"]
  expect tab.count(css(".map .zone")) == 1 and tab.count(css(".early")) == 0
}

test "an exit limit that's only a little under the car's speed takes only a little braking" {
  tab = open_limited(pit_straight(), 240)
  expect cards(tab)[0] == "Brake 21 m before the exit" and headlines(tab)[0] == "8.407 s"
}

test "a car with downforce brakes for a hairpin, and then for the exit" {
  tab = open_limited(formula_hairpin(), 60)
  expect cards(tab)[0] == "Brake 112 m before Turn 1" and map_labels(tab).has("Turn 1: 63.8 km/h")
  expect cards(tab)[2] == "Brake 46 m before the exit"
  expect cards(tab)[3].contains("From 174.7 to 60.0 km/h") and headlines(tab)[0] == "10.758 s"
}

fn ending_in_a_turn() -> Design { driving(:gt, 150, [:straight(300), left(50, 90)]) }

test "an exit limit above the last turn's own changes nothing" {
  tab = open_limited(ending_in_a_turn(), each(none, some(100)))
  expect cards(tab).size == 2 and cards(tab)[0] == "Brake 111 m before Turn 1"
  expect map_labels(tab).last() == "Out: 94.3 km/h" and headlines(tab)[0] == "9.266 s"
}

test "an exit limit below the last turn's own adds a zone that starts in that turn" {
  tab = open_limited(ending_in_a_turn(), 50)
  expect cards(tab).size == 4 and cards(tab)[0] == "Brake 111 m before Turn 1"
  expect cards(tab)[2].ends_with(" m before the exit") and cards(tab)[3].contains(", in Turn 1. ")
  expect map_labels(tab).last() == "Out: 50.0 km/h" and headlines(tab)[0] == "9.526 s"
}

test "both cars have the same exit limit" {
  race = Design { ..pit_straight(), entry: 100, car_b: Model.kart.car(), is_comparing: true }
  tab = open_limited(race, 140)
  expect cards(tab)[0] == "Brake 111 m before the exit"
  expect cards(tab)[2].starts_with("Car B never has to brake")
  expect headlines(tab)[0] == "9.693 s" and headlines(tab)[2] == "14.563 s"
  tab.click("Show Car B")
  expect map_labels(tab).last() == "Out: 129.7 km/h"
  slower = open_limited(race, 120)
  slower.click("Show Car B")
  expect map_labels(slower).last() == "Out: 120.0 km/h"
}

// Whether a zone is red or yellow.

test "a yellow card says how much earlier a later turn makes the car brake" {
  // yellow.tests works out that braking moves from 350 m to 293 m.
  tab = open_design(solo([:straight(500), left(200, 10), right(20, 90)], 252))
  expect cards(tab)[0] == "Brake 242 m before Turn 2"
  expect cards(tab)[2]
    == "Turn 2 forces braking before Turn 1. Without it, braking could wait another 57 m."
  expect tab.count(css(".map .zone.early")) == 1
}

test "a yellow card says when the earlier turns need no braking of their own" {
  tab = open_design(solo([:straight(500), left(1000, 5), right(900, 5), right(20, 90)], 252))
  expect cards(tab)[2]
    == "Turn 3 forces braking before Turn 1 and Turn 2. Without it, the car wouldn't brake here at all."
}

test "a yellow card doesn't put down to one turn the braking that the next would need too" {
  // With Turn 2 straightened, the car would still brake from about the same place, for Turn 3.
  shapes = [Shape.straight(500), left(1000, 5), right(20, 10)]
  expect cards(open_design(solo(shapes + [right(20, 90)], 252)))[2]
    == "Turn 2 forces braking before Turn 1. Without it and the turns after it, the car wouldn't brake here at all."
  expect cards(open_design(solo(shapes + [Shape.straight(90)], 252)))[2]
    == "Turn 2 forces braking before Turn 1. Without it, the car wouldn't brake here at all."
}

test "a zone is red if the later turn hardly moves the braking" {
  // Turn 1 is entered at v² = 1962 · sin(asin(0.98) + 2 × 17.5 / 200) = 1961.4, in place of 1962.
  tab = open_design(solo([:straight(500), left(200, 5), right(196, 90)], 252))
  expect cards(tab)[2] == "The car brakes on through Turn 1."
}

test "a zone that the first corner needs by itself is red, and names the turn inside it" {
  tab = open_design(driving(:gt, 200, [:straight(400), right(60, 30), left(25, 90)]))
  expect cards(tab) == [
    "Brake 179 m before Turn 2",
    "At 252 m, on Straight 1. From 243.8 to 66.7 km/h in 4.34 s, at up to 1.30 g.",
    "The car brakes on through Turn 1.",
  ]
  expect tab.texts(css(".tag[data-kind=brake] text")) == ["Brake", "179 m to T2"]
  expect tab.count(css(".early, .cards strong")) == 0
}

test "a red card names each turn that the car brakes on through" {
  tab = open_design(driving(:gt, 200, [:straight(400), right(60, 15), right(60, 15), left(25, 90)]))
  expect cards(tab)[2] == "The car brakes on through Turn 1 and Turn 2."
}

test "a gentle turn before a tight one makes the card, the label and the edge yellow" {
  tab = open_design(driving(:gt, 200, [:straight(400), right(120, 15), left(25, 90)]))
  expect cards(tab)[0] == "Brake 170 m before Turn 2"
  expect cards(tab)[2]
    == "Turn 2 forces braking before Turn 1. Without it, braking could wait another 19 m."
  expect tab.texts(css(".tag[data-kind=early] text")) == ["Brake early", "170 m to T2"]
  expect tab.count(css("article.early, .zone.early, .brake.early")) == 3
}

test "a wait of under half a meter isn't called no wait at all" {
  // Each of these turns is one step of 0.436 m.
  turns = [20, 20, -10, -15].map(banking => left(5, 5, banking: banking))
  car = Car { grip: 100, brakes: 60, power: 100, mass: 1000, top_speed: 100 }
  tab = open_design(Design { ..solo([Shape.straight(2)] + turns, 0), car_a: car })
  expect cards(tab)[2].ends_with("braking could wait another 0.4 m.")
}

test "a zone is yellow when the exit limit forces braking before a turn" {
  tab = open_limited(driving(:gt, 150, [:straight(400), left(200, 15), :straight(40)]), 60)
  expect cards(tab).size == 3 and cards(tab)[0] == "Brake 170 m before the exit"
  expect cards(tab)[2]
    == "The exit limit forces braking before Turn 1. Without it, braking could wait another 14 m."
  expect map_labels(tab)[0] == "Brake early: 170 m to exit" and headlines(tab)[0] == "9.912 s"
  expect tab.count(css("article.early, .zone.early, .brake.early")) == 3
}

test "the exit's yellow card says when the turn needs no braking of its own" {
  tab = open_limited(driving(:gt, 150, [:straight(400), left(400, 10), :straight(40)]), 60)
  expect cards(tab)[0] == "Brake 165 m before the exit" and headlines(tab)[0] == "10.097 s"
  expect cards(tab)[2].ends_with("Without it, the car wouldn't brake here at all.")
}

test "the exit's zone is red when the turn inside it needs the same braking point" {
  // A second turn that holds 66.7 km/h gives the same zone.
  tab = open_limited(driving(:gt, 200, [:straight(400), right(60, 30)]), 67)
  expect cards(tab)[0] == "Brake 179 m before the exit"
  expect cards(tab)[2] == "The car brakes on through Turn 1." and tab.count(css(".early")) == 0
}

test "a yellow card doesn't put down to a turn the braking that the exit limit would need too" {
  // With Turn 2 straightened, the car would still brake before Turn 1, for the exit.
  shapes = [Shape.straight(500), left(1000, 5), right(20, 10)]
  expect cards(open_limited(solo(shapes, 252), 51))[2]
    == "Turn 2 forces braking before Turn 1. Without it and the exit limit, the car wouldn't brake here at all."
  expect cards(open_limited(solo(shapes + [right(20, 10)], 252), 51))[2]
    .contains(" Without it, the turns after it and the exit limit, the car ")
}

// Turn 1 needs no braking at all, and Turn 2 needs it from 312 m.
fn kink_and_bend(after: [Shape]) -> Design {
  driving(:gt, 200, [Shape.straight(400), left(400, 10), right(60, 30)] + after)
}

test "a zone is yellow if a turn inside it forces the braking, though it ends at a later turn" {
  tab = open_design(kink_and_bend([left(30, 90)]))
  expect cards(tab).size == 3 and cards(tab)[0] == "Brake 189 m before Turn 3"
  expect cards(tab)[1].starts_with("At 312 m,") and headlines(tab)[0] == "11.680 s"
  expect cards(tab)[2]
    == "Turn 2 forces braking before Turn 1. Without it and the turns after it, the car wouldn't brake here at all."
  expect tab.texts(css(".tag[data-kind=early] text")) == ["Brake early", "189 m to T3"]
  expect tab.count(css("article.early, .zone.early, .brake.early")) == 3
}

test "a zone is yellow if a turn inside it forces the braking, though it ends at the exit" {
  tab = open_design(Design { ..kink_and_bend([]), exit_limit: 80 })
  expect cards(tab)[0] == "Brake 189 m before the exit"
  expect cards(tab)[2]
    == "Turn 2 forces braking before Turn 1. Without it and the exit limit, the car wouldn't brake here at all."
  expect tab.count(css("article.early, .zone.early, .brake.early")) == 3
}

test "the turn at a zone's end is the one named if it forces the braking too" {
  expect cards(open_design(kink_and_bend([left(25, 90)])))[2]
    == "Turn 3 forces braking before Turn 1 and Turn 2. Without it, braking could wait another 1 m."
}

test "two cars' zones can be yellow for different turns" {
  alone = kink_and_bend([left(30, 90)])
  tab = open_design(Design { ..alone, car_b: Model.formula.car(), is_comparing: true })
  expect tab.count(css("article.early")) == 2 and cards(tab).size == 6
  expect cards(tab)[0] == "Brake 189 m before Turn 3"
  expect cards(tab)[2].starts_with("Turn 2 forces braking before Turn 1.")
  expect cards(tab)[3] == "Brake 119 m before Turn 3"
  expect cards(tab)[5]
    == "Turn 3 forces braking before Turn 1 and Turn 2. Without it, braking could wait another 2 m."
  expect headlines(tab)[0] == "11.680 s" and headlines(tab)[2] == "9.612 s"
}

test "a yellow zone for a turn can be followed by a red one for the exit" {
  tab = open_limited(kink_and_bend([left(30, 90)]), 70)
  expect tab.texts(css("article.early h3")) == ["Brake 189 m before Turn 3"]
  expect cards(tab)[2]
    == "Turn 2 forces braking before Turn 1. Without it, the turns after it and the exit limit, the car wouldn't brake here at all."
  expect tab.texts(css("article:not(.early) h3")) == ["Brake 9 m before the exit"]
  expect headlines(tab)[0] == "11.685 s"
}

test "of two turns inside a zone that force its braking, the later is named" {
  turns = [left(400, 10), right(80, 20), left(25, 15), right(20, 90)]
  tab = open_design(driving(:gt, 200, [Shape.straight(400)] + turns))
  expect cards(tab)[0] == "Brake 189 m before Turn 4"
  expect cards(tab)[1].starts_with("At 315 m,")
  expect cards(tab)[2]
    == "Turn 3 forces braking before Turn 1 and Turn 2. Without it and the turns after it, braking could wait another 5 m."
}

test "a zone of three turns is red if the first needs its braking point by itself" {
  tab = open_design(driving(:gt, 200, [:straight(400), left(80, 30), right(60, 10), left(20, 90)]))
  expect cards(tab)[0] == "Brake 191 m before Turn 3"
  expect cards(tab)[1].starts_with("At 261 m,")
  expect cards(tab)[2] == "The car brakes on through Turn 1 and Turn 2."
  expect tab.count(css(".early, .cards strong")) == 0
}

test "the Formula car in the esses brakes early for the hairpin" {
  tab = open_design(Example.esses.design())
  expect headlines(tab)[0] == "11.586 s" and tab.count(css(".map .zone")) == 1
  expect cards(tab)[0] == "Brake 107 m before Turn 4" and tab.count(css(".map .zone.early")) == 1
  expect cards(tab)[2].ends_with("braking could wait another 29 m.")
}

// Entries that are too fast.

test "an entry that's too fast is reported, and either remedy works" {
  // From 400 km/h, the stop takes (12345.7 − 490.5) / 19.62 = 604.2 m.
  tab = open_design(hot_stop())
  expect cards(tab) == [
    "Car A enters too fast to recover",
    "Even braking as hard as it can from the start, it reaches Turn 1 at 181.2 km/h, where its grip holds 79.7.",
  ]
  tab.click("Add 105 m of run-up")
  expect cards(tab)[0].starts_with("Brake 60") and tab.count(css(".too-fast")) == 0
  tab.click("Undo")
  tab.click("Enter at 365 km/h")
  expect tab.is_visible("Entered at 365 km/h") and tab.count(css(".too-fast")) == 0
}

test "both remedies allow for the grip that fades, and a meter less wouldn't do" {
  tab = open_design(driving(:formula, 300, [:straight(30), right(20, 90)]))
  expect cards(tab) == [
    "Car A enters too fast to recover",
    "Even braking as hard as it can from the start, it reaches Turn 1 at 243.8 km/h, where its grip holds 67.7.",
  ]
  tab.click("Enter at 144 km/h")
  expect tab.count(css(".too-fast")) == 0
  tab.click("Undo")
  tab.click("Add 76 m of run-up")
  expect tab.count(css(".too-fast")) == 0
  tab.click("Edit Straight 1")
  enter(tab, "Length", "105")
  expect tab.is_visible("Add 1 m of run-up")
}

test "no run-up over 2,000 m is offered" {
  car = Car { ..Model.gt.car(), grip: 30, brakes: 30, top_speed: 420 }
  tab = open_design(Design { ..solo([:straight(100), left(20, 90)], 420), car_a: car })
  expect cards(tab)[1].ends_with("it reaches Turn 1 at 410.8 km/h, where its grip holds 27.6.")
  expect tab.texts(css(".too-fast button")) == ["Enter at 91 km/h"]
}

test "a report names a later turn if that's the one that sets the fastest entry" {
  hot = Example.too_hot.design()
  tab = open_design(hot)
  expect cards(tab)[1].contains("it reaches Turn 1 at 142.9 km/h")
  expect cards(tab)[2] == "Turn 2 sets the fastest entry."
  expect headlines(tab)[1] == "Can enter at up to 212 km/h"

  cut_off = open_design(Design { ..hot, pieces: hot.pieces[..2], is_comparing: false })
  expect headlines(cut_off)[1] == "Can enter at up to 216 km/h" and cards(cut_off).size == 2
}

test "a later turn isn't named if it takes less than a whole km/h off the fastest entry" {
  // The first turn alone allows 178.3 km/h. With the second it's 178.1, or 177.98 at 47 m.
  first = [Shape.straight(100), left(50, 5)]
  expect cards(open_design(solo(first + [right(48, 90)], 200))).size == 2
  expect cards(open_design(solo(first + [right(47, 90)], 200)))[2]
    == "Turn 2 sets the fastest entry."
}

test "a car that isn't being shown is still reported" {
  tab = open_design(hot_duel())
  tab.click("Show Car B")
  expect cards(tab)[0] == "Car A enters too fast to recover"
  expect cards(tab)[2].starts_with("Brake ")
}

test "a section can be too fast from its very start" {
  tab = open_design(solo([left(50, 90)], 80))
  expect cards(tab)[1] == "It starts in Turn 1 at 80.0 km/h, where its grip holds 79.7."
}

test "a corner that leans outward leaves less grip for braking" {
  tab = open_design(leaning_outward(123))
  expect headlines(tab)[..2] == ["Too fast", "Can enter at up to 118 km/h"]
  expect tab.texts(css(".too-fast p"))[0].contains("it reaches Turn 2 at")
}

test "a car that's too fast at its top speed is reported and helped from that speed" {
  tab = open_design(hot_kart())
  expect headlines(tab)[..3]
    == ["Too fast", "Can enter at up to 100 km/h", "Enters at its top speed, 130 km/h"]
  expect tab.texts(css(".too-fast p"))[0]
    .ends_with("it reaches Turn 1 at 106.3 km/h, where its grip holds 67.6.")
  tab.click("Add 25 m of run-up")
  expect tab.count(css(".too-fast")) == 0 and tab.value("Entry speed") == "220"
  tab.click("Undo")
  tab.click("Enter at 100 km/h")
  expect tab.count(css(".too-fast")) == 0 and headlines(tab)[2] == "51 m"
}

test "a car isn't too fast because of a speed that it can't reach" {
  tab = open_design(driving(:truck, 500, [right(350, 90)]))
  expect headlines(tab)[0] == "12.370 s" and tab.count(css(".too-fast")) == 0
}

test "a car that can't slow to the exit limit is reported, and either remedy works" {
  // 100 m of braking take v² from 4900 to 2938, and it takes 229.4 m to get down to 400.
  tab = open_limited(solo([:straight(100)], 252), 72)
  expect headlines(tab)[..2] == ["Too fast", "Can enter at up to 174 km/h"]
  expect cards(tab) == [
    "Car A enters too fast to recover",
    "Even braking as hard as it can from the start, it reaches the exit at 195.1 km/h, where the limit is 72.0.",
  ]
  expect map_labels(tab) == ["Too fast: 195.1 km/h", "In: 252.0 km/h"]
  tab.click(each("Add 130 m of run-up", "Enter at 174 km/h"))
  expect tab.count(css(".too-fast")) == 0 and map_labels(tab).last() == "Out: 72.0 km/h"
}

test "a report at a turn says if it's the exit limit that sets the fastest entry" {
  hot = solo([:straight(100), left(50, 20)], 200)
  expect cards(open_limited(hot, 10))[2] == "The exit limit sets the fastest entry."
  expect cards(open_limited(hot, 79)).size == 2
}
