import test_tabs { BrowserTab, css, open_tab }
import ./helpers { left }
import ./page_helpers {
  copied_link, drag_slider, driving, duel, enter, headlines, one_stop, open_design, readout, splits,
}
import ./presets { Example }

with test_tabs

test "typing car B's numbers into car A makes a dead heat" {
  tab = open_design(duel())
  tab.click("Cars")
  enter(tab, "Grip of Car A", "2")
  enter(tab, "Brakes of Car A", "2")
  expect headlines(tab)[4..6] == ["0.000 s", "A dead heat"]
  enter(tab, "Grip of Car B", "1")
  expect headlines(tab)[4..6] == ["+1.652 s", "Car B is slower"]
  expect tab.texts(css(".warning")) == ["The tires give out first, so braking is held to 1.00 g."]
}

test "power, mass and top speed set the acceleration" {
  // At 50 m/s, 300 W/kg gives 6 m/s², and drag takes an eighth of it: 5.25 m/s² is 0.535 g.
  tab = open_design(duel())
  tab.click("Cars")
  enter(tab, "Power of Car B", "600")
  enter(tab, "Mass of Car B", "2000")
  enter(tab, "Top speed of Car B", "360")
  expect readout(tab)[1..] == ["Car A: 180.0 km/h, 0.00 g", "Car B: 180.0 km/h, +0.53 g"]
}

test "a model fills in the numbers, and is custom once one is changed" {
  tab = open_design(one_stop())
  tab.click("Cars")
  tab.type("Model of Car A", "Kart")
  expect tab.value("Power of Car A") == "22" and tab.value("Model of Car A") == "kart"
  enter(tab, "Power of Car A", "30")
  expect tab.value("Model of Car A") == ""
}

test "the Brakes slider can be dragged down, and back up to the Formula car's" {
  tab = open_design(driving(:formula, 100, [:straight(100)]))
  tab.click("Cars")
  slider = "Brakes of Car A, slider"
  top = tab.bounding_box(slider).width - 2.0
  drag_slider(tab, slider, [40.0])
  expect tab.value("Brakes of Car A") != "4" and tab.value("Model of Car A") == ""
  drag_slider(tab, slider, [top])
  expect tab.value("Brakes of Car A") == "4" and tab.value("Model of Car A") == "formula"
}

test "turning the comparison off goes back to car A, and keeps car B for later" {
  tab = open_design(duel())
  tab.click("Show Car B")
  tab.click("Cars")
  tab.click("Compare with a second car")
  expect splits(tab)[1] == "Turn 1 | 90° left, r 50 m | 79.7 | 79.7 | 79.7 | 79.7 | 3.546"
  tab.click("Compare with a second car")
  expect headlines(tab)[4] == "−1.652 s"
}

fn notes(tab: BrowserTab) -> List<Text> { tab.texts(css("section[aria-label='Car A'] .hint")) }

test "the notes say what downforce does for the grip and the brakes" {
  tab = open_design(driving(:gt, 100, [:straight(100)]))
  tab.click("Cars")
  expect tab.value("Downforce of Car A") == "0" and notes(tab).is_empty()
  enter(tab, "Downforce of Car A", "400")
  expect notes(tab) == ["Grip rises to 2.41 g at top speed."]
  enter(tab, "Brakes of Car A", "3")
  expect notes(tab) == [
    "Grip rises to 2.41 g at top speed.",
    "The tires give out first, so braking is held to 2.41 g.",
  ]

  // 1.4 × (1 + 0.32 × (v / 200)²) is 2 at 231.46 km/h.
  enter(tab, "Brakes of Car A", "2")
  expect notes(tab)[1] == "Below 231 km/h the tires give out first."
}

test "the Formula car in the esses has downforce, and notes that say so" {
  tab = open_design(Example.esses.design())
  tab.click("Cars")
  expect tab.value("Model of Car A") == "formula"
  expect tab.texts(css("section[aria-label^=Car] .hint"))
    == ["Grip rises to 6.40 g at top speed.", "Below 230 km/h the tires give out first."]
}

test "downforce beyond three times a kart's weight adds nothing" {
  tab = open_design(driving(:kart, 50, [left(10, 90)]))
  tab.click("Cars")
  enter(tab, "Downforce of Car A", each("3000", "2500"))
  expect splits(tab)[0].starts_with("Turn 1 | 90° left, r 10 m | 95.6 |")
}

test "downforce is refused out of range, undone, saved and shared like the other figures" {
  tab = open_design(duel())
  tab.click("Cars")
  enter(tab, "Downforce of Car B", "3001")
  expect tab.is_visible("Downforce has to be from 0 to 3000 kg.")
  enter(tab, "Downforce of Car B", "700")
  tab.click("Undo")
  expect tab.value("Downforce of Car B") == "0" and headlines(tab)[2] == "12.685 s"
  tab.click("Redo")
  tab.reload()
  friend = open_tab(copied_link(tab), browser: "friend")
  friend.click("Cars")
  expect friend.value("Downforce of Car B") == "700" and friend.value("Downforce of Car A") == "0"
  expect headlines(friend) == headlines(tab) and headlines(tab)[2] != "12.685 s"
}
