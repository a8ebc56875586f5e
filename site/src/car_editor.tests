import test_tabs { css }
import ./page_helpers { duel, enter, headlines, one_stop, open_design, splits }

with test_tabs

test "typing car B's numbers into car A makes a dead heat" {
  tab = open_design(duel())
  tab.click("Cars")
  enter(tab, "Grip of Car A", "2")
  enter(tab, "Brakes of Car A", "2")
  expect headlines(tab)[4..6] == ["0.000 s", "A dead heat"]
  enter(tab, "Grip of Car B", "1")
  expect headlines(tab)[4..6] == ["+1.652 s", "Car B is slower"]
  expect tab.texts(css(".warning")) == ["The tires give out first, so braking is held to 1.00 g."]
}

test "power, mass and top speed set the acceleration" {
  // At 50 m/s, 300 W/kg gives 6 m/s², and drag takes an eighth of it: 5.25 m/s² is 0.535 g.
  tab = open_design(duel())
  tab.click("Cars")
  enter(tab, "Power of Car B", "600")
  enter(tab, "Mass of Car B", "2000")
  enter(tab, "Top speed of Car B", "360")
  expect tab.texts(css(".readout span"))[1..]
    == ["Car A: 180.0 km/h, 0.00 g", "Car B: 180.0 km/h, +0.53 g"]
}

test "a model fills in the numbers, and is custom once one is changed" {
  tab = open_design(one_stop())
  tab.click("Cars")
  tab.type("Model of Car A", "Kart")
  expect tab.value("Power of Car A") == "22" and tab.value("Model of Car A") == "kart"
  enter(tab, "Power of Car A", "30")
  expect tab.value("Model of Car A") == ""
}

test "turning the comparison off goes back to car A, and keeps car B for later" {
  tab = open_design(duel())
  tab.click("Show Car B")
  tab.click("Cars")
  tab.click("Compare with a second car")
  expect splits(tab)[1] == "Turn 1 | 90° left, r 50 m | 79.7 | 79.7 | 79.7 | 79.7 | 3.546"
  tab.click("Compare with a second car")
  expect headlines(tab)[4] == "−1.652 s"
}
