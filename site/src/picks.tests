// Which car is shown, and which piece is picked.
import test_tabs { BrowserTab, css }
import ./design { Design }
import ./page_helpers { enter, one_bend, open_design, pick, solo }
import ./presets { Model }

with test_tabs

test "a click on the road opens that piece" {
  tab = open_design(solo([:straight(100), :straight(120), :straight(100)], 50))
  tab.click(css(".map svg[role=img]"))
  expect tab.value("Length") == "120"
}

// The map's second label is the turn's, and its line starts from the middle of the turn.
fn click_turn_on_map(tab: BrowserTab) {
  [x, y] = ["x1", "y1"].map(name => {
    tab.attribute(css(":nth-child(2 of .leader)"), name)?.to_float() else panic("it has no {name}")
  }) else never

  tab.point_at(css(".map svg[role=img]"), x, y)
  tab.pointer_down()
  tab.pointer_up()
}

test "with Cars open, a click on a turn goes to Section and opens that turn" {
  tab = open_design(one_bend())
  tab.click("Cars")
  click_turn_on_map(tab)
  expect tab.texts(css("[role=tab][aria-selected=true]")) == ["Section"]
  expect tab.texts(css(".piece.open .title b")) == ["Turn 1"]
}

test "with Find a radius open, a click on a turn chooses it, and the intended speed is kept" {
  tab = open_design(one_bend())
  tab.click("Find a radius")
  enter(tab, "Intended speed", "120")
  click_turn_on_map(tab)
  expect tab.value("Corner") == "1" and tab.texts(css(".answer b")) == ["81 m"]
  tab.click("Cars")
  tab.click("Find a radius")
  expect tab.value("Intended speed") == "120"
}

test "a design opens with Car A shown and no piece picked" {
  tab = open_design(Design { ..one_bend(), car_b: Model.kart.car(), is_comparing: true })
  tab.click("Show Car B")
  tab.click("Edit Turn 1")
  expect tab.count(css(".piece.open, .halo")) == 2
  pick(tab, "Examples", "Banked bowl")
  expect tab.attribute(css(".map svg[role=img]"), "aria-label")
    == "The section, colored by Car A's speed"
  expect tab.texts(css(".splits header p"))[0].starts_with("Speeds are Car A's")
  expect tab.count(css(".piece.open, .halo")) == 0
}
