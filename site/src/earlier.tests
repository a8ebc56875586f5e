import json
import test_tabs { BrowserTab, css, open_tab }
import ./design { Design }
import ./helpers
import ./page_helpers { driving, earlier_labels, enter, link_to, open_design, pick, solo }
import ./presets { Example, Model }

with test_tabs

test "a design is listed once, with the newest first, and an unchanged example isn't" {
  tab = open_design(solo([:straight(5)], 50))
  for _ in 0..2 {
    pick(tab, "Examples", Example.blank.label)
    pick(tab, "Earlier designs", "Design 1: 1 piece, 5 m, Custom, entered at 50 km/h")
  }

  enter(tab, "Entry speed", "60")
  pick(tab, "Examples", Example.blank.label)
  expect earlier_labels(tab) == [
    "Design 2: 1 piece, 5 m, Custom, entered at 60 km/h",
    "Design 1: 1 piece, 5 m, Custom, entered at 50 km/h",
  ]
}

test "the oldest of many earlier designs can be reached on a phone" {
  tab = open_design(solo([:straight(100)], 50))
  tab.store(:local, "earlier", json.encode(List.filled_by(60, i => solo([:straight(5)], i))))
  tab.resize(360, 740)
  expect not tab.overflows_horizontally(css("html"))
  pick(tab, "Earlier designs", "Design 1: 1 piece, 5 m, Custom, entered at 0 km/h")
  expect tab.is_visible("Entered at 0 km/h")
}

test "an earlier design is described with its cars and its exit limit, in full on a phone" {
  straight = driving(:gt, 150, [:straight(500)])
  tab = open_design(Design { ..straight, exit_limit: 60 })
  for next in [
    Design { ..straight, car_b: Model.kart.car(), is_comparing: true },
    Design { ..straight, car_a: Car { ..straight.car_a, grip: 141 } },
  ] {
    open_tab(link_to(next)).close()
  }

  pick(tab, "Examples", Example.blank.label)
  expect earlier_labels(tab) == [
    "Design 3: 1 piece, 500 m, Custom, entered at 150 km/h",
    "Design 2: 1 piece, 500 m, GT racer and Kart, entered at 150 km/h",
    "Design 1: 1 piece, 500 m, GT racer, entered at 150 km/h, exit limit 60 km/h",
  ]
  expect_menu_to_fit_a_phone(tab)
}

fn expect_menu_to_fit_a_phone(tab: BrowserTab) {
  tab.resize(320, 740)
  tab.click("Earlier designs")
  items = tab.bounding_boxes(css("[role=menuitem]"))
  expect items.size > 0 and items.all(item => item.x >= 0.0 and item.x + item.width <= 320.0)
  expect not tab.overflows_horizontally(css("[role=menu], [role=menuitem], [role=menuitem] *"))
}

test "no two choices of cars and exit limit give a road the same description" {
  cars = Model.all.map(model => model.car()) + [helpers.coupe]
  var labels = List<Text>()
  for limit in [none, some(60), some(80)] {
    for car_a in cars {
      alone = Design { ..solo([:straight(500)], 150), car_a, exit_limit: limit }
      labels.push(label(0, alone))
      for car_b in cars {
        labels.push(label(0, Design { ..alone, car_b, is_comparing: true }))
      }
    }
  }

  expect Set.of(labels).size == labels.size
}

test "the longest description fits a phone, even when it's marked as not saved" {
  truck = driving(:truck, 500, List.filled(20, :straight(51)))
  tab = open_design(Design { ..truck, car_b: truck.car_a, is_comparing: true, exit_limit: 500 })
  tab.set_storage_full(true)
  pick(tab, "Examples", Example.blank.label)
  expect earlier_labels(tab)[0].ends_with("exit limit 500 km/h Not saved")
  expect_menu_to_fit_a_phone(tab)
}
