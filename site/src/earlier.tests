import json
import random
import test_tabs { BrowserTab, css, open_blank_tab, open_tab, role }
import ./design { Design }
import ./helpers
import ./page_helpers {
  driving, duel, earlier_entries, earlier_labels, enter, headlines, link_to, one_stop, open_design,
  pick, saved, solo,
}
import ./presets { Example, Model }

with test_tabs

test "a look at someone's link in another tab doesn't cost the designer his own design" {
  tab = open_design(one_stop())
  other = open_tab(link_to(duel()))
  expect other.is_visible("Opened the link's design. Yours is under Earlier designs.")
  other.close()
  expect headlines(tab)[0] == "14.337 s" and tab.is_visible("Earlier designs")
  tab.click("Earlier designs")
  tab.click(role(:menuitem, "Design 1: 2 pieces, 579 m, Custom, entered at 252 km/h"))
  expect headlines(tab)[0] == "12.356 s"
}

// Puts another design in place of the open one, in any of the ways that the page has.
fn replace_somehow(tab: BrowserTab, edit rng: random.Rng) {
  link = link_to(solo([:straight(10 + rng.below(3))], 50))
  labels = earlier_labels(tab)
  match rng.below(if labels.is_empty() { 3 } else { 4 }) {
    0 => tab.visit(link)
    1 => open_tab(link).close()
    2 => pick(tab, "Examples", Example.blank.label)
    else => pick(tab, "Earlier designs", labels[rng.below(labels.size)])
  }
}

test "a design is listed once, with the newest first, and an unchanged example isn't" {
  tab = open_design(solo([:straight(5)], 50))
  for _ in 0..2 {
    pick(tab, "Examples", Example.blank.label)
    pick(tab, "Earlier designs", "Design 1: 1 piece, 5 m, Custom, entered at 50 km/h")
  }

  enter(tab, "Entry speed", "60")
  pick(tab, "Examples", Example.blank.label)
  expect earlier_labels(tab) == [
    "Design 2: 1 piece, 5 m, Custom, entered at 60 km/h",
    "Design 1: 1 piece, 5 m, Custom, entered at 50 km/h",
  ]
}

test "the oldest of many earlier designs can be reached on a phone" {
  tab = open_design(solo([:straight(100)], 50))
  tab.store(:local, "earlier", json.encode(List.filled_by(60, i => solo([:straight(5)], i))))
  tab.resize(360, 740)
  expect not tab.overflows_horizontally(css("html"))
  pick(tab, "Earlier designs", "Design 1: 1 piece, 5 m, Custom, entered at 0 km/h")
  expect tab.is_visible("Entered at 0 km/h")
}

test "every design that was replaced can be opened again, on another day" {
  set_time_limit(120s)

  var rng = random.new(u32(each(0..6))), replaced = List<Design>()
  tab = open_design(solo([:straight(5)], 50))
  for _ in 0..8 {
    if rng.below(2) == 0 { enter(tab, "Entry speed", "{rng.below(100)}") }
    replaced.push(saved(tab))
    replace_somehow(tab, edit rng)
    match rng.below(4) {
      0 => tab.reload()
      1 => tab.press("ctrl+z")
      else => {}
    }
  }

  tab.close()
  later = open_tab("/")
  var found: List<Design> = [saved(later), Example.blank.design()]
  for label in earlier_labels(later) {
    pick(later, "Earlier designs", label)
    found.push(saved(later))
  }

  for it in replaced { expect found.has(it) }
}

fn everything_stored(tab: BrowserTab) -> List<(Text, Text?)> {
  tab.stored_keys(:local).map(key => (key, tab.stored(:local, key)))
}

// What a tab writes as it opens a link, if it hears nothing from the other tabs meanwhile.
fn writes_for_link(stored: [(Text, Text?)], shared: Design) -> List<(Text, Text?)> {
  tab = open_blank_tab(browser: "for {shared.entry}")
  for (key, text) in stored { tab.store(:local, key, text) }
  tab.visit(link_to(shared))
  writes = everything_stored(tab).filter(it => not stored.has(it))
  tab.close()
  writes
}

test "links that open at once lose no design, in whatever order their writes land" {
  set_time_limit(120s)

  var rng = random.new(u32(each(0..4))), entries: List<Int> = [10, 99]
  tab = open_design(solo([:straight(5)], 99))

  // The page used to save its earlier designs as one list.
  tab.store(:local, "earlier", json.encode([solo([:straight(5)], 10)]))
  for round in 0..2 {
    before = earlier_entries(tab)
    var writes = List<(Text, Text?)>()
    for i in 0..2 + rng.below(3) {
      entry = 50 + 10 * round + i
      entries.push(entry)
      writes.extend(writes_for_link(everything_stored(tab), solo([:straight(5)], entry)))
    }

    rng.shuffle(edit writes)
    for (key, text) in writes { tab.store(:local, key, text) }
    if rng.below(2) == 0 { tab.reload() }
    listed = earlier_entries(tab)
    expect Set.of(listed + [Int(saved(tab).entry)]).keys().sorted() == entries.sorted()

    // None is listed twice, and those that were there keep their numbers.
    expect Set.of(listed).size == listed.size and listed.ends_with(before)
  }
}

test "an earlier design is described with its cars and its exit limit, in full on a phone" {
  straight = driving(:gt, 150, [:straight(500)])
  tab = open_design(Design { ..straight, exit_limit: 60 })
  for next in [
    Design { ..straight, car_b: Model.kart.car(), is_comparing: true },
    Design { ..straight, car_a: Car { ..straight.car_a, grip: 141 } },
  ] {
    open_tab(link_to(next)).close()
  }

  pick(tab, "Examples", Example.blank.label)
  expect earlier_labels(tab) == [
    "Design 3: 1 piece, 500 m, Custom, entered at 150 km/h",
    "Design 2: 1 piece, 500 m, GT racer and Kart, entered at 150 km/h",
    "Design 1: 1 piece, 500 m, GT racer, entered at 150 km/h, exit limit 60 km/h",
  ]
  expect_menu_to_fit_a_phone(tab)
}

fn expect_menu_to_fit_a_phone(tab: BrowserTab) {
  tab.resize(320, 740)
  tab.click("Earlier designs")
  items = tab.bounding_boxes(css("[role=menuitem]"))
  expect items.size > 0 and items.all(item => item.x >= 0.0 and item.x + item.width <= 320.0)
  expect not tab.overflows_horizontally(css("[role=menu], [role=menuitem], [role=menuitem] *"))
}

test "no two choices of cars and exit limit give a road the same description" {
  cars = Model.all.map(model => model.car()) + [helpers.coupe]
  var labels = List<Text>()
  for limit in [none, some(60), some(80)] {
    for car_a in cars {
      alone = Design { ..solo([:straight(500)], 150), car_a, exit_limit: limit }
      labels.push(label(0, alone))
      for car_b in cars {
        labels.push(label(0, Design { ..alone, car_b, is_comparing: true }))
      }
    }
  }

  expect Set.of(labels).size == labels.size
}

test "the longest description fits a phone, even when it's marked as not saved" {
  truck = driving(:truck, 500, List.filled(20, :straight(51)))
  tab = open_design(Design { ..truck, car_b: truck.car_a, is_comparing: true, exit_limit: 500 })
  tab.set_storage_full(true)
  pick(tab, "Examples", Example.blank.label)
  expect earlier_labels(tab)[0].ends_with("exit limit 500 km/h Not saved")
  expect_menu_to_fit_a_phone(tab)
}
