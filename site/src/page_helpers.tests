import json
import test_tabs { BrowserTab, css, open_tab, role }
import ./car { Car }
import ./design { Design }
import ./helpers { coupe, left, right }
import ./portable
import ./presets { Model }
import ./track { ExitLimit, Shape }
import ./units { Kmh }

// It's slower than the coupe on a straight, at 50 m/s, and faster in a corner.
pub const roadster = Car { grip: 200, brakes: 200, power: 200, mass: 1000, top_speed: 180 }

pub fn open_design(opened: Design) -> BrowserTab {
  tab = open_tab("/")
  tab.store(:local, "design", json.encode(opened))
  tab.reload()
  tab
}

pub fn open_limited(opened: Design, exit_limit: ExitLimit?) -> BrowserTab {
  open_design(Design { ..opened, exit_limit })
}

// The coupe by itself.
pub fn solo(shapes: [Shape], entry: Kmh) -> Design {
  Design {
    pieces: design.numbered(shapes),
    entry,
    car_a: coupe,
    car_b: roadster,
    is_comparing: false,
  }
}

// One of the page's own cars by itself.
pub fn driving(model: Model, entry: Kmh, shapes: [Shape]) -> Design {
  Design { ..solo(shapes, entry), car_a: model.car() }
}

// The coupe holds 70 m/s for 275.3 m, and brakes for 4.878 s to take the corner at 22.147 m/s.
pub fn one_stop() -> Design { solo([:straight(500), left(50, 90)], 252) }

// The section of the example in README.md.
pub fn one_bend() -> Design {
  driving(:gt, 150, [:straight(300), right(50, 90), :straight(100)])
}

// Both cars are at their top speed of 50 m/s, and car B has twice the grip and brakes.
pub fn duel() -> Design {
  Design {
    ..solo([:straight(500), left(50, 90)], 180),
    car_a: Car { ..coupe, top_speed: 180 },
    is_comparing: true,
  }
}

// The same road and grip as the duel, for cars that can reach 400 km/h. That's too fast for car A.
pub fn hot_duel() -> Design {
  Design {
    ..duel(),
    entry: 400,
    car_a: Car { ..coupe, top_speed: 400 },
    car_b: Car { ..roadster, top_speed: 400 },
  }
}

pub fn hot_stop() -> Design { Design { ..hot_duel(), is_comparing: false } }

// It has the Formula car's engine, and more grip in place of its downforce.
pub const wingless_racer = Car { grip: 280, brakes: 280, power: 700, mass: 800, top_speed: 335 }

// But for the cap on the load, this bank would hold the car at any speed.
pub fn banked_hairpin() -> Design {
  shapes = [Shape.straight(100), right(5, 180, banking: 20), :straight(100)]
  Design { ..solo(shapes, 200), car_a: wingless_racer }
}

pub fn leaning_outward(entry: Kmh) -> Design {
  driving(:hatchback, entry, [right(200, 20, banking: -15), right(20, 90)])
}

// The entry is above the truck's top speed of 160 km/h.
pub fn truck_against_gt(shapes: [Shape]) -> Design {
  Design { ..driving(:truck, 200, shapes), car_b: Model.gt.car(), is_comparing: true }
}

// The Kart is too fast even at its top speed of 130 km/h.
pub fn hot_kart() -> Design { driving(:kart, 220, [:straight(20), right(20, 90)]) }

// The Formula car loses its downforce as it slows.
pub fn formula_hairpin() -> Design {
  driving(:formula, 250, [:straight(400), right(18, 90), :straight(100)])
}

pub fn pit_straight() -> Design { driving(:gt, 150, [:straight(500)]) }

pub fn headlines(tab: BrowserTab) -> List<Text> { tab.texts(css(".summary dd")) }

// The headings and paragraphs under Braking points.
pub fn cards(tab: BrowserTab) -> List<Text> { tab.texts(css(".cards h3, .cards p")) }

pub fn map_labels(tab: BrowserTab) -> List<Text> {
  tab.texts(css(".tag text")).chunks(2).map(lines => lines.join(": "))
}

// The cursor's place on the traces, and then each car's reading there.
pub fn readout(tab: BrowserTab) -> List<Text> { tab.texts(css(".readout span")) }

// The table, a row at a time.
pub fn splits(tab: BrowserTab) -> List<Text> {
  cells = tab.texts(css(".splits tbody td, .splits tbody th"))
  cells.chunks(tab.count(css(".splits thead th"))).map(row => row.join(" | "))
}

// The table's grip limit for each turn.
pub fn grip_limits(tab: BrowserTab) -> List<Text> {
  tab.texts(css(".splits tbody tr > :nth-child(3)")).filter(it => it != "none" and it != "")
}

pub fn milliseconds(cell: Str) -> Int {
  cell.replace(".", "").replace("−", "-").to_int() else panic("{cell} isn't a time")
}

// The rows of the trace's CSV.
pub fn download(tab: BrowserTab) -> List<Text> {
  tab.click("Share")
  tab.click("Download the trace as CSV")
  (tab.downloads().last() else panic("nothing was downloaded")).text().lines().map(row => "{row}")
}

pub fn link_to(shared: Design, at: Str = "/") -> Text { "{at}#{portable.to_fragment(shared)}" }

// The link that Share copies, as an address that a test can open.
pub fn copied_link(tab: BrowserTab) -> Text {
  pick(tab, "Share", "Copy a link")
  (_, some(fragment)) = (tab.copied() else "").cut('#') else panic("the link has no design")
  "/#{fragment}"
}

pub fn enter(tab: BrowserTab, field: Str, text: Str) {
  tab.type(field, text)
  tab.press("enter")
}

pub fn drag_slider(tab: BrowserTab, label: Str, stops: [F64]) {
  tab.point_at(label, 60.0, 8.0)
  tab.pointer_down()
  for x in stops { tab.point_at(label, x, 8.0) }
  tab.pointer_up()
}

pub fn saved(tab: BrowserTab) -> Design {
  json.try_decode<Design>(tab.stored(:local, "design") else "") else panic("no design is saved")
}

pub fn earlier_labels(tab: BrowserTab) -> List<Text> {
  if not tab.is_visible("Earlier designs") { return [] }
  tab.click("Earlier designs")
  labels = tab.texts(css("[role=menuitem]"))
  tab.press("escape")
  labels
}

// The earlier designs' entry speeds, by which tests tell them apart.
pub fn earlier_entries(tab: BrowserTab) -> List<Int> {
  earlier_labels(tab).map(label => {
    words = label.words().list()
    words[(words.find("at") else never) + 1].to_int() else never
  })
}

pub fn pick(tab: BrowserTab, menu: Str, label: Str) {
  tab.click(menu)
  tab.click(role(:menuitem, label))
}
