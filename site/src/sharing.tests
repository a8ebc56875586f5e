import codec
import test_tabs { open_tab, role }
import ./car { Car }
import ./design { Design }
import ./helpers { coupe, left }
import ./page_helpers {
  copied_link, download, duel, enter, formula_hairpin, headlines, hot_duel, hot_kart, link_to,
  one_stop, open_design, open_limited, pit_straight, solo, splits, truck_against_gt,
}

with test_tabs

test "a link opens the same design in another browser, and only once" {
  tab = open_design(one_stop())
  friend = open_tab(copied_link(tab), browser: "friend")
  expect headlines(friend) == headlines(tab)
  enter(friend, "Entry speed", "99")
  friend.reload()
  expect friend.value("Entry speed") == "99"
}

test "a link keeps the exit limit" {
  tab = open_design(Design { ..one_stop(), exit_limit: 60 })
  friend = open_tab(copied_link(tab), browser: "friend")
  expect friend.value("Exit limit") == "60" and headlines(friend) == headlines(tab)
}

test "a link has the entry that was typed, even above a car's top speed" {
  opened = truck_against_gt([:straight(60)])
  tab = open_design(opened)
  expect portable.from_fragment(copied_link(tab).cut('#').1 else "") == opened
}

test "a link that was cut short changes nothing" {
  tab = open_design(one_stop())
  tab.visit(link_to(duel()).first_bytes(82))
  expect tab.is_visible("That link is damaged or cut short, so it wasn't opened.")
  expect headlines(tab)[0] == "12.356 s"
}

test "the download has a row for each point of each car's run" {
  rows = download(open_design(duel()))
  expect rows.size == 1 + 2 * 580
  expect rows[101] == "Car A,S1,100.000,2.000,50.000,0.000,finished"
  expect rows[580] == "Car A,T1,578.540,14.337,22.147,,finished"

  // The corner holds B at the root of 981, which is 31.3209 m/s, so 31.321 would be too fast.
  expect rows[1160] == "Car B,T1,578.540,12.685,31.320,,finished"
}

test "the download and the table round half a millisecond the same way" {
  // At 80 m/s, 3 m take 37.5 ms.
  tab = open_design(Design { ..solo([:straight(3)], 288), car_a: Car { ..coupe, top_speed: 288 } })
  expect headlines(tab)[0] == "0.038 s"
  expect download(tab).last() == "Car A,S1,3.000,0.038,80.000,,finished"
}

test "the download says when a car is too fast" {
  // Car A meets the corner at 50.357 m/s, where its grip holds 22.147. Car B gets through.
  rows = download(open_design(hot_duel()))
  expect rows[501] == "Car A,T1,500.000,6.193,50.357,,too_fast"
  expect rows[502].starts_with("Car B,S1,0.000,") and rows[502].ends_with(",finished")
}

test "the download says when a car can't slow to the exit limit" {
  tab = open_limited(solo([:straight(100)], 252), 72)
  expect download(tab)[1..].all(row => row.ends_with(",too_fast"))
}

test "the download ends at the exit limit" {
  tab = open_limited(pit_straight(), 80)
  expect download(tab).last() == "Car A,S1,500.000,9.633,22.222,,finished"
}

test "the download starts from a car's top speed, if the entry is above that" {
  rows = download(open_design(hot_kart()))[1..]
  expect rows[0].starts_with("Car A,S1,0.000,0.000,36.111,")
  expect rows.all(row => row.ends_with(",too_fast"))
}

test "the download has braking that fades with the downforce" {
  // At the limit, v² = 282.53 / (1 − 0.10298), where the grip is 1.7837 g.
  rows = download(open_design(formula_hairpin()))
  expect rows[290].ends_with(",-4.000,finished")
  expect rows[400].starts_with("Car A,S1,399.000,") and rows[400].ends_with(",-1.784,finished")
}

test "the download gives the gentlest braking as 0.000, with no sign" {
  // On ice, a car at the first corner's limit begins to brake at 0.0004 g.
  rows = download(open_design(Design {
    ..solo([left(200, 90), left(20, 90)], 80),
    car_a: Car { ..coupe, grip: 30 },
  }))

  expect rows.count(row => row.contains("-0.000")) == 0
  expect rows.any(row => row.contains(",-0.00"))
}

// The page wrote this before cars had downforce. Car A is the Formula car of that time.
const old_design = `{"pieces":[{"id":0,"shape":{"straight":400}},{"id":1,"shape":{"corner":{"side":"right","radius":18,"angle":90,"banking":0}}},{"id":2,"shape":{"straight":100}}],"entry":250,"car_a":{"grip":280,"brakes":280,"power":700,"mass":800,"top_speed":335},"car_b":{"grip":200,"brakes":200,"power":200,"mass":1000,"top_speed":180},"is_comparing":false}`

test "a link, a saved design and an earlier design that give no downforce open with none" {
  tab = open_tab("/")
  match each("link", "saved", "earlier") {
    "link" => tab.visit("/#{codec.base64_url(old_design)}")
    "saved" => {
      tab.store(:local, "design", old_design)
      tab.reload()
    }
    else => {
      tab.store(:local, "earlier", "[{old_design}]")
      tab.reload()
      tab.click("Earlier designs")
      tab.click(role(:menuitem, "Design 1: 3 pieces, 528 m, Custom, entered at 250 km/h"))
    }
  }

  expect headlines(tab)[0] == "9.290 s"
  expect splits(tab)[1].starts_with("Turn 1 | 90° right, r 18 m | 80.0 |")
  expect tab.value("Exit limit") == ""
  tab.click("Cars")
  expect tab.value("Model of Car A") == "" and tab.value("Downforce of Car A") == "0"
  expect tab.value("Grip of Car A") == "2.8"
}

// The page wrote this once cars had downforce, but before sections had exit limits.
const unlimited_design = `{"pieces":[{"id":0,"shape":{"straight":500}}],"entry":150,"car_a":{"grip":140,"brakes":130,"power":400,"mass":1250,"top_speed":300,"downforce":0},"car_b":{"grip":200,"brakes":200,"power":200,"mass":1000,"top_speed":180,"downforce":0},"is_comparing":false}`

test "a link that gives no exit limit opens with none, over a design that has one" {
  tab = open_design(Design { ..one_stop(), exit_limit: 60 })
  tab.visit("/#{codec.base64_url(unlimited_design)}")
  expect tab.value("Exit limit") == "" and headlines(tab)[0] == "8.398 s"
  tab.click("Earlier designs")
  tab.click(
    role(:menuitem, "Design 1: 2 pieces, 579 m, Custom, entered at 252 km/h, exit limit 60 km/h")
  )
  expect tab.value("Exit limit") == "60"
}
