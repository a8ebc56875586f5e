import test_tabs { open_tab }
import ./car { Car }
import ./design { Design }
import ./helpers { coupe, left }
import ./page_helpers { download, duel, enter, headlines, hot_duel, one_stop, open_design, solo }

with test_tabs

test "a link opens the same design in another browser, and only once" {
  tab = open_design(one_stop())
  tab.click("Share")
  tab.click("Copy a link")
  (_, some(fragment)) = (tab.copied() else "").cut('#') else panic("the link has no design")
  friend = open_tab("/#{fragment}", browser: "friend")
  expect headlines(friend) == headlines(tab)
  enter(friend, "Entry speed", "99")
  friend.reload()
  expect friend.value("Entry speed") == "99"
}

test "Undo brings back the design that a link replaced" {
  tab = open_design(one_stop())
  tab.visit("/#{portable.to_fragment(duel())}")
  expect headlines(tab)[0] == "14.337 s"
  tab.click("Undo")
  expect headlines(tab)[0] == "12.356 s"
}

test "a link that was cut short changes nothing" {
  tab = open_design(one_stop())
  tab.visit("/#{portable.to_fragment(duel()).first_bytes(80)}")
  expect tab.is_visible("That link is damaged or cut short, so it wasn't opened.")
  expect headlines(tab)[0] == "12.356 s"
}

test "the download has a row for each point of each car's run" {
  rows = download(open_design(duel()))
  expect rows.size == 1 + 2 * 580
  expect rows[101] == "Car A,S1,100.000,2.000,50.000,0.000,finished"
  expect rows[580] == "Car A,T1,578.540,14.337,22.147,,finished"

  // The corner holds B at the root of 981, which is 31.3209 m/s, so 31.321 would be too fast.
  expect rows[1160] == "Car B,T1,578.540,12.685,31.320,,finished"
}

test "the download and the table round half a millisecond the same way" {
  // At 80 m/s, 3 m take 37.5 ms.
  tab = open_design(Design { ..solo([:straight(3)], 288), car_a: Car { ..coupe, top_speed: 288 } })
  expect headlines(tab)[0] == "0.038 s"
  expect download(tab).last() == "Car A,S1,3.000,0.038,80.000,,finished"
}

test "the download says when a car is too fast" {
  // Car A meets the corner at 50.357 m/s, where its grip holds 22.147. Car B gets through.
  rows = download(open_design(hot_duel()))
  expect rows[501] == "Car A,T1,500.000,6.193,50.357,,too_fast"
  expect rows[502].starts_with("Car B,S1,0.000,") and rows[502].ends_with(",finished")
}

test "the download gives the gentlest braking as 0.000, with no sign" {
  // On ice, a car at the first corner's limit begins to brake at 0.0004 g.
  rows = download(open_design(Design {
    ..solo([left(200, 90), left(20, 90)], 80),
    car_a: Car { ..coupe, grip: 30 },
  }))

  expect rows.count(row => row.contains("-0.000")) == 0
  expect rows.any(row => row.contains(",-0.00"))
}
