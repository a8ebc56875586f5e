import test_tabs { open_tab }
import ./page_helpers { duel, enter, headlines, one_stop, open_design }

with test_tabs

test "a link opens the same design in another browser, and only once" {
  tab = open_design(one_stop())
  tab.click("Share")
  tab.click("Copy a link")
  (_, some(fragment)) = (tab.copied() else "").cut('#') else panic("the link has no design")
  friend = open_tab("/#{fragment}", browser: "friend")
  expect headlines(friend) == headlines(tab)
  enter(friend, "Entry speed", "99")
  friend.reload()
  expect friend.value("Entry speed") == "99"
}

test "Undo brings back the design that a link replaced" {
  tab = open_design(one_stop())
  tab.visit("/#{portable.to_fragment(duel())}")
  expect headlines(tab)[0] == "14.337 s"
  tab.click("Undo")
  expect headlines(tab)[0] == "12.356 s"
}

test "a link that was cut short changes nothing" {
  tab = open_design(one_stop())
  tab.visit("/#{portable.to_fragment(duel()).first_bytes(80)}")
  expect tab.is_visible("That link is damaged or cut short, so it wasn't opened.")
  expect headlines(tab)[0] == "12.356 s"
}

test "the download has a row for each point of each car's run" {
  tab = open_design(duel())
  tab.click("Share")
  tab.click("Download the trace as CSV")
  rows = tab.downloads()[0].text().lines()
  expect rows.size == 1 + 2 * 580
  expect rows[101] == "Car A,S1,100.000,2.000,50.000,0.000"
  expect rows[580] == "Car A,T1,578.540,14.337,22.147,"
  expect rows[1160] == "Car B,T1,578.540,12.685,31.321,"
}
