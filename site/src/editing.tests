// Undo and Redo.
import test_tabs { open_tab }
import ./page_helpers { duel, headlines, link_to, one_stop, open_design }

with test_tabs

test "opening an example can be undone and redone, and outlasts a reload" {
  tab = open_design(one_stop())
  expect tab.is_disabled("Undo")
  tab.click("Examples")
  tab.click("One straight, to start afresh")
  expect tab.is_visible("Entered at 100 km/h")
  tab.click("Undo")
  expect tab.is_visible("12.356 s")
  tab.click("Redo")
  tab.reload()
  expect tab.is_visible("Entered at 100 km/h")
}

test "Undo brings back the design that a link replaced" {
  tab = open_design(one_stop())
  tab.visit(link_to(duel()))
  expect headlines(tab)[0] == "14.337 s"
  tab.click("Undo")
  expect headlines(tab)[0] == "12.356 s"
}

test "Ctrl+Z undoes, and Ctrl+Shift+Z redoes" {
  tab = open_design(one_stop())
  tab.click("Add straight")
  tab.press("ctrl+z")
  expect tab.is_visible("579 m")
  tab.press("ctrl+shift+z")
  expect tab.is_visible("679 m")
}

test "a change in another tab shows here, and Undo can't erase it" {
  tab = open_design(one_stop())
  tab.click("Add straight")
  other = open_tab("/")
  other.click("Add straight")
  expect tab.is_visible("779 m") and tab.is_disabled("Undo")
}
