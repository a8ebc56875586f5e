import test_tabs { open_tab, role }
import ./page_helpers { duel, headlines, one_stop, open_design }
import ./portable

with test_tabs

test "a look at someone's link in another tab doesn't cost the designer his own design" {
  tab = open_design(one_stop())
  other = open_tab("/#{portable.to_fragment(duel())}")
  other.close()
  expect headlines(tab)[0] == "14.337 s" and tab.is_visible("Earlier designs")
  tab.click("Earlier designs")
  tab.click(role(:menuitem, "Design 1: 2 pieces, 579 m, entered at 252 km/h"))
  expect headlines(tab)[0] == "12.356 s"
}
