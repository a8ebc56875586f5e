// Opening designs when the browser won't save. test/storage.mjs fills Chromium's real storage.
import test_tabs { open_tab }
import ./page_helpers { earlier_entries, enter, open_design, solo }
import ./portable

with test_tabs

const says_kept = "Opened the link's design. Yours is under Earlier designs."

fn seven_pieces() -> Design { solo(List.filled(7, :straight(10)), 99) }

fn link_to(shared: Design) -> Text { "/#{portable.to_fragment(shared)}" }

test "with the storage full, a link opens, and the page doesn't say that the saved design is kept" {
  tab = open_design(seven_pieces())
  tab.set_storage_full(true)
  tab.visit(link_to(solo([:straight(300)], 51)))
  expect tab.is_visible("Entered at 51 km/h") and not tab.is_visible(says_kept)
  tab.reload()
  expect tab.is_visible("Entered at 99 km/h")
}

test "once there's room again, an edit to the link's design keeps the one that it overwrites" {
  tab = open_design(seven_pieces())
  tab.set_storage_full(true)
  tab.visit(link_to(solo([:straight(300)], 51)))
  tab.set_storage_full(false)
  enter(tab, "Entry speed", "52")
  later = open_tab("/")
  expect later.is_visible("Entered at 52 km/h") and earlier_entries(later).has(99)
}
