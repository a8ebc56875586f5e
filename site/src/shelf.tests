// Opening designs when the browser won't save. test/storage.mjs fills Chromium's real storage.
import random
import test_tabs { BrowserTab, open_tab, wait }
import ./page_helpers { earlier_entries, earlier_labels, enter, open_design, pick, saved, solo }
import ./portable
import ./presets { Example }

with test_tabs

const says_kept = "Opened the link's design. Yours is under Earlier designs."

fn seven_pieces() -> Design { solo(List.filled(7, :straight(10)), 99) }

fn link_to(shared: Design) -> Text { "/#{portable.to_fragment(shared)}" }

test "with the storage full, a link opens, and the page doesn't say that the saved design is kept" {
  tab = open_design(seven_pieces())
  tab.set_storage_full(true)
  tab.visit(link_to(solo([:straight(300)], 51)))
  expect tab.is_visible("Entered at 51 km/h") and not tab.is_visible(says_kept)
  tab.reload()
  expect tab.is_visible("Entered at 99 km/h")
}

test "once there's room again, an edit to the link's design keeps the one that it overwrites" {
  tab = open_design(seven_pieces())
  tab.set_storage_full(true)
  tab.visit(link_to(solo([:straight(300)], 51)))
  tab.set_storage_full(false)
  enter(tab, "Entry speed", "52")
  later = open_tab("/")
  expect later.is_visible("Entered at 52 km/h") and earlier_entries(later).has(99)
}

fn entry_of(tab: BrowserTab) -> Int { tab.value("Entry speed").to_int() else never }

// Takes a drawn step, and returns whether it opened a design. No two steps give the same entry
// speed, and no two links the same road.
fn take_step(tab: BrowserTab, step: Int, edit rng: random.Rng) -> Bool {
  (labels, entries) = (earlier_labels(tab), earlier_entries(tab))
  match rng.below(10) {
    0 | 1 => {
      tab.visit(link_to(solo([:straight(1 + step)], step)))
      expect entry_of(tab) == step
      return true
    }
    2 => {
      pick(tab, "Examples", Example.blank.label)
      expect entry_of(tab) == 100
      return true
    }
    3 if not labels.is_empty() => {
      chosen = rng.below(labels.size)
      pick(tab, "Earlier designs", labels[chosen])
      expect entry_of(tab) == entries[chosen]
      return true
    }
    4 | 5 => if tab.is_enabled("Undo") { tab.click("Undo") }
    6 | 7 if tab.is_enabled("Redo") => tab.click("Redo")
    else => enter(tab, "Entry speed", "{step}")
  }

  false
}

test "whenever saves fail, only its own edits overwrite a saved design that isn't kept" {
  set_time_limit(120s)

  var rng = random.new(u32(each(0..6)))
  tab = open_design(solo([:straight(50)], 99))
  for step in 0..20 {
    if rng.below(8) == 0 { tab.reload() }
    (before, shown) = (saved(tab), entry_of(tab))
    tab.set_storage_full(rng.below(2) == 0)
    has_opened = take_step(tab, step, edit rng)

    // A new tab knows only what has really been saved.
    witness = open_tab("/")
    kept = earlier_entries(witness)
    witness.close()
    is_edited = not has_opened and saved(tab).pieces == before.pieces
    expect saved(tab) == before or is_edited or kept.has(before.entry) or before.entry == 100
    expect not tab.is_visible(says_kept) or kept.has(shown)
    expect earlier_labels(tab).count(label => not label.ends_with("Not saved")) == kept.size

    // The toast goes meanwhile.
    wait(10s)
  }
}
