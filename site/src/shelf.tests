// Opening designs when the browser won't save. test/storage.mjs fills Chromium's real storage.
import json
import random
import test_tabs { BrowserTab, open_tab, role, wait }
import ./design { Design }
import ./page_helpers {
  driving, earlier_entries, earlier_labels, enter, link_to, open_design, pick, saved, solo,
}
import ./presets { Example }
import ./units { Kmh }

with test_tabs

const says_kept = "Opened the link's design. Yours is under Earlier designs."

fn seven_pieces() -> Design { solo(List.filled(7, :straight(10)), 99) }

test "with the storage full, a link opens, and the page doesn't say that the saved design is kept" {
  tab = open_design(seven_pieces())
  tab.set_storage_full(true)
  tab.visit(link_to(solo([:straight(300)], 51)))
  expect tab.is_visible("Entered at 51 km/h") and not tab.is_visible(says_kept)
  expect tab.has_text(role(:alert), "This design couldn't be saved on this device")
  expect earlier_labels(tab).map(label => label.ends_with("Not saved")) == [true, true]
  tab.reload()
  expect tab.is_visible("Entered at 99 km/h") and tab.count(role(:alert)) == 0
}

test "once there's room again, an edit to the link's design keeps the one that it overwrites" {
  tab = open_design(seven_pieces())
  tab.set_storage_full(true)
  tab.visit(link_to(solo([:straight(300)], 51)))
  tab.set_storage_full(false)
  enter(tab, "Entry speed", "52")
  later = open_tab("/")
  expect later.is_visible("Entered at 52 km/h") and earlier_entries(later).has(99)
}

test "after Undo has taken a link back, the saved design can be edited as before" {
  tab = open_design(seven_pieces())
  tab.set_storage_full(true)
  tab.visit(link_to(solo([:straight(300)], 51)))
  tab.click("Undo")
  tab.set_storage_full(false)
  enter(tab, "Entry speed", "98")
  expect saved(tab) == Design { ..seven_pieces(), entry: 98 } and tab.count(role(:alert)) == 0
}

test "a tab that missed another's save keeps that design before it opens one" {
  tab = open_design(seven_pieces())
  tab.store(:local, "design", json.encode(solo([:straight(5)], 77)), is_heard: false)
  pick(tab, "Examples", Example.blank.label)
  expect earlier_entries(open_tab("/")) == [77, 99]
}

test "if nothing was ever saved, designs still open, and those replaced are listed until a reload" {
  tab = open_tab("/")
  tab.set_storage_full(true)
  enter(tab, "Entry speed", "99")
  pick(tab, "Examples", Example.blank.label)
  tab.visit(link_to(solo([:straight(300)], 51)))
  expect tab.is_visible("Entered at 51 km/h") and earlier_entries(tab) == [51, 99]
  pick(tab, "Earlier designs", earlier_labels(tab)[1])
  expect tab.is_visible("Entered at 99 km/h")
  expect tab.is_visible("Your changes couldn't be saved on this device.")
}

test "an earlier design that can't be read is left out without a word, and the rest are listed" {
  tab = open_tab("/")
  for entry in [99, 51, 52] { tab.visit(link_to(driving(:gt, entry, [:straight(300)]))) }
  expect earlier_entries(tab) == [52, 51, 99]
  second = tab.stored_keys(:local).filter(key => key.starts_with(prefix)).sorted()[1]
  text = tab.stored(:local, second) else never
  tab.store(:local, second, text.replace(`"entry":51`, `"entry":901`))
  tab.reload()
  expect earlier_labels(tab) == [
    "Design 2: 1 piece, 300 m, GT racer, entered at 52 km/h",
    "Design 1: 1 piece, 300 m, GT racer, entered at 99 km/h",
  ]
  expect tab.count(role(:alert)) == 0 and not tab.screen().contains("couldn't")
}

type Step = link | example | earlier | edit_entry | undo | redo

// No two steps give the same entry speed, and no two links the same road.
fn take_step(tab: BrowserTab, step: Step, number: Kmh) {
  match step {
    :link => tab.visit(link_to(solo([:straight(1 + number)], number), at: "/?"))
    :example => pick(tab, "Examples", Example.blank.label)
    :earlier => pick(tab, "Earlier designs", earlier_labels(tab).last() else never)
    :edit_entry => enter(tab, "Entry speed", "{number}")
    :undo => if tab.is_enabled("Undo") { tab.click("Undo") }
    :redo => if tab.is_enabled("Redo") { tab.click("Redo") }
  }
}

fn stored_entries(tab: BrowserTab) -> List<Int> {
  keys = tab.stored_keys(:local).filter(key => key.starts_with(prefix))
  keys.map(key => Int(json.decode<Design>(tab.stored(:local, key) else never).entry))
}

test "whenever saves fail, only its own edits overwrite a saved design that isn't kept" {
  set_time_limit(120s)

  var rng = random.new(u32(each(0..12)))
  tab = open_design(solo([:straight(50)], 99))

  // A link leaves the tab at this address. From any other, the next would load the page afresh.
  tab.visit("/?")
  take_step(tab, :link, 98)

  // Each round saves an edit, opens a design with the storage full, and goes on from there.
  for round in 0..4 {
    var steps: List<(Step, Bool)> = [(:edit_entry, false), (Step.all[rng.below(3)], true)]
    for _ in 0..3 {
      steps.push((Step.all[[0, 1, 2, 3, 4, 4, 5, 5][rng.below(8)]], rng.below(3) == 0))
    }

    for i, (step, is_full) in steps {
      (before, shown) = (saved(tab), tab.value("Entry speed").to_int() else never)
      tab.set_storage_full(is_full)
      take_step(tab, step, 5 * round + i)
      is_edited = step is :edit_entry | :undo | :redo and saved(tab).pieces == before.pieces
      is_kept = stored_entries(tab).has(before.entry) or before == Example.blank.design()
      expect saved(tab) == before or is_edited or is_kept
      expect not tab.is_visible(says_kept) or stored_entries(tab).has(shown)

      // The toast goes meanwhile.
      wait(10s)
    }

    listed = earlier_labels(tab).filter(label => not label.ends_with("Not saved"))
    tab.reload()
    expect earlier_labels(tab) == listed and listed.size == stored_entries(tab).size
  }
}
