// That no design is lost. test/storage.mjs tries the same on Chromium's real storage.
import json
import random
import test_tabs { BrowserTab, open_blank_tab, open_tab, role, wait }
import ./design { Design }
import ./page_helpers {
  driving, duel, earlier_entries, earlier_labels, enter, headlines, link_to, one_stop, open_design,
  pick, saved, solo,
}
import ./presets { Example }
import ./units { Kmh }

with test_tabs

const says_kept = "Opened the link's design. Yours is under Earlier designs."

test "a look at someone's link in another tab doesn't cost the designer his own design" {
  tab = open_design(one_stop())
  other = open_tab(link_to(duel()))
  expect other.is_visible(says_kept)
  other.close()
  expect headlines(tab)[0] == "14.337 s" and tab.is_visible("Earlier designs")
  tab.click("Earlier designs")
  tab.click(role(:menuitem, "Design 1: 2 pieces, 579 m, Custom, entered at 252 km/h"))
  expect headlines(tab)[0] == "12.356 s"
}

// Puts another design in place of the open one, in any of the ways that the page has.
fn replace_somehow(tab: BrowserTab, edit rng: random.Rng) {
  link = link_to(solo([:straight(10 + rng.below(3))], 50))
  labels = earlier_labels(tab)
  match rng.below(if labels.is_empty() { 3 } else { 4 }) {
    0 => tab.visit(link)
    1 => open_tab(link).close()
    2 => pick(tab, "Examples", Example.blank.label)
    else => pick(tab, "Earlier designs", labels[rng.below(labels.size)])
  }
}

test "every design that was replaced can be opened again, on another day" {
  set_time_limit(120s)

  var rng = random.new(u32(each(0..6))), replaced = List<Design>()
  tab = open_design(solo([:straight(5)], 50))
  for _ in 0..8 {
    if rng.below(2) == 0 { enter(tab, "Entry speed", "{rng.below(100)}") }
    replaced.push(saved(tab))
    replace_somehow(tab, edit rng)
    match rng.below(4) {
      0 => tab.reload()
      1 => tab.press("ctrl+z")
      else => {}
    }
  }

  tab.close()
  later = open_tab("/")
  var found: List<Design> = [saved(later), Example.blank.design()]
  for label in earlier_labels(later) {
    pick(later, "Earlier designs", label)
    found.push(saved(later))
  }

  for it in replaced { expect found.has(it) }
}

fn everything_stored(tab: BrowserTab) -> List<(Text, Text?)> {
  tab.stored_keys(:local).map(key => (key, tab.stored(:local, key)))
}

// What a tab writes as it opens a link, if it hears nothing from the other tabs meanwhile.
fn writes_for_link(stored: [(Text, Text?)], shared: Design) -> List<(Text, Text?)> {
  tab = open_blank_tab(browser: "for {shared.entry}")
  for (key, text) in stored { tab.store(:local, key, text) }
  tab.visit(link_to(shared))
  writes = everything_stored(tab).filter(it => not stored.has(it))
  tab.close()
  writes
}

test "links that open at once lose no design, in whatever order their writes land" {
  set_time_limit(120s)

  var rng = random.new(u32(each(0..4))), entries: List<Int> = [10, 99]
  tab = open_design(solo([:straight(5)], 99))

  // The page used to save its earlier designs as one list.
  tab.store(:local, "earlier", json.encode([solo([:straight(5)], 10)]))
  for round in 0..2 {
    before = earlier_entries(tab)
    var writes = List<(Text, Text?)>()
    for i in 0..2 + rng.below(3) {
      entry = 50 + 10 * round + i
      entries.push(entry)
      writes.extend(writes_for_link(everything_stored(tab), solo([:straight(5)], entry)))
    }

    rng.shuffle(edit writes)
    for (key, text) in writes { tab.store(:local, key, text) }
    if rng.below(2) == 0 { tab.reload() }
    listed = earlier_entries(tab)
    expect Set.of(listed + [Int(saved(tab).entry)]).keys().sorted() == entries.sorted()

    // None is listed twice, and those that were there keep their numbers.
    expect Set.of(listed).size == listed.size and listed.ends_with(before)
  }
}

fn seven_pieces() -> Design { solo(List.filled(7, :straight(10)), 99) }

test "with the storage full, a link opens, and the page doesn't say that the saved design is kept" {
  tab = open_design(seven_pieces())
  tab.set_storage_full(true)
  tab.visit(link_to(solo([:straight(300)], 51)))
  expect tab.is_visible("Entered at 51 km/h") and not tab.is_visible(says_kept)
  expect tab.has_text(role(:alert), "This design couldn't be saved on this device")
  expect earlier_labels(tab).map(label => label.ends_with("Not saved")) == [true, true]
  tab.reload()
  expect tab.is_visible("Entered at 99 km/h") and tab.count(role(:alert)) == 0
}

test "once there's room again, an edit to the link's design keeps the one that it overwrites" {
  tab = open_design(seven_pieces())
  tab.set_storage_full(true)
  tab.visit(link_to(solo([:straight(300)], 51)))
  tab.set_storage_full(false)
  enter(tab, "Entry speed", "52")
  later = open_tab("/")
  expect later.is_visible("Entered at 52 km/h") and earlier_entries(later).has(99)
}

test "after Undo has taken a link back, the saved design can be edited as before" {
  tab = open_design(seven_pieces())
  tab.set_storage_full(true)
  tab.visit(link_to(solo([:straight(300)], 51)))
  tab.click("Undo")
  tab.set_storage_full(false)
  enter(tab, "Entry speed", "98")
  expect saved(tab) == Design { ..seven_pieces(), entry: 98 } and tab.count(role(:alert)) == 0
}

test "a tab that missed another's save keeps that design before it opens one" {
  tab = open_design(seven_pieces())
  tab.store(:local, "design", json.encode(solo([:straight(5)], 77)), is_heard: false)
  pick(tab, "Examples", Example.blank.label)
  expect earlier_entries(open_tab("/")) == [77, 99]
}

test "if nothing was ever saved, designs still open, and those replaced are listed until a reload" {
  tab = open_tab("/")
  tab.set_storage_full(true)
  enter(tab, "Entry speed", "99")
  pick(tab, "Examples", Example.blank.label)
  tab.visit(link_to(solo([:straight(300)], 51)))
  expect tab.is_visible("Entered at 51 km/h") and earlier_entries(tab) == [51, 99]
  pick(tab, "Earlier designs", earlier_labels(tab)[1])
  expect tab.is_visible("Entered at 99 km/h")
  expect tab.is_visible("Your changes couldn't be saved on this device.")
}

test "a damaged save gives the first example" {
  tab = open_tab("/")
  first = headlines(tab)
  tab.store(:local, "design", `{"pieces":[]}`)
  tab.reload()
  expect headlines(tab) == first
}

test "an earlier design that can't be read is left out without a word, and the rest are listed" {
  tab = open_tab("/")
  for entry in [99, 51, 52] { tab.visit(link_to(driving(:gt, entry, [:straight(300)]))) }
  expect earlier_entries(tab) == [52, 51, 99]
  second = tab.stored_keys(:local).filter(key => key.starts_with(earlier_prefix)).sorted()[1]
  text = tab.stored(:local, second) else never
  tab.store(:local, second, text.replace(`"entry":51`, `"entry":901`))
  tab.reload()
  expect earlier_labels(tab) == [
    "Design 2: 1 piece, 300 m, GT racer, entered at 52 km/h",
    "Design 1: 1 piece, 300 m, GT racer, entered at 99 km/h",
  ]
  expect tab.count(role(:alert)) == 0 and not tab.screen().contains("couldn't")
}

type Step = link | example | earlier | edit_entry | undo | redo

// No two steps give the same entry speed, and no two links the same road.
fn take_step(tab: BrowserTab, step: Step, number: Kmh) {
  match step {
    :link => tab.visit(link_to(solo([:straight(1 + number)], number), at: "/?"))
    :example => pick(tab, "Examples", Example.blank.label)
    :earlier => pick(tab, "Earlier designs", earlier_labels(tab).last() else never)
    :edit_entry => enter(tab, "Entry speed", "{number}")
    :undo => if tab.is_enabled("Undo") { tab.click("Undo") }
    :redo => if tab.is_enabled("Redo") { tab.click("Redo") }
  }
}

fn stored_entries(tab: BrowserTab) -> List<Int> {
  keys = tab.stored_keys(:local).filter(key => key.starts_with(earlier_prefix))
  keys.map(key => Int(json.decode<Design>(tab.stored(:local, key) else never).entry))
}

test "whenever saves fail, only its own edits overwrite a saved design that isn't kept" {
  set_time_limit(120s)

  var rng = random.new(u32(each(0..12)))
  tab = open_design(solo([:straight(50)], 99))

  // A link leaves the tab at this address. From any other, the next would load the page afresh.
  tab.visit("/?")
  take_step(tab, :link, 98)

  // Each round saves an edit, opens a design with the storage full, and goes on from there.
  for round in 0..4 {
    var steps: List<(Step, Bool)> = [(:edit_entry, false), (Step.all[rng.below(3)], true)]
    for _ in 0..3 {
      steps.push((Step.all[[0, 1, 2, 3, 4, 4, 5, 5][rng.below(8)]], rng.below(3) == 0))
    }

    for i, (step, is_full) in steps {
      (before, shown) = (saved(tab), tab.value("Entry speed").to_int() else never)
      tab.set_storage_full(is_full)
      take_step(tab, step, 5 * round + i)
      is_edited = step is :edit_entry | :undo | :redo and saved(tab).pieces == before.pieces
      is_kept = stored_entries(tab).has(before.entry) or before == Example.blank.design()
      expect saved(tab) == before or is_edited or is_kept
      expect not tab.is_visible(says_kept) or stored_entries(tab).has(shown)

      // The toast goes meanwhile.
      wait(10s)
    }

    listed = earlier_labels(tab).filter(label => not label.ends_with("Not saved"))
    tab.reload()
    expect earlier_labels(tab) == listed and listed.size == stored_entries(tab).size
  }
}
