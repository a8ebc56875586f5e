// All that's saved in the browser: the open design, which every tab shares, and the earlier
// designs. To keep a design is to save it as an earlier one. No design is lost, because:
// - `keep_both` keeps the design that's replaced and the one that opens.
// - `save` lets only its own edits overwrite a saved design that isn't kept.
// - `keep` gives each design a key of its own, which is written once and never by another tab.
import json
import page
import storage
import ./design { Design }
import ./earlier
import ./editing
import ./presets { Example }

// `opening` is new each time that a design is opened, and stays the same through its edits. By it,
// a tab tells another's edit from another design.
pub data Version { design: Design, opening: Text }

const earlier_prefix = "earlier/"

// The saved version has a slot for each field.
live design_slot =
  storage.slot("design", Example.quick_pair.design(), on.outside_change: editing.forget_history())

live opening_slot = storage.slot("opening", "", shows_notice: false)
live saved = Version { design: @design_slot.value, opening: @opening_slot.value }

// The open version, for as long as saving it would overwrite a design that couldn't be kept.
var held_back: Version? = none

// The page used to keep all the earlier designs as one list, which is now only read.
live old_list = storage.slot("earlier", List<Design>())
live other_tabs = storage.watch(earlier_prefix, on.outside_change: @stored = read_stored())
var stored = read_stored()
live kept = earlier.each_once(@old_list.value + @stored)

// The earlier designs that the browser wouldn't save. `keep` tries them again, oldest first.
var waiting = List<Design>()

pub live current = @held_back else @saved
pub live is_held_back = @held_back is not none
pub live earlier_designs = earlier.each_once(@kept + @waiting)

// Whether it would still be among the earlier designs after a reload.
pub fn is_kept(it: Design) -> Bool { @kept.has(it) }

// Keeps the open design, which `next` is about to replace. It keeps `next` too, since another tab
// may be replacing that at this moment, and won't have heard of it.
pub fn keep_both(next: Design) {
  if next == @current.design { return }
  keep(@current.design)
  keep(next)
}

// Makes `next` the open version, and saves it unless that would lose a design.
pub fn save(next: Version) {
  if next.opening == @saved.opening or make_way_for(next.design) {
    @held_back = none
    @design_slot.set(next.design)
    if next.opening != @saved.opening { @opening_slot.set(next.opening) }
  } else {
    @held_back = next
  }
}

// Keeps the saved design, and returns whether `next` can then take its place with nothing lost.
fn make_way_for(next: Design) -> Bool {
  // The slot's value won't do after a save that failed, or one that this tab hasn't heard of.
  replaced = json.try_decode<Design>(Storage.get(:local, "design") else "") else return true
  if replaced == next or not is_worth_keeping(replaced) { return true }
  keep(replaced)
  is_kept(replaced)
}

// An example that hasn't been changed can be opened again anyway.
fn is_worth_keeping(it: Design) -> Bool { not Example.all.any(example => example.design() == it) }

fn keep(it: Design) {
  if not is_worth_keeping(it) { return }
  @stored = read_stored()
  earlier.add_once(edit @waiting, it)
  while @waiting.first() is some(next) {
    if not is_kept(next) {
      if not Storage.set(:local, new_key(), json.encode(next)) { return }
      @stored.push(next)
    }

    _ = @waiting.remove(0)
  }
}

fn keys() -> List<Text> {
  Storage.keys(:local).filter(key => key.starts_with(earlier_prefix))
}

fn read_stored() -> List<Design> {
  keys().filter_map(key => json.try_decode<Design>(try Storage.get(:local, key)))
}

// Keys are sorted, so the count puts a design after all that this tab has seen.
fn new_key() -> Text { "{earlier_prefix}{keys().size.zero_pad(6)}/{page.uuid()}" }
