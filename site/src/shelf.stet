// The earlier designs, as they're saved in the browser. Tabs can't lock its storage, so each design
// has a key of its own, which is written once and never by another tab.
import json
import page
import storage
import ./design { Design }
import ./earlier

const prefix = "earlier/"

// The page used to save them all as one list, which is now only read.
live old_list = storage.slot("earlier", List<Design>())
live other_tabs = storage.watch(prefix, on.outside_change: @stored = read_stored())

var stored = read_stored()

// Those that the browser wouldn't save. They're tried again whenever one is kept.
var waiting = List<Design>()

live saved = earlier.each_once(@old_list.value + @stored)
pub live designs = earlier.each_once(@saved + @waiting)

// Whether it would still be listed after a reload.
pub fn is_saved(kept: Design) -> Bool { @saved.has(kept) }

fn keys() -> List<Text> { Storage.keys(:local).filter(key => key.starts_with(prefix)) }

fn read_stored() -> List<Design> {
  keys().filter_map(key => json.try_decode<Design>(try Storage.get(:local, key)))
}

// Keys are sorted, so the count puts a design after all that this tab has seen.
fn new_key() -> Text { "{prefix}{keys().size.zero_pad(6)}/{page.uuid()}" }

pub fn keep(kept: Design) {
  if not earlier.is_worth_keeping(kept) { return }
  @stored = read_stored()
  earlier.keep(edit @waiting, kept)
  while @waiting.first() is some(next) {
    if not is_saved(next) {
      if not Storage.set(:local, new_key(), json.encode(next)) { return }
      @stored.push(next)
    }

    _ = @waiting.remove(0)
  }
}
