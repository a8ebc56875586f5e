// The design that's open, which is saved in the browser, and the runs that follow from it.
import json
import page
import storage
import extra/undo
import ./design { Design, PieceId, Seat }
import ./earlier
import ./presets { Example }
import ./run { Run }
import ./shelf
import ./yellow { JudgedZone }

// `opening` is new each time that a design is opened, and stays the same through its edits.
data Version { design: Design, opening: Text }

var history = undo.History<Version>.new()

live store =
  storage.slot("design", Example.quick_pair.design(), on.outside_change: @history.clear())

// The saved design's opening, by which a tab tells another's edit from another design.
live saved_opening = storage.slot("opening", "", shows_notice: false)

// The open design, for as long as saving it would overwrite another that couldn't be kept.
var held_back: Version? = none
live version = @held_back else Version { design: @store.value, opening: @saved_opening.value }

var times_opened = 0
var is_amending = false
var chosen_seat = Seat.a
var chosen_piece: PieceId? = none

pub live current = @version.design
pub live is_held_back = @held_back is not none

// It changes whenever a design opens, even the one that's open already, and never for an edit.
pub live latest_opening = (@version.opening, @times_opened)

pub live shapes = @current.shapes()
pub live names = design.names(@shapes)

pub live run_a = @current.run(:a)
pub live run_b: Run? = if @current.is_comparing { @current.run(:b) } else { none }

live zones_a = yellow.judge(@run_a)
live zones_b = @run_b.map(yellow.judge)

pub live seats: List<Seat> = if @current.is_comparing { [:a, :b] } else { [:a] }
pub live runs = @seats.map(which => run_of(which))
pub live length = @run_a.positions[@run_a.steps.size]

// The map, the braking points and the table's speeds are about one car at a time.
pub live seat = if @current.is_comparing { @chosen_seat } else { Seat.a }
pub live shown = run_of(@seat)
pub live zones = zones_of(@seat)

// How much longer car B takes than car A, if both get through.
pub live gaps = if @run_a.times() is some(a) { @run_b?.times()?.behind(a) } else { none }

// The position of the piece that's being edited.
pub live selected: Size? = if @chosen_piece is some(id) { @current.position_of(id) } else { none }

pub live can_undo = @history.can_undo()
pub live can_redo = @history.can_redo()

pub fn run_of(which: Seat) -> Run {
  if which is :b and @run_b is some(run) { run } else { @run_a }
}

pub fn zones_of(which: Seat) -> List<JudgedZone> {
  if which is :b and @zones_b is some(judged) { judged } else { @zones_a }
}

pub fn span_of(piece: Size) -> (F64, F64) {
  (@run_a.positions[@run_a.start_of(piece)], @run_a.positions[@run_a.end_of(piece)])
}

pub fn show(which: Seat) { @chosen_seat = which }

pub fn select(id: PieceId?) { @chosen_piece = id }

// Keeps the saved design, and returns whether `next` can then take its place with nothing lost.
fn make_way_for(next: Design) -> Bool {
  // The slot's value won't do after a save that failed, or one that this tab hasn't heard of.
  saved = json.try_decode<Design>(Storage.get(:local, "design") else "") else return true
  if saved == next or not earlier.is_worth_keeping(saved) { return true }
  shelf.keep(saved)
  shelf.is_saved(saved)
}

// Only its own edits may overwrite a saved design that isn't kept.
fn save(next: Version) {
  if next.opening == @saved_opening.value or make_way_for(next.design) {
    @held_back = none
    @store.set(next.design)
    if next.opening != @saved_opening.value { @saved_opening.set(next.opening) }
  } else {
    @held_back = next
  }
}

fn step_to(next: Version) {
  if next.design == @current { return }

  // Straight after an Undo, there's no step left to amend.
  if not @is_amending or @history.can_redo() { @history.record(@version) }
  save(next)
}

pub fn replace_with(next: Design) { step_to(Version { ..@version, design: next }) }

pub fn change(make: fn(edit Design)) {
  var next = copy @current
  make(edit next)
  replace_with(next)
}

// Makes a change as part of the latest step, so that one Undo takes back both.
pub fn amend(make: fn()) {
  @is_amending = true
  make()
  @is_amending = false
}

// Every tab shares the one open design, so the one that this replaces is kept first. The new one is
// kept too, since another tab may be replacing it at this moment, and won't have heard of it.
pub fn open(next: Design) {
  if next != @current {
    shelf.keep(@current)
    shelf.keep(next)
  }

  step_to(Version { design: next, opening: page.uuid() })
  @times_opened += 1
  (@chosen_seat, @chosen_piece) = (:a, none)
}

pub fn undo() {
  var previous = copy @version
  if @history.undo(edit previous) { save(previous) }
}

pub fn redo() {
  var later = copy @version
  if @history.redo(edit later) { save(later) }
}
