// The design that's open, which is saved in the browser, and the runs that follow from it.
import storage
import extra/undo
import ./braking
import ./design { Design, PieceId, Seat }
import ./presets { Example }
import ./run { Run }
import ./shelf

var history = undo.History<Design>.new()

live store =
  storage.slot("design", Example.quick_pair.design(), on.outside_change: @history.clear())

var is_amending = false
var chosen_seat = Seat.a
var chosen_piece: PieceId? = none

pub live current = @store.value
pub live shapes = @current.shapes()
pub live names = design.names(@shapes)

pub live run_a = @current.run(:a)
pub live run_b: Run? = if @current.is_comparing { @current.run(:b) } else { none }

pub live seats: List<Seat> = if @current.is_comparing { [:a, :b] } else { [:a] }
pub live runs = @seats.map(which => run_of(which))
pub live length = @run_a.positions[@run_a.steps.size]

// The map, the braking points and the table's speeds are about one car at a time.
pub live seat = if @current.is_comparing { @chosen_seat } else { Seat.a }
pub live shown = run_of(@seat)
pub live zones = braking.zones(@shown)

// How much longer car B takes than car A, if both get through.
pub live gaps = if @run_a.times() is some(a) { @run_b?.times()?.behind(a) } else { none }

// The position of the piece that's being edited.
pub live selected: Size? = if @chosen_piece is some(id) { @current.position_of(id) } else { none }

pub live can_undo = @history.can_undo()
pub live can_redo = @history.can_redo()

pub fn run_of(which: Seat) -> Run {
  if which is :b and @run_b is some(run) { run } else { @run_a }
}

pub fn span_of(piece: Size) -> (F64, F64) {
  (@run_a.positions[@run_a.start_of(piece)], @run_a.positions[@run_a.start_of(piece + 1)])
}

pub fn show(which: Seat) { @chosen_seat = which }

pub fn select(id: PieceId?) { @chosen_piece = id }

pub fn replace_with(next: Design) {
  if next == @current { return }

  // Straight after an Undo, there's no step left to amend.
  if not @is_amending or @history.can_redo() { @history.record(@current) }
  @store.set(next)
}

pub fn change(make: fn(edit Design)) {
  var next = copy @current
  make(edit next)
  replace_with(next)
}

// Makes a change as part of the latest step, so that one Undo takes back both.
pub fn amend(make: fn()) {
  @is_amending = true
  make()
  @is_amending = false
}

// Every tab shares the one open design, so the one that this replaces is kept first. The new one is
// kept too, since another tab may be replacing it at this moment, and won't have heard of it.
pub fn open(next: Design) {
  if next != @current {
    shelf.keep(@current)
    shelf.keep(next)
  }

  replace_with(next)
  (@chosen_seat, @chosen_piece) = (:a, none)
}

pub fn undo() {
  var earlier = copy @current
  if @history.undo(edit earlier) { @store.set(earlier) }
}

pub fn redo() {
  var later = copy @current
  if @history.redo(edit later) { @store.set(later) }
}
