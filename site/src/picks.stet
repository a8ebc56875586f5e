// Which car is shown, and which piece is picked. Each tab has its own, and neither is saved.
import ./design { PieceId, Seat }
import ./workbench

var chosen_seat = Seat.a
var chosen_piece: PieceId? = none

// The map, the braking points and the table's speeds are about one car at a time.
pub live seat = if workbench.current.is_comparing { @chosen_seat } else { Seat.a }
pub live run = workbench.run_of(@seat)
pub live zones = workbench.zones_of(@seat)

// The position of the piece that's being edited.
pub live piece: Size? = if @chosen_piece is some(id) {
  workbench.current.position_of(id)
} else {
  none
}

pub fn show(which: Seat) { @chosen_seat = which }

pub fn select(id: PieceId?) { @chosen_piece = id }

pub fn reset() { (@chosen_seat, @chosen_piece) = (:a, none) }
