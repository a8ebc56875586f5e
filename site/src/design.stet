// All that the designer has entered, and the changes that he can make to it.
import json { Json }
import ./car { Car }
import ./run { Run }
import ./track { Banking, Corner, ExitLimit, Length, Radius, Shape, Side, Target, max_pieces }
import ./units { Kmh, squared }

pub type PieceId = Int where 0 <= it < max_pieces
pub data Piece { key id: PieceId, shape: Shape }

pub table Seat | label: Str {
  a            | "Car A"
  b            | "Car B"
}

pub data Design {
  pieces: List<Piece>,
  entry: Kmh,
  exit_limit: ExitLimit? = none,
  car_a: Car,
  car_b: Car,
  is_comparing: Bool,
} where 1 <= pieces.size <= max_pieces and have_distinct_ids(pieces)

pub Design is Json

fn have_distinct_ids(pieces: [Piece]) -> Bool {
  pieces.all(piece => pieces.count(other => other.id == piece.id) == 1)
}

pub fn numbered(shapes: [Shape]) -> List<Piece> {
  List.filled_by(shapes.size, id => Piece { id, shape: shapes[id] })
}

pub fn Design.shapes(self) -> List<Shape> { @pieces.map(piece => piece.shape) }

pub fn Design.car(self, seat: Seat) -> Car {
  if seat is :a { @car_a } else { @car_b }
}

pub fn Design.run(self, seat: Seat) -> Run {
  claim result.shapes == @shapes() and result.car == @car(seat) and result.exit_limit == @exit_limit
  claim result.speeds[0] == squared(min(@entry, @car(seat).top_speed))

  Run(@shapes(), @car(seat), @entry, exit_limit: @exit_limit)
}

pub fn Design.set_car(edit self, seat: Seat, car: Car) {
  if seat is :a { @car_a = car } else { @car_b = car }
}

pub fn Design.position_of(self, id: PieceId) -> Size? { @pieces.find_where(it => it.id == id) }

// The id for a new piece, or none if the section is full.
pub fn Design.free_id(self) -> PieceId? {
  for id in 0..max_pieces {
    if @position_of(id) is none { return id }
  }

  none
}

// Does nothing if the section is full.
pub fn Design.insert(edit self, position: Size, shape: Shape) {
  id = @free_id() else return
  @pieces.insert(position, Piece { id, shape })
}

// The last piece stays, since a section of nothing has nothing to show.
pub fn Design.remove(edit self, id: PieceId) {
  if @pieces.size > 1 and @position_of(id) is some(position) { _ = @pieces.remove(position) }
}

pub fn Design.reshape(edit self, id: PieceId, shape: Shape) {
  if @position_of(id) is some(position) { @pieces[position].shape = shape }
}

pub fn Design.move(edit self, id: PieceId, to: Size) {
  from = @position_of(id) else return
  var pieces = copy @pieces
  piece = pieces.remove(from)
  pieces.insert(min(to, pieces.size), piece)
  @pieces = pieces
}

// A corner to add at the end. It bends the other way from the last, so the road doesn't curl up.
pub fn Design.next_corner(self, radius: Radius, banking: Banking) -> Shape {
  last = @pieces.last_where(piece => piece.shape is :corner(_))?.shape
  side: Side = if last is some(:corner(Corner { side: :right, .. })) { :left } else { :right }
  :corner(Corner { side, radius, angle: 60, banking })
}

// The design with more straight road at its start, or none if there's no room for that.
pub fn Design.with_run_up(self, meters: Int) -> Design? {
  var longer = self
  if @pieces[0].shape is :straight(length) and Length.of(length + meters) is some(extended) {
    longer.reshape(@pieces[0].id, :straight(extended))
  } else {
    if @free_id() is none { return none }
    longer.insert(0, :straight(try Length.of(meters)))
  }

  longer
}

// Straights and corners are numbered separately, as on a circuit's map.
pub data Name { long: Text, short: Text }

pub fn names(shapes: [Shape]) -> List<Name> {
  List.filled_by(shapes.size, i => {
    turns = shapes[..=i].count(shape => shape is :corner(_))
    straights = i + 1 - turns
    match shapes[i] {
      :corner(_) => Name { long: "Turn {turns}", short: "T{turns}" }
      :straight(_) => Name { long: "Straight {straights}", short: "S{straights}" }
    }
  })
}

// A target as a place on the road, as the cause of something, and on the map. `limit_is` leads up
// to its highest speed.
pub data TargetWords { place: Text, cause: Text, short: Text, limit_is: Text }

pub fn words_for(target: Target, pieces: [Name]) -> TargetWords {
  match target {
    :turn(piece) => {
      name = pieces[piece]
      TargetWords {
        place: name.long,
        cause: name.long,
        short: name.short,
        limit_is: "its grip holds",
      }
    }
    :exit => TargetWords {
      place: "the exit",
      cause: "The exit limit",
      short: "exit",
      limit_is: "the limit is",
    }
  }
}
