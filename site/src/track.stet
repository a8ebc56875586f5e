// The straights and corners that a section of track is made of.
import json { Json }
import ./units { max_kmh }

pub const max_pieces = 20
pub const max_length = 2000
pub const min_radius = 5
pub const max_radius = 1000

// Lengths and radii are in meters, and angles are in degrees.
pub type Length = Int where 1 <= it <= max_length
pub type Radius = Int where min_radius <= it <= max_radius
pub type Angle = Int where 5 <= it <= 270

// A corner with negative banking leans outward. Past -15°, the car with the least grip would slide
// off it at any speed.
pub type Banking = Int where -15 <= it <= 45

// The highest km/h at which a car may leave the last piece.
pub type ExitLimit = Int where 10 <= it <= max_kmh

pub type Side = left | right
pub data Corner { side: Side, radius: Radius, angle: Angle, banking: Banking = 0 }
pub type Shape = straight(Length) | corner(Corner)
pub Shape is Json

// What a car has to slow for. A turn is given by its position among the pieces, and the exit is the
// very end of the section.
pub type Target = turn(Size) | exit

pub fn Target.is_beyond(self, piece: Size) -> Bool {
  match self {
    :turn(own) => own > piece
    :exit => true
  }
}

pub fn Target.is_after(self, other: Target) -> Bool { other is :turn(piece) and @is_beyond(piece) }

pub type Millimeters = Int where 400 <= it <= 5_000_000

// The length along the middle of the road.
pub fn Shape.length(self) -> Millimeters {
  match self {
    :straight(meters) => meters * 1000

    // A degree of arc is 17.453293 mm long for each meter of radius.
    :corner(corner) => (corner.radius * corner.angle * 17_453_293 + 500_000) / 1_000_000
  }
}

expect Shape.straight(250).length() == 250_000
expect Shape.corner(Corner { side: :left, radius: 100, angle: 180 }).length() == 314_159
