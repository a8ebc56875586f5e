import ./car { Car }
import ./track { Angle, Banking, Corner, Radius, Shape }

// It has 1 g of grip and of brakes, which makes answers easy to work out by hand.
pub const coupe = Car { grip: 100, brakes: 100, power: 200, mass: 1000, top_speed: 252 }

pub fn left(radius: Radius, angle: Angle, banking: Banking = 0) -> Shape {
  :corner(Corner { side: :left, radius, angle, banking })
}

pub fn right(radius: Radius, angle: Angle, banking: Banking = 0) -> Shape {
  :corner(Corner { side: :right, radius, angle, banking })
}

// Makes generated shapes into a section that's quick to drive, with corners close enough together
// to affect each other.
pub fn small_section(shapes: [Shape]) -> List<Shape> {
  shapes[..min(shapes.size, 5)].map(shape => match shape {
    :straight(meters) => Shape.straight(1 + meters % 150)
    :corner(corner) => {
      angle = max(5, min(corner.angle, 6000 / corner.radius))
      Shape.corner(Corner { ..corner, angle })
    }
  })
}
