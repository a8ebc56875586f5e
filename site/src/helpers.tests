import random
import ./car { Car }
import ./run { Run }
import ./track { Angle, Banking, Corner, ExitLimit, Radius, Shape }
import ./units { Kmh }

// It has 1 g of grip and of brakes, which makes answers easy to work out by hand.
pub const coupe = Car { grip: 100, brakes: 100, power: 200, mass: 1000, top_speed: 252 }

// At 200 km/h its downforce is its own weight, so it has 2 g of grip there. From 346.4 it has 4 g.
pub const winged = Car { ..coupe, brakes: 400, top_speed: 400, downforce: 1000 }

pub fn left(radius: Radius, angle: Angle, banking: Banking = 0) -> Shape {
  :corner(Corner { side: :left, radius, angle, banking })
}

pub fn right(radius: Radius, angle: Angle, banking: Banking = 0) -> Shape {
  :corner(Corner { side: :right, radius, angle, banking })
}

// Makes generated shapes into a section that's quick to drive, with corners close enough together
// to affect each other.
pub fn small_section(shapes: [Shape]) -> List<Shape> {
  shapes[..min(shapes.size, 5)].map(shape => match shape {
    :straight(meters) => Shape.straight(1 + meters % 150)
    :corner(corner) => {
      angle = max(5, min(corner.angle, 6000 / corner.radius))
      Shape.corner(Corner { ..corner, angle })
    }
  })
}

// A section, two cars and an entry speed.
pub data Race { shapes: List<Shape>, car: Car, rival: Car, entry: Kmh }

// Generated values lean toward the ends of their ranges, where corners seldom force each other.
// These are more like a designer's: a straight, and then short bends of very different radii. Most
// are entered at a speed that the first car can recover from.
pub fn draw_race(seed: u32) -> Race {
  var rng = random.new(seed)
  var shapes: List<Shape> = [:straight(20 + rng.below(200))]
  for _ in 0..2 + rng.below(4) {
    radius = 8 + rng.below([30, 120, 600][rng.below(3)])
    angle = 5 + rng.below(min(3000 / radius, 120))
    banking = if rng.below(3) == 0 { rng.below(41) - 15 } else { 0 }
    shapes.push(match rng.below(5) {
      0 => :straight(1 + rng.below(60))
      1 | 2 => left(radius, angle, banking: banking)
      else => right(radius, angle, banking: banking)
    })
  }

  (car, rival) = (draw_car(edit rng), draw_car(edit rng))
  entry = rng.below(Run(shapes, car, 0).fastest_entry() * 9 / 8 + 1)
  Race { shapes, car, rival, entry: min(entry, 500) }
}

// A straight and then short turns that mostly tighten, so that one zone goes through several.
pub fn draw_tightening_race(seed: u32) -> Race {
  var rng = random.new(seed)
  var shapes: List<Shape> = [:straight(200 + rng.below(200))]
  var radius = 30 + rng.below([60, 600][rng.below(2)])
  for _ in 0..3 + rng.below(3) {
    shapes.push(left(radius, 5 + rng.below(min(2000 / radius, 30))))
    if rng.below(5) == 0 { shapes.push(:straight(1 + rng.below(10))) }
    radius = max(radius * (15 + rng.below(90)) / 100, 8)
  }

  (car, rival) = (draw_car(edit rng), draw_car(edit rng))
  Race { shapes, car, rival, entry: rng.below(Run(shapes, car, 0).fastest_entry() + 1) }
}

fn draw_car(edit rng: random.Rng) -> Car {
  Car {
    grip: 30 + rng.below(250),
    brakes: 30 + rng.below(250),
    power: 20 + rng.below(700),
    mass: 150 + rng.below(2000),
    top_speed: 60 + rng.below(300),
  }
}

// Each figure is at or near one end of its range, though no piece is long.
pub fn draw_extreme_race(seed: u32) -> Race {
  var rng = random.new(seed)
  var shapes = List<Shape>()
  for _ in 0..1 + rng.below(5) {
    banking = [-15, 0, 45][rng.below(3)]
    shapes.push(
      [
        Shape.straight(1),
        :straight(150),
        left(5, 5, banking: banking),
        right(5, 270, banking: banking),
        left(1000, 5, banking: banking),
      ][rng.below(5)]
    )
  }

  (car, rival) = (draw_extreme_car(edit rng), draw_extreme_car(edit rng))
  Race { shapes, car, rival, entry: [0, Run(shapes, car, 0).fastest_entry(), 500][rng.below(3)] }
}

fn draw_extreme_car(edit rng: random.Rng) -> Car {
  Car {
    grip: [30, 400][rng.below(2)],
    brakes: [30, 400][rng.below(2)],
    power: [5, 2000][rng.below(2)],
    mass: [100, 10_000][rng.below(2)],
    top_speed: [40, 500][rng.below(2)],
  }
}

// The same race with downforce on both cars, from a little to the most that there can be.
pub fn Race.with_wings(self, seed: u32) -> Race {
  var rng = random.new(seed)
  car = Car { ..@car, downforce: [1, 1 + rng.below(400), 1 + rng.below(3000), 3000][rng.below(4)] }
  rival = Car { ..@rival, downforce: 1 + rng.below(3000) }
  entry = rng.below(Run(@shapes, car, 0).fastest_entry() * 9 / 8 + 1)
  Race { ..self, car, rival, entry: min(entry, 500) }
}

// An exit limit for a drawn race. Most are low enough to matter, and some too low to be met.
pub fn draw_exit_limit(seed: u32) -> ExitLimit {
  var rng = random.new(seed +% 1)
  [10, 500, 10 + rng.below(40), 10 + rng.below(100), 10 + rng.below(200)][rng.below(5)]
}
