// Cars and sections to start from.
import ./car { Car }
import ./design { Design }
import ./track { Angle, Banking, Corner, Radius, Shape, Side }
import ./units { Kmh }

pub table Model | label: Str {
  gt            | "GT racer"
  lightweight   | "Lightweight"
  hatchback     | "Hot hatch"
  muscle        | "Muscle car"
  formula       | "Formula car"
  kart          | "Kart"
  truck         | "Racing truck"
}

pub table Model.car(self) -> Car {
  :gt          => Car { grip: 140, brakes: 130, power: 400, mass: 1250, top_speed: 300 }
  :lightweight => Car { grip: 165, brakes: 150, power: 125, mass: 620, top_speed: 225 }
  :hatchback   => Car { grip: 105, brakes: 100, power: 200, mass: 1350, top_speed: 245 }
  :muscle      => Car { grip: 95, brakes: 85, power: 520, mass: 1750, top_speed: 310 }
  :formula     => Car { grip: 160, brakes: 400, power: 700, mass: 800, top_speed: 335, downforce: 900 }
  :kart        => Car { grip: 180, brakes: 110, power: 22, mass: 160, top_speed: 130 }
  :truck       => Car { grip: 75, brakes: 70, power: 800, mass: 5300, top_speed: 160 }
}

// What a car is called when it has the figures of no model.
pub const custom = "Custom"

pub fn model_of(car: Car) -> Model? { Model.all.first_where(it => it.car() == car) }

pub table Example | label: Str {
  quick_pair      | "Hard stop, quick pair"
  hidden_hairpin  | "Kink before a hairpin"
  banked_bowl     | "Banked bowl"
  esses           | "Tightening esses"
  too_hot         | "Coming in too hot"
  blank           | "One straight, to start afresh"
}

fn turn(side: Side, radius: Radius, angle: Angle, banking: Banking = 0) -> Shape {
  :corner(Corner { side, radius, angle, banking })
}

fn race(entry: Kmh, a: Model, b: Model, shapes: [Shape]) -> Design {
  pieces = design.numbered(shapes)
  Design { pieces, entry, car_a: a.car(), car_b: b.car(), is_comparing: true }
}

pub fn Example.design(self) -> Design {
  match self {
    :quick_pair => race(170, :gt, :lightweight, [
      :straight(340),
      turn(:right, 170, 17),
      turn(:left, 36, 100),
      :straight(30),
      turn(:right, 75, 95, banking: 6),
      :straight(60),
    ])
    :hidden_hairpin => race(200, :gt, :muscle, [
      :straight(280), turn(:right, 450, 12), :straight(20), turn(:left, 28, 175), :straight(220),
    ])
    :banked_bowl => race(140, :muscle, :hatchback, [
      :straight(320),
      turn(:left, 85, 180, banking: 24),
      :straight(300),
      turn(:left, 45, 90, banking: -5),
    ])
    :esses => race(220, :formula, :gt, [
      :straight(210), turn(:left, 300, 8), turn(:right, 170, 14), turn(:left, 95, 16),
      turn(:right, 22, 110), turn(:left, 70, 85), :straight(70),
    ])
    :too_hot => race(220, :hatchback, :gt, [
      :straight(110), turn(:left, 140, 25), turn(:right, 40, 90), :straight(70),
    ])
    :blank => Design { ..race(100, :gt, :lightweight, [:straight(200)]), is_comparing: false }
  }
}
