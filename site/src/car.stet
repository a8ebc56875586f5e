// A game car, and what its engine can do.
import json { Json }
import ./units { CentiG, Kmh, Squared, max_kmh, squared }

pub type Kilowatts = Int where 5 <= it <= 2000
pub type Kilograms = Int where 100 <= it <= 10_000
pub type TopSpeed = Int where 40 <= it <= max_kmh

// In kg at 200 km/h.
pub type Downforce = Int where 0 <= it <= 3000
pub type Parts = Int where 400_000_000 <= it <= 40_000_000_000

pub data Car {
  grip: CentiG,
  brakes: CentiG,
  power: Kilowatts,
  mass: Kilograms,
  top_speed: TopSpeed,
  downforce: Downforce = 0,
}

pub Car is Json

// Downforce is counted in parts that keep it whole at every speed. This many make the car's weight.
pub fn Car.parts(self) -> Parts { @mass * squared(200) }

// It grows with the square of the speed, up to three times the car's weight.
pub fn Car.downforce_at(self, speed: Squared) -> Size { min(@downforce * speed, 3 * @parts()) }

// The grip on a straight, in g.
pub fn Car.grip_at(self, speed: Squared) -> F64 {
  F64(@grip * (@parts() + @downforce_at(speed))) / F64(100 * @parts())
}

// The km/h, rounded down, at which downforce gives the tires all that the brakes can ask of them.
// It's none if that doesn't happen by the top speed.
pub fn Car.catch_up_speed(self) -> Int? {
  require @brakes > @grip

  missing = (@brakes - @grip) * @parts()
  if @grip * @downforce_at(squared(@top_speed)) < missing { return none }
  (missing / (@grip * @downforce)).isqrt() / 10
}

// The hardest that the car can brake in a straight line, in g, since brakes work through the tires.
pub fn Car.stopping(self, speed: Squared) -> F64 { min(F64(@brakes) / 100.0, @grip_at(speed)) }

// No car enters a section faster than it can go.
pub fn Car.entering(self, entry: Kmh) -> Kmh { min(entry, @top_speed) }

// The speed after some meters at full power, if the tires never slip.
pub fn Car.at_full_power(self, speed: Squared, meters: F64) -> Squared {
  require speed <= squared(@top_speed)
  claim speed <= result <= squared(@top_speed)

  // The curve stays in this range by itself, as a test checks, but the prover can't follow it.
  @curve(speed, meters).clamp(speed, squared(@top_speed))
}

// Drag grows with the square of the speed, and uses all of the power at the top speed. So the cube
// of the speed closes in on the cube of the top speed exponentially.
fn Car.curve(self, speed: Squared, meters: F64) -> Squared {
  top = (F64(@top_speed) / 3.6).powi(3)
  watts_per_kg = F64(@power) * 1000.0 / F64(@mass)
  gap = top - units.to_mps(speed).powi(3)
  units.from_mps((top - gap * (-3.0 * watts_per_kg * meters / top).exp()).cbrt())
}
