import ./helpers { coupe, winged }
import ./models { downforce_of }
import ./step

fn kmh_after(speed: units.Kmh, meters: F64) -> Text {
  units.to_kmh(coupe.at_full_power(units.squared(speed), meters)).to_fixed(1)
}

test "the engine pulls the car toward its top speed" {
  // The top speed is 70 m/s, so after 300 m, v³ = 343000 − (343000 − v₀³) · e^−0.52478.
  expect kmh_after(0, 300.0) == "187.0"
  expect kmh_after(252, 300.0) == "252.0"
}

test "the engine's curve never slows a car or passes its top speed, even by rounding" (
  car: Car,
  speed: Squared,
  length: step.StepLength,
) {
  top = squared(car.top_speed)
  start = each(0, speed % top, top - 1, top)
  expect start <= car.curve(start, F64(length) / 1000.0) <= top
}

test "brakes that are stronger than the tires are wasted" {
  expect Car { ..coupe, brakes: 80 }.stopping(0) == 0.8
  expect Car { ..coupe, brakes: 200 }.stopping(0) == 1.0
  expect winged.stopping(0) == 1.0 and winged.stopping(squared(200)) == 2.0
}

test "the tires catch up with the brakes at the speed that's given, or not by the top speed" (
  car: Car,
) {
  if car.brakes <= car.grip { return }
  (grip, brakes) = (F64(car.grip), F64(car.brakes))
  if car.catch_up_speed() is some(speed) {
    expect speed <= car.top_speed
    expect grip * (1.0 + downforce_of(car, F64(speed) / 3.6)) <= brakes + 1e-9
    expect grip * (1.0 + downforce_of(car, F64(speed + 1) / 3.6)) >= brakes - 1e-9
  } else {
    expect grip * (1.0 + downforce_of(car, F64(car.top_speed) / 3.6)) < brakes + 1e-9
  }
}

test "the tires can catch up just at the top speed, or just as downforce is capped" {
  expect Car { ..winged, brakes: 200, top_speed: 200 }.catch_up_speed() == 200
  expect Car { ..winged, brakes: 200, top_speed: 199 }.catch_up_speed() is none
  expect winged.catch_up_speed() == 346 and Car { ..winged, grip: 99 }.catch_up_speed() is none
}

// This is the one thing that `Run.new`'s proof that it never panics leaves to a test.
test "the engine always moves the car" (car: Car, speed: Squared, length: step.StepLength) {
  expect car.at_full_power(min(speed, squared(car.top_speed)), F64(length) / 1000.0) >= 900
  expect car.at_full_power(0, F64(length) / 1000.0) >= 900
}

test "the weakest engine moves the heaviest car on the shortest step" {
  // From rest, v³ = 3 × 0.5 W/kg × 0.4 m, so v is 30.36 tenths of a km/h.
  for top_speed in 40..=500 {
    barge = Car { ..coupe, power: 5, mass: 10_000, top_speed }
    expect barge.at_full_power(0, 0.4) == 922
  }
}

test "the engine's curve is what its power and drag add up to, a millimeter at a time" (seed: u32) {
  race = helpers.draw_race(seed)
  (car, start) = (race.car, race.car.entering(max(race.entry, 20)))
  (top, watts_per_kg) = (F64(car.top_speed) / 3.6, F64(car.power) * 1000.0 / F64(car.mass))
  var speed = F64(start) / 3.6
  for _ in 0..1000 {
    // The kinetic energy grows by the engine's force less the drag, taken at the millimeter's
    // middle.
    guess =
      (speed * speed + 0.001 * watts_per_kg * (1.0 / speed - speed * speed / top.powi(3))).sqrt()
    speed =
      (speed * speed + 0.002 * watts_per_kg * (1.0 / guess - guess * guess / top.powi(3))).sqrt()
  }

  expect units.to_mps(car.at_full_power(units.squared(start), 1.0)).is_near(speed, 0.002)
}
