import ./helpers { coupe }

fn kmh_after(speed: units.Kmh, meters: F64) -> Text {
  units.to_kmh(coupe.at_full_power(units.squared(speed), meters)).to_fixed(1)
}

test "the engine pulls the car toward its top speed, from either side" {
  // The top speed is 70 m/s, so after 300 m, v³ = 343000 − (343000 − v₀³) · e^−0.52478.
  expect kmh_after(0, 300.0) == "187.0"
  expect kmh_after(252, 300.0) == "252.0"
  expect kmh_after(360, 300.0) == "324.4"
}

test "brakes that are stronger than the tires are wasted" {
  expect Car { ..coupe, brakes: 80 }.stopping() == 80
  expect Car { ..coupe, brakes: 200 }.stopping() == 100
}
