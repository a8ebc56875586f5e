import ./helpers { coupe, winged }
import ./models { downforce_of, forces }

fn gripping(grip: CentiG) -> Car { Car { ..coupe, grip } }

fn limit_kmh(radius: Radius, banking: Banking, car: Car) -> Text {
  highest = limit(Corner { side: :left, radius, angle: 90, banking }, car)
  units.to_kmh(highest).to_fixed(1)
}

test "a flat corner holds the root of grip × g × radius" {
  expect limit_kmh(100, 0, coupe) == "112.8"
  expect limit_kmh(25, 0, gripping(144)) == "67.7"
}

test "banking raises the limit, and leaning outward lowers it" {
  expect limit_kmh(100, 20, coupe) == "165.1"
  expect limit_kmh(100, -10, coupe) == "94.4"
  expect limit_kmh(5, -15, gripping(30)) == "4.3"
}

test "load beyond twice the car's weight adds no grip" {
  // v² = 50 × 9.81 × (tan 45° + 2μ / cos 45°), where an uncapped load would hold any speed at 1 g.
  expect limit_kmh(50, 45, coupe) == "156.0"
  expect limit_kmh(50, 45, gripping(99)) == "155.4"
  expect radius_for(500, 45, coupe) == 514
}

test "downforce raises a limit, until it's three times the car's weight" {
  // v² = 981 / (1 − 981 / 3086.42), where 3086.42 is the square of 200 km/h in m/s.
  expect limit_kmh(100, 0, winged) == "136.5"
  expect radius_for(200, 0, winged) == 158

  // From a radius of 315 m, uncapped downforce would hold any speed. Capped, v² = 4 × 9.81 × 400.
  expect limit_kmh(400, 0, winged) == "451.0"
  expect radius_for(450, 0, winged) == 399
}

test "downforce is added after the load has been capped" {
  // With both capped, v² = 200 × 9.81 × (tan 45° + 5 / cos 45°).
  expect limit_kmh(200, 45, winged) == "453.0"
}

test "the radius for a speed is rounded up" {
  // 100 km/h at 1 g needs 78.65 m.
  expect radius_for(100, 0, coupe) == 79
  expect radius_for(165, 20, coupe) == 100
  expect radius_for(166, 20, coupe) == 102
  expect radius_for(0, 0, coupe) == 1
}

test "every banking's slope is its tangent, and its width is that slope's secant" {
  for banking in -15..=45 {
    angle = F64(banking) * 3.141592653589793 / 180.0
    expect (F64(slope(banking)) / 10_000.0).is_near(angle.sin() / angle.cos(), 0.000051)
    rounded = (F64(slope(banking)) / 10_000.0).atan()
    expect (F64(width(banking)) / 10_000.0).is_near(1.0 / rounded.cos(), 0.000051)
  }
}

// The sideways force as a share of all that the tires have.
fn share_used(radius: Int, banking: Banking, car: Car, speed: F64) -> F64 {
  here = forces(radius, banking, speed, downforce_of(car, speed))
  here.sideways / (F64(car.grip) / 100.0 * here.load)
}

// The slack here and below is for the banking's angle, which the code knows to four places.
test "every corner has a limit, at which turning takes all of the grip" (
  radius: Radius,
  drawn: Car,
) {
  car = each(drawn, Car { ..drawn, downforce: 0 })
  for banking in -15..=45 {
    highest = limit(Corner { side: :left, radius, angle: 90, banking }, car)
    expect share_used(radius, banking, car, units.to_mps(highest)) <= 1.0005
    expect share_used(radius, banking, car, units.to_mps(highest + 1)) >= 0.9995
  }
}

test "the radius that's found holds its speed, and a meter less doesn't" (speed: Kmh, drawn: Car) {
  car = each(drawn, Car { ..drawn, downforce: 0 })
  for banking in -15..=45 {
    radius = radius_for(speed, banking, car)
    expect share_used(radius, banking, car, F64(speed) / 3.6) <= 1.0005
    expect radius == 1 or not 0.0 <= share_used(radius - 1, banking, car, F64(speed) / 3.6) < 0.9995
  }
}
