import ./helpers { forces }
import ./track { Radius }

fn limit_kmh(radius: Radius, banking: Banking, grip: CentiG) -> Text {
  highest = limit(Corner { side: :left, radius, angle: 90, banking }, grip)
  units.to_kmh(highest).to_fixed(1)
}

test "a flat corner holds the root of grip × g × radius" {
  expect limit_kmh(100, 0, 100) == "112.8"
  expect limit_kmh(25, 0, 144) == "67.7"
}

test "banking raises the limit, and leaning outward lowers it" {
  expect limit_kmh(100, 20, 100) == "165.1"
  expect limit_kmh(100, -10, 100) == "94.4"
  expect limit_kmh(5, -15, 30) == "4.3"
}

test "load beyond twice the car's weight adds no grip" {
  // v² = 50 × 9.81 × (tan 45° + 2μ / cos 45°), where an uncapped load would hold any speed at 1 g.
  expect limit_kmh(50, 45, 100) == "156.0"
  expect limit_kmh(50, 45, 99) == "155.4"
  expect radius_for(500, 45, 100) == 514
}

test "the radius for a speed is rounded up" {
  // 100 km/h at 1 g needs 78.65 m.
  expect radius_for(100, 0, 100) == 79
  expect radius_for(165, 20, 100) == 100
  expect radius_for(166, 20, 100) == 102
  expect radius_for(0, 0, 100) == 1
}

test "every banking's slope is its tangent, and its width is that slope's secant" {
  for banking in -15..=45 {
    angle = F64(banking) * 3.141592653589793 / 180.0
    expect (F64(slope(banking)) / 10_000.0).is_near(angle.sin() / angle.cos(), 0.000051)
    rounded = (F64(slope(banking)) / 10_000.0).atan()
    expect (F64(width(banking)) / 10_000.0).is_near(1.0 / rounded.cos(), 0.000051)
  }
}

// The sideways force as a share of all that the tires have.
fn share_used(radius: Int, banking: Banking, grip: CentiG, speed: F64) -> F64 {
  here = forces(radius, banking, speed)
  here.sideways / (F64(grip) / 100.0 * here.load)
}

// The slack here and below is for the banking's angle, which the code knows to four places.
test "every corner has a limit, at which turning takes all of the grip" (
  radius: Radius,
  grip: CentiG,
) {
  for banking in -15..=45 {
    highest = limit(Corner { side: :left, radius, angle: 90, banking }, grip)
    expect share_used(radius, banking, grip, units.to_mps(highest)) <= 1.0005
    expect share_used(radius, banking, grip, units.to_mps(highest + 1)) >= 0.9995
  }
}

test "the radius that's found holds its speed, and a meter less doesn't" (
  speed: Kmh,
  grip: CentiG,
) {
  for banking in -15..=45 {
    radius = radius_for(speed, banking, grip)
    expect share_used(radius, banking, grip, F64(speed) / 3.6) <= 1.0005
    expect radius == 1
      or not 0.0 <= share_used(radius - 1, banking, grip, F64(speed) / 3.6) < 0.9995
  }
}
