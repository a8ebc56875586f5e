import ./helpers { coupe, left }

fn kmh(speed: Squared) -> Text { units.to_kmh(speed).to_fixed(1) }

// The corner holds v² = 9.81 × 50, and each meter of braking takes 19.62 off v².
fn approach() -> List<Step> { step.cut([:straight(100), left(50, 90)], coupe) }

test "the ceiling rises backward from a corner as braking allows" {
  ceilings = find_ceilings(approach())
  expect [kmh(ceilings[0]), kmh(ceilings[50]), kmh(ceilings[100])] == ["178.3", "138.1", "79.7"]
}

test "a car that enters on the ceiling brakes all the way to the corner" {
  steps = approach()
  ceilings = find_ceilings(steps)
  expect drive(steps, coupe, ceilings, ceilings[0])[..=100] == ceilings[..=100]
}

test "a car that enters above the ceiling reaches the corner too fast" {
  steps = approach()
  speeds = skid(steps, find_ceilings(steps), units.squared(200))
  expect speeds.size == 101 and kmh(speeds[100]) == "120.7"
}

test "from a standstill, grip limits the car before power does" {
  steps = approach()
  expect kmh(drive(steps, coupe, find_ceilings(steps), 0)[10]) == "50.4"
}
