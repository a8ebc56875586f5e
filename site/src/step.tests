import ./helpers { coupe, left }

test "a piece is cut into steps of a meter or just under" {
  steps = cut([:straight(2), left(5, 40)], coupe)
  expect steps.map(step => step.length) == [1000, 1000, 873, 873, 873, 872]
  expect steps.map(step => step.piece) == [0, 0, 1, 1, 1, 1]
}

test "the steps of a piece add up to its length" (shape: Shape) {
  expect cut([shape], coupe).sum(step => step.length) == shape.length()
}

test "turning uses up the grip that braking needs" {
  // A meter at 1 g changes v² by 19.62 m²/s², which is 25,427.52 in these units.
  step = Step(0, 1000, 1_000_000, Car { ..coupe, brakes: 50 })
  expect step.traction(0) == 25_427 and step.braking(0) == 12_713
  expect step.traction(600_000) == 20_341 and step.braking(600_000) == 12_713
  expect step.traction(960_000) == 7119 and step.braking(960_000) == 7119
  expect step.traction(1_000_000) == 0
}

test "the highest speed to brake from allows for the grip that's left at that speed" {
  step = Step(0, 1000, 1_000_000, Car { ..coupe, brakes: 50 })
  expect step.highest_within(960_000 - 7119, step.brakes) == 960_000
  expect step.highest_within(100_000, step.brakes) == 112_713
  expect step.highest_within(2_000_000, step.brakes) == 1_000_000
}

// The claims rest on `is_possible`, so it's checked against figures that were worked out by hand.
test "physics allows what the friction circle and the brakes do" {
  // At 0.6 of the limit, 0.8 of the tires' 25,427.52 is left, which is 20,342.02.
  step = Step(0, 1000, 1_000_000, coupe)
  claim step.is_possible(coupe, 600_000, 600_000 - 20_342, false)
  claim not step.is_possible(coupe, 600_000, 600_000 - 20_343, false)
  claim step.is_possible(coupe, 600_000 - 20_342, 600_000, false)
  claim not step.is_possible(coupe, 600_000 - 20_343, 600_000, false)
  claim step.is_possible(coupe, 600_000, 600_000 - 20_338, true)
  claim step.is_possible(coupe, 1_000_000, 1_000_000, false)
  claim not step.is_possible(coupe, 1_000_001, 1_000_001, false)

  weak = Car { ..coupe, brakes: 50 }
  straight = Step(0, 1000, none, weak)
  claim straight.is_possible(weak, 12_713, 0, true)
  claim not straight.is_possible(weak, 12_714, 0, false)
  claim straight.is_possible(weak, 0, 25_427, false)
  claim not straight.is_possible(weak, 0, 25_428, false)
}
