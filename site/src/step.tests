import ./helpers { coupe, left }

test "a piece is cut into steps of a meter or just under" {
  steps = cut([:straight(2), left(5, 40)], coupe)
  expect steps.map(step => step.length) == [1000, 1000, 873, 873, 873, 872]
  expect steps.map(step => step.piece) == [0, 0, 1, 1, 1, 1]
}

test "the steps of a piece add up to its length" (shape: Shape) {
  expect cut([shape], coupe).sum(step => step.length) == shape.length()
}

test "turning uses up the grip that braking needs" {
  // A meter at 1 g changes v² by 19.62 m²/s², which is 25,427.52 in these units.
  step = Step(0, 1000, 1_000_000, Car { ..coupe, brakes: 50 })
  expect step.traction(0) == 25_427 and step.braking(0) == 12_713
  expect step.traction(600_000) == 20_341 and step.braking(600_000) == 12_713
  expect step.traction(960_000) == 7119 and step.braking(960_000) == 7119
  expect step.traction(1_000_000) == 0
}

test "the highest speed to brake from allows for the grip that's left at that speed" {
  step = Step(0, 1000, 1_000_000, Car { ..coupe, brakes: 50 })
  expect step.highest_within(960_000 - 7119, step.brakes) == 960_000
  expect step.highest_within(100_000, step.brakes) == 112_713
  expect step.highest_within(2_000_000, step.brakes) == 1_000_000
}
