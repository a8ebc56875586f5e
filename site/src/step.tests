import ./helpers { coupe, left, winged }

test "a piece is cut into steps of a meter or just under" {
  steps = cut([:straight(2), left(5, 40)], coupe)
  expect steps.map(step => step.length) == [1000, 1000, 873, 873, 873, 872]
  expect steps.map(step => step.piece) == [0, 0, 1, 1, 1, 1]
}

test "the steps of a piece add up to its length" (shape: Shape) {
  expect cut([shape], coupe).sum(step => step.length) == shape.length()
}

// At 1 g, this corner's limit is 1,589,220. A meter at 1 g changes v² by 19.62 m²/s², which is
// 25,427.52 in these units.
fn meter_of_corner(banking: track.Banking, car: Car) -> Step {
  Step(0, 1000, bend_of(left(125, 90, banking: banking), car), car)
}

fn braking(step: Step, speed: Squared) -> Int { speed - step.hardest_braking(speed) }

const flat_limit = 1_589_220
const at_60_percent = 953_532
const at_96_percent = 1_525_651

test "turning uses up the grip that braking needs" {
  step = meter_of_corner(0, Car { ..coupe, brakes: 50 })
  expect step.traction(0) == 25_427 and braking(step, 12_714) == 12_713
  expect step.traction(at_60_percent) == 20_341 and braking(step, at_60_percent) == 12_713
  expect step.traction(at_96_percent) == 7119 and braking(step, at_96_percent) == 7119
  expect step.limit() == flat_limit and step.traction(flat_limit) == 0
}

test "the highest speed to brake from allows for the grip that's left at that speed" {
  step = meter_of_corner(0, Car { ..coupe, brakes: 50 })
  expect step.highest_within(at_96_percent - 7119, step.brakes) == at_96_percent
  expect step.highest_within(100_000, step.brakes) == 112_713
  expect step.highest_within(2_000_000, step.brakes) == flat_limit
}

// The claims rest on `is_possible`, so it's checked against figures that were worked out by hand.
test "physics allows what the friction circle and the brakes do" {
  // At 0.6 of the limit, 0.8 of the tires' 25,427.52 is left, which is 20,342.02.
  step = meter_of_corner(0, coupe)
  claim step.is_possible(coupe, at_60_percent, at_60_percent - 20_342)
  claim not step.is_possible(coupe, at_60_percent, at_60_percent - 20_343)
  claim step.is_possible(coupe, at_60_percent - 20_342, at_60_percent)
  claim not step.is_possible(coupe, at_60_percent - 20_343, at_60_percent)
  claim step.is_possible_despite_rounding(coupe, at_60_percent, at_60_percent - 20_338)
  claim step.is_possible(coupe, flat_limit, flat_limit)
  claim not step.is_possible(coupe, flat_limit + 1, flat_limit + 1)

  weak = Car { ..coupe, brakes: 50 }
  straight = Step(0, 1000, none, weak)
  claim straight.is_possible_despite_rounding(weak, 12_713, 0)
  claim not straight.is_possible(weak, 12_714, 0)
  claim straight.is_possible(weak, 0, 25_427)
  claim not straight.is_possible(weak, 0, 25_428)
}

test "on a bank, physics and the code allow what the load leaves" {
  // Standing on 45°, the car has 0.7071 g, or 17,980. At v² / r = g it has twice the load, and no
  // sideways force, but is allowed no more.
  steep = meter_of_corner(45, coupe)
  expect steep.traction(0) == 17_979 and steep.traction(flat_limit) == 17_979
  claim steep.is_possible(coupe, flat_limit, flat_limit - 17_980)
  claim not steep.is_possible(coupe, flat_limit, flat_limit - 17_981)

  // At 3.7 g the load is capped at 2 and the sideways force is 1.9092, which leaves 0.5958 g.
  expect steep.traction(5_880_114) == 15_148
  claim steep.is_possible(coupe, 5_880_114, 5_880_114 - 15_148)
  claim not steep.is_possible(coupe, 5_880_114, 5_880_114 - 15_152)

  // At 0.5 g on a slope of −0.2679, the load is 0.83652 and the sideways force is 0.74172, which
  // leaves 0.38681 g.
  leaning = meter_of_corner(-15, coupe)
  expect leaning.traction(794_610) == 9835
  claim leaning.is_possible(coupe, 794_610, 794_610 - 9835)
  claim not leaning.is_possible(coupe, 794_610, 794_610 - 9836)
}

const at_200_kmh = 4_000_000

test "a step may use only the downforce of its slower end" {
  // At 200 km/h the tires have 2 × 25,427.52. Braking by x leaves 25,427.52 × (2 − x / 4,000,000),
  // so x is 50,533.8.
  straight = Step(0, 1000, none, winged)
  expect straight.traction(at_200_kmh) == 50_855 and braking(straight, at_200_kmh) == 50_533
  expect straight.highest_within(at_200_kmh, straight.brakes) == at_200_kmh + 50_855
  claim straight.is_possible(winged, at_200_kmh, at_200_kmh - 50_533)
  claim not straight.is_possible(winged, at_200_kmh, at_200_kmh - 50_534)
  claim straight.is_possible(winged, at_200_kmh, at_200_kmh + 50_855)
  claim not straight.is_possible(winged, at_200_kmh, at_200_kmh + 50_856)

  // Downforce counts as 3 g at most.
  expect straight.traction(24_000_000) == 101_710
}

test "on a bank, a car has no more than it would standing there with its present downforce" {
  // At 200 km/h it's 0.7071 + 1 g, or 43,407.6, though the load is 3 g and sideways is only 1.07.
  steep = meter_of_corner(45, winged)
  expect steep.traction(at_200_kmh) == 43_407
  claim steep.is_possible(winged, at_200_kmh, at_200_kmh + 43_407)
  claim not steep.is_possible(winged, at_200_kmh, at_200_kmh + 43_408)

  // At 100 km/h on the flat, the load is 1.25 and sideways is 0.62924, which leaves 1.08007 g.
  expect meter_of_corner(0, winged).traction(1_000_000) == 27_463
}
