import ./helpers { coupe, left }

test "a reading between two points follows the motion" {
  // From rest at 1 g, 2.5 m takes 0.714 s and ends at 25.2 km/h.
  run = Run([:straight(20)], coupe, 0)
  found = at(run, 2.5) else panic("the car gets there")
  expect units.to_kmh(found.speed).to_fixed(1) == "25.2" and found.seconds.to_fixed(3) == "0.714"
  expect meters_after(run, found.seconds).is_near(2.5, 1e-4)
  expect at(run, 0.0)?.seconds == 0.0 and meters_after(run, 99.0) == 20.0
}

test "there's no reading past the corner that a car fails at" {
  run = Run([:straight(10), left(50, 90)], coupe, 200)
  expect at(run, 10.0) is not none and at(run, 10.5) is none
  stuck = Run([left(50, 90)], coupe, 200)
  expect at(stuck, 0.0) is none and meters_after(stuck, 0.0) == 0.0
}

test "the range of speeds is never empty" {
  expect speed_range([Run([:straight(500), left(50, 90)], coupe, 252)]) == (70, 260)
  expect speed_range([Run([left(50, 90)], coupe, 200)]) == (200, 210)
}

test "a reading is on the right piece, and the replay gets there at its time" (
  seed: u32,
  share: u16,
) {
  race = helpers.draw_race(seed)
  run = Run(race.shapes, race.car, race.entry)
  meters = reach(run) * F64(share) / 65_535.0
  found = at(run, meters) else panic("the car gets there")
  before = F64(race.shapes[..found.piece].sum(shape => Int(shape.length()))) / 1000.0
  expect before <= meters <= before + F64(race.shapes[found.piece].length()) / 1000.0 + 1e-6
  expect meters_after(run, found.seconds).is_near(meters, 0.01)
}

// The replay reads its clock back from its place on every frame, so any error here adds up.
test "the place for a time reads back as that time, however short" (seed: u32, halvings: u8) {
  race = each(helpers.draw_race(seed), helpers.draw_extreme_race(seed))
  run = Run(race.shapes, race.car, each(0, race.entry))
  if run.end() == 0 { return }
  seconds = run.seconds_at(run.end()) * 0.5.powi(halvings % 20)
  found = at(run, meters_after(run, seconds)) else panic("the car gets there")
  expect found.seconds.is_near(seconds, 1e-6)
}

// The map, the readout and Replay read a run between its points, where the proofs don't reach.
test "no reading is above the car's top speed" (seed: u32, entry: units.Kmh, share: u16) {
  race = each(helpers.draw_race(seed), helpers.draw_extreme_race(seed))
  run = Run(race.shapes, race.car, entry)
  found = at(run, reach(run) * F64(share) / 65_535.0) else return
  expect found.speed <= units.squared(race.car.top_speed)
}
