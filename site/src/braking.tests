import ./car { Car }
import ./helpers { coupe, draw_exit_limit, draw_race, left, right, small_section }
import ./units { Kmh }

test "braking starts (u² − v²) / 2a before a corner" {
  // From 70 m/s to the corner's 22.15 m/s takes 224.7 m.
  shapes = [Shape.straight(500), left(50, 90), :straight(100)]
  run = Run(shapes, coupe, 252)
  expect zones(run) == [Zone { from: 275, to: 500, target: :turn(1), through: [] }]
  zone = zones(run)[0]
  expect zone.meters(run) == 225.0 and zone.peak(run).to_fixed(2) == "1.00"
}

test "corners that are far apart each have a zone of their own" {
  shapes = [Shape.straight(300), left(50, 90), :straight(300), right(20, 90)]
  found = zones(Run(shapes, coupe, 150))
  expect found.map(zone => (zone.target, zone.through.size)) == [(:turn(1), 0), (:turn(3), 0)]
}

test "a car doesn't brake down to its top speed" {
  expect zones(Run([:straight(300)], coupe, 300)).is_empty()
}

test "braking for the exit limit is a zone, whose target is the exit" {
  // From 70 m/s to 20 takes 229.4 m.
  run = Run([:straight(500)], coupe, 252, exit_limit: 72)
  expect zones(run) == [Zone { from: 270, to: 500, target: :exit, through: [] }]
  expect zones(Run([:straight(500)], coupe, 252, exit_limit: 252)).is_empty()
}

test "an exit limit that the car is under anyway changes no zone" (seed: u32) {
  race = each(draw_race(seed), draw_race(seed).with_wings(seed))
  free = Run(race.shapes, race.car, race.entry)
  limit = track.ExitLimit.of(free.speeds[free.end()].isqrt() / 10 + 1) else return
  expect zones(Run(race.shapes, race.car, race.entry, exit_limit: limit)) == zones(free)
}

test "every zone ends where its corner begins, at that corner's limit" (
  drawn: [Shape],
  any_car: Car,
  entry: Kmh,
) {
  (shapes, car) = (small_section(drawn), each(any_car, Car { ..any_car, downforce: 0 }))
  fastest = Run(shapes, car, 0).fastest_entry()
  run = Run(shapes, car, min(entry, fastest))
  for zone in zones(run) {
    :turn(piece) = zone.target else panic("there's no exit limit to brake for")
    expect shapes[piece] is :corner(_) and zone.to == run.start_of(piece)
    expect units.to_kmh(run.speeds[zone.to]).is_near(units.to_kmh(run.steps[zone.to].cap()), 0.01)
  }
}

test "the car slows all through a zone, whose length and peak are those of its steps" (seed: u32) {
  race = each(draw_race(seed), draw_race(seed).with_wings(seed))
  run = Run(race.shapes, race.car, race.entry, exit_limit: each(none, some(draw_exit_limit(seed))))
  for zone in zones(run) {
    var millimeters = 0, peak = 0.0
    for at in zone.from..zone.to {
      (from, to) = (units.to_mps(run.speeds[at]), units.to_mps(run.speeds[at + 1]))
      expect to < from
      millimeters += run.steps[at].length
      peak = max(peak, (from * from - to * to) / (2.0 * run.steps[at].meters() * 9.81))
    }

    expect zone.meters(run).is_near(F64(millimeters) / 1000.0, 1e-6)
    expect zone.peak(run).is_near(peak, 1e-6)
  }
}
