import ./car { Car }
import ./helpers { coupe, draw_exit_limit, draw_race, left, right, small_section }
import ./models { real_cause, shapes_before }
import ./units { Kmh }

test "braking starts (u² − v²) / 2a before a corner" {
  // From 70 m/s to the corner's 22.15 m/s takes 224.7 m.
  shapes = [Shape.straight(500), left(50, 90), :straight(100)]
  run = Run(shapes, coupe, 252)
  expect zones(run) == [Zone { from: 275, to: 500, target: :turn(1), through: [] }]
  zone = zones(run)[0]
  expect zone.meters(run) == 225.0 and zone.peak(run).to_fixed(2) == "1.00"
}

test "a hairpin forces braking before a kink that would be flat out" {
  shapes = [Shape.straight(500), left(1000, 5), right(20, 90)]
  run = Run(shapes, coupe, 252)
  [zone] = zones(run) else panic("there should be one zone")
  expect zone.target == :turn(2) and zone.through == [1] and zone.from < 500
  expect zone.start_without_target(run) is none
}

test "a hairpin brings the braking for a faster corner forward" {
  // By itself, the first corner needs (4900 − 1962) / 19.62 = 149.7 m of braking.
  shapes = [Shape.straight(500), left(200, 10), right(20, 90)]
  run = Run(shapes, coupe, 252)
  [zone] = zones(run) else panic("there should be one zone")
  expect zone.through == [1] and zone.start_without_target(run) == 350

  // In the corner, v² = 1962 · sin(asin(0.1) + 2 × 34.9 / 200) = 852, which takes 206.3 m to reach.
  expect zone.from == 293
}

test "corners that are far apart each have a zone of their own" {
  shapes = [Shape.straight(300), left(50, 90), :straight(300), right(20, 90)]
  found = zones(Run(shapes, coupe, 150))
  expect found.map(zone => (zone.target, zone.through.size)) == [(:turn(1), 0), (:turn(3), 0)]
}

test "a car doesn't brake down to its top speed" {
  expect zones(Run([:straight(300)], coupe, 300)).is_empty()
}

test "braking for the exit limit is a zone, whose target is the exit" {
  // From 70 m/s to 20 takes 229.4 m.
  run = Run([:straight(500)], coupe, 252, exit_limit: 72)
  expect zones(run) == [Zone { from: 270, to: 500, target: :exit, through: [] }]
  expect not zones(run)[0].is_early(run)
  expect zones(Run([:straight(500)], coupe, 252, exit_limit: 252)).is_empty()
}

test "the exit limit forces braking before a last turn that would be flat out" {
  run = Run([:straight(500), left(1000, 5)], coupe, 252, exit_limit: 72)
  [zone] = zones(run) else panic("there should be one zone")
  expect zone.target == :exit and zone.through == [1] and zone.to == run.end()
  expect zone.is_early(run) and zone.start_without_target(run) is none
}

test "an exit limit that the car is under anyway changes no zone" (seed: u32) {
  race = each(draw_race(seed), draw_race(seed).with_wings(seed))
  free = Run(race.shapes, race.car, race.entry)
  limit = track.ExitLimit.of(free.speeds[free.end()].isqrt() / 10 + 1) else return
  expect zones(Run(race.shapes, race.car, race.entry, exit_limit: limit)) == zones(free)
}

test "every zone ends where its corner begins, at that corner's limit" (
  drawn: [Shape],
  any_car: Car,
  entry: Kmh,
) {
  (shapes, car) = (small_section(drawn), each(any_car, Car { ..any_car, downforce: 0 }))
  fastest = Run(shapes, car, 0).fastest_entry()
  run = Run(shapes, car, min(entry, fastest))
  for zone in zones(run) {
    :turn(piece) = zone.target else panic("there's no exit limit to brake for")
    expect shapes[piece] is :corner(_) and zone.to == run.start_of(piece)
    expect units.to_kmh(run.speeds[zone.to]).is_near(units.to_kmh(run.steps[zone.to].cap()), 0.01)
    expect (zone.start_without_target(run) else zone.to) >= zone.from
  }
}

// Where the car brakes on the zone's road, in a run of its own that stops short of the target
// and has no exit limit.
fn start_on_shorter_section(zone: Zone, shapes: [Shape], car: Car, entry: Kmh) -> Size? {
  zones(Run(shapes_before(shapes, zone.target), car, entry))
    .first_where(it => it.to > zone.from)?.from
}

test "the wait allows for the speed that the car would gain just before the zone" {
  // The hairpin cuts the last step of acceleration short. Starting from that speed gave a meter
  // more.
  shapes = [Shape.straight(206), right(586, 5), left(288, 14), left(12, 121)]
  car = Car { grip: 109, brakes: 58, power: 325, mass: 277, top_speed: 300 }
  run = Run(shapes, car, 8)
  [zone] = zones(run) else panic("there should be one zone")
  expect zone.start_without_target(run) is not none
  expect zone.start_without_target(run) == start_on_shorter_section(zone, shapes, car, 8)
}

test "the wait allows for the target having held the car just under an earlier limit" {
  // For Turn 3, the car goes round Turn 1 a millionth under its limit. Starting from that speed
  // gave a meter more.
  shapes = [Shape.straight(109), left(32, 49), :straight(2), right(30, 5), left(18, 85)]
  car = Car { grip: 207, brakes: 227, power: 97, mass: 979, top_speed: 212 }
  run = Run(shapes, car, 157)
  zone = zones(run).last() else panic("there should be a zone")
  expect zone.from == 124 and start_on_shorter_section(zone, shapes, car, 157) == 137
  expect zone.start_without_target(run) == 137
}

test "the wait is what the page would show if the section ended before the target" {
  set_time_limit(120s)

  var waits = 0, exit_waits = 0
  (has_wings, has_limit) = (each(false, true), each(false, true))
  for seed in 0..600 {
    drawn = draw_race(u32(seed))
    race = if has_wings { drawn.with_wings(u32(seed)) } else { drawn }
    exit_limit = if has_limit { some(draw_exit_limit(u32(seed))) } else { none }
    run = Run(race.shapes, race.car, race.entry, exit_limit: exit_limit)
    for zone in zones(run) {
      later = zone.start_without_target(run)
      expect later == start_on_shorter_section(zone, race.shapes, race.car, race.entry)
      if later is not none { waits += 1 }
      if later is not none and zone.target is :exit { exit_waits += 1 }
    }
  }

  expect waits >= 50 and (exit_waits >= 10) == has_limit
}

test "a zone is early just if cutting the section off after one of its turns lets braking wait" {
  set_time_limit(120s)

  var by_middle = 0, by_end = 0, by_none = 0
  (has_wings, has_limit) = (each(false, true), each(false, true))
  for seed in 0..300 {
    drawn = helpers.draw_tightening_race(u32(seed))
    race = if has_wings { drawn.with_wings(u32(seed)) } else { drawn }
    exit_limit = if has_limit { some(draw_exit_limit(u32(seed))) } else { none }
    run = Run(race.shapes, race.car, race.entry, exit_limit: exit_limit)
    for zone in zones(run) {
      cause = real_cause(run, zone)
      expect zone.is_early(run) == (cause is not none) and zone.forced_part(run)?.target == cause
      match cause {
        some(target) if target != zone.target => by_middle += 1
        some(_) => by_end += 1
        none => if zone.through.size > 1 { by_none += 1 }
      }
    }
  }

  expect by_middle >= 10 and by_end >= 10 and by_none >= 1
}

test "the car slows all through a zone, whose length and peak are those of its steps" (seed: u32) {
  race = each(draw_race(seed), draw_race(seed).with_wings(seed))
  run = Run(race.shapes, race.car, race.entry, exit_limit: each(none, some(draw_exit_limit(seed))))
  for zone in zones(run) {
    var millimeters = 0, peak = 0.0
    for at in zone.from..zone.to {
      (from, to) = (units.to_mps(run.speeds[at]), units.to_mps(run.speeds[at + 1]))
      expect to < from
      millimeters += run.steps[at].length
      peak = max(peak, (from * from - to * to) / (2.0 * run.steps[at].meters() * 9.81))
    }

    expect zone.meters(run).is_near(F64(millimeters) / 1000.0, 1e-6)
    expect zone.peak(run).is_near(peak, 1e-6)
  }
}
