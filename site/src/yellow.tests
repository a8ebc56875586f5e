import ./braking { zones }
import ./car { Car }
import ./helpers { coupe, draw_exit_limit, draw_race, left, right, small_section }
import ./models { real_cause, real_start_without, shapes_before }
import ./track { Shape }
import ./units { Kmh }

fn start_without_target(run: Run, zone: Zone) -> Size? {
  start_on_clear_road(run, zone.from, zone.to)
}

test "a hairpin forces braking before a kink that would be flat out" {
  shapes = [Shape.straight(500), left(1000, 5), right(20, 90)]
  run = Run(shapes, coupe, 252)
  [zone] = zones(run) else panic("there should be one zone")
  expect zone.target == :turn(2) and zone.through == [1] and zone.from < 500
  expect start_without_target(run, zone) is none
}

test "a hairpin brings the braking for a faster corner forward" {
  // By itself, the first corner needs (4900 − 1962) / 19.62 = 149.7 m of braking.
  shapes = [Shape.straight(500), left(200, 10), right(20, 90)]
  run = Run(shapes, coupe, 252)
  [zone] = zones(run) else panic("there should be one zone")
  expect zone.through == [1] and start_without_target(run, zone) == 350

  // In the corner, v² = 1962 · sin(asin(0.1) + 2 × 34.9 / 200) = 852, which takes 206.3 m to reach.
  expect zone.from == 293
}

test "the exit limit forces braking before a last turn that would be flat out" {
  run = Run([:straight(500), left(1000, 5)], coupe, 252, exit_limit: 72)
  [zone] = zones(run) else panic("there should be one zone")
  expect zone.target == :exit and zone.through == [1] and zone.to == run.end()
  expect judge(run)[0].is_yellow() and start_without_target(run, zone) is none
}

test "a zone with no turn in it is red" {
  expect not judge(Run([:straight(500)], coupe, 252, exit_limit: 72))[0].is_yellow()
}

test "taking a zone's target away never brings its braking forward" (
  drawn: [Shape],
  any_car: Car,
  entry: Kmh,
) {
  (shapes, car) = (small_section(drawn), each(any_car, Car { ..any_car, downforce: 0 }))
  run = Run(shapes, car, min(entry, Run(shapes, car, 0).fastest_entry()))
  for zone in zones(run) {
    expect (start_without_target(run, zone) else zone.to) >= zone.from
  }
}

// Where the car brakes on the zone's road, in a run of its own that stops short of the target
// and has no exit limit.
fn start_on_shorter_section(zone: Zone, shapes: [Shape], car: Car, entry: Kmh) -> Size? {
  zones(Run(shapes_before(shapes, zone.target), car, entry))
    .first_where(it => it.to > zone.from)?.from
}

test "the wait allows for the speed that the car would gain just before the zone" {
  // The hairpin cuts the last step of acceleration short. Starting from that speed gave a meter
  // more.
  shapes = [Shape.straight(206), right(586, 5), left(288, 14), left(12, 121)]
  car = Car { grip: 109, brakes: 58, power: 325, mass: 277, top_speed: 300 }
  run = Run(shapes, car, 8)
  [zone] = zones(run) else panic("there should be one zone")
  expect start_without_target(run, zone) is not none
  expect start_without_target(run, zone) == start_on_shorter_section(zone, shapes, car, 8)
}

test "the wait allows for the target having held the car just under an earlier limit" {
  // For Turn 3, the car goes round Turn 1 a millionth under its limit. Starting from that speed
  // gave a meter more.
  shapes = [Shape.straight(109), left(32, 49), :straight(2), right(30, 5), left(18, 85)]
  car = Car { grip: 207, brakes: 227, power: 97, mass: 979, top_speed: 212 }
  run = Run(shapes, car, 157)
  zone = zones(run).last() else panic("there should be a zone")
  expect zone.from == 124 and start_on_shorter_section(zone, shapes, car, 157) == 137
  expect start_without_target(run, zone) == 137
}

test "the wait is what the page would show if the section ended before the target" {
  set_time_limit(120s)

  var waits = 0, exit_waits = 0
  (has_wings, has_limit) = (each(false, true), each(false, true))
  for seed in 0..600 {
    drawn = draw_race(u32(seed))
    race = if has_wings { drawn.with_wings(u32(seed)) } else { drawn }
    exit_limit = if has_limit { some(draw_exit_limit(u32(seed))) } else { none }
    run = Run(race.shapes, race.car, race.entry, exit_limit: exit_limit)
    for zone in zones(run) {
      later = start_without_target(run, zone)
      expect later == start_on_shorter_section(zone, race.shapes, race.car, race.entry)
      if later is not none { waits += 1 }
      if later is not none and zone.target is :exit { exit_waits += 1 }
    }
  }

  expect waits >= 50 and (exit_waits >= 10) == has_limit
}

test "a zone is yellow just if cutting the section off after one of its turns lets braking wait" {
  set_time_limit(120s)

  var by_middle = 0, by_end = 0, by_none = 0
  (has_wings, has_limit) = (each(false, true), each(false, true))
  for seed in 0..300 {
    drawn = helpers.draw_tightening_race(u32(seed))
    race = if has_wings { drawn.with_wings(u32(seed)) } else { drawn }
    exit_limit = if has_limit { some(draw_exit_limit(u32(seed))) } else { none }
    run = Run(race.shapes, race.car, race.entry, exit_limit: exit_limit)
    for judged in judge(run) {
      (zone, forcing) = (judged.zone, judged.forcing)
      cause = real_cause(run, zone)
      expect judged.is_yellow() == (cause is not none) and forcing?.cause == cause
      if forcing is some(it) {
        expect it.start_without == real_start_without(run, zone, it.cause)
      }

      match cause {
        some(target) if target != zone.target => by_middle += 1
        some(_) => by_end += 1
        none => if zone.through.size > 1 { by_none += 1 }
      }
    }
  }

  expect by_middle >= 10 and by_end >= 10 and by_none >= 1
}
