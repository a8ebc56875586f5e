// With no exit limit, a car drives just as it did before a section could have one.
import ./braking
import ./helpers { draw_extreme_race, draw_race }
import ./run { Run }

// A run's speeds and times, its braking points and their waits, or what's said of its crash.
fn figures_of(run: Run) -> List<Int> {
  var all: List<Int> = [run.fastest_entry(), run.limiting_turn() else -1, run.missing_run_up()]
  for speed in run.speeds { all.push(speed) }
  all.extend(run.times()?.pieces else [])
  if run.crash() is some(crash) { all.extend([crash.piece, crash.speed, crash.limit]) }
  for zone in braking.zones(run) {
    all.extend([zone.from, zone.to, zone.target, zone.through.size])
    all.push(zone.start_without_target(run) else -1)
  }

  all
}

// Those of both cars in some drawn races, with and without downforce, folded into one number.
fn fingerprint(from: Int, to: Int) -> Int {
  var folded = 0
  for seed in from..to {
    for drawn in [draw_race(u32(seed)), draw_extreme_race(u32(seed))] {
      for race in [drawn, drawn.with_wings(u32(seed))] {
        for car in [race.car, race.rival] {
          for figure in figures_of(Run(race.shapes, car, race.entry)) {
            folded = (folded * 31 + figure + 1) % 1_000_000_007
          }
        }
      }
    }
  }

  folded
}

// The program gave this number before it had exit limits.
test "8,000 runs with no exit limit keep every speed, braking point and time" {
  set_time_limit(120s)

  expect fingerprint(0, 1000) == 377_455_650
}
