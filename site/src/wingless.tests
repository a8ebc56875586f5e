// A car with no downforce drives just as it did before cars could have any.
import ./helpers { draw_extreme_race, draw_race }
import ./run { Run }

// Every speed and ceiling of both cars in some drawn races, with their times and missing run-ups,
// folded into one number. Braking points are read from the speeds and the ceilings.
fn fingerprint(from: Int, to: Int) -> Int {
  var folded = 0
  for seed in from..to {
    for race in [draw_race(u32(seed)), draw_extreme_race(u32(seed))] {
      for car in [race.car, race.rival] {
        run = Run(race.shapes, car, race.entry)
        for speed in run.speeds + run.ceilings { folded = (folded * 31 + speed) % 1_000_000_007 }
        folded = (folded * 31 + run.clock[run.end()] + run.missing_run_up()) % 1_000_000_007
      }
    }
  }

  folded
}

// The program gave these numbers before it had downforce.
test "12,000 runs without downforce keep every speed and time" {
  set_time_limit(120s)

  expect fingerprint(0, 200) == 46_843_244
  expect fingerprint(200, 3000) == 537_246_212
}
