// Pins the answers for thousands of drawn runs, so that a saved design keeps its figures.
import ./braking
import ./helpers { Race, draw_extreme_race, draw_race }
import ./run { Run }
import ./track { Target }
import ./yellow

// The figures of both cars' runs in each seed's races, folded into one number.
fn fingerprint(
  from: Int,
  to: Int,
  races_for: fn(u32) -> List<Race>,
  figures_of: fn(Run) -> List<Int>,
) -> Int {
  var folded = 0
  for seed in from..to {
    for race in races_for(u32(seed)) {
      for car in [race.car, race.rival] {
        for figure in figures_of(Run(race.shapes, car, race.entry)) {
          folded = (folded * 31 + figure) % 1_000_000_007
        }
      }
    }
  }

  folded
}

fn without_wings(seed: u32) -> List<Race> { [draw_race(seed), draw_extreme_race(seed)] }

// Braking points are read from the speeds and the ceilings.
fn speeds_and_time(run: Run) -> List<Int> {
  (run.speeds + run.ceilings).map(speed => Int(speed))
    + [run.clock[run.end()] + run.missing_run_up()]
}

// These numbers are from a version of the program that had no downforce.
test "12,000 runs without downforce keep every speed and time" {
  set_time_limit(120s)

  expect fingerprint(0, 200, without_wings, speeds_and_time) == 46_843_244
  expect fingerprint(200, 3000, without_wings, speeds_and_time) == 537_246_212
}

fn with_and_without_wings(seed: u32) -> List<Race> {
  without_wings(seed).flat_map(race => [race, race.with_wings(seed)])
}

fn piece_of(target: Target) -> Int {
  :turn(piece) = target else panic("these runs have no exit limit")
  piece
}

// A run's speeds and times, its braking points and their waits, or what's said of its crash.
fn answers(run: Run) -> List<Int> {
  var all: List<Int> = [
    run.fastest_entry(),
    run.limiting_target().map(piece_of) else -1,
    run.missing_run_up(),
  ]
  for speed in run.speeds { all.push(speed) }
  all.extend(run.times()?.pieces else [])
  if run.crash() is some(crash) {
    all.extend([piece_of(crash.target), crash.speed, crash.limit])
  }

  for zone in braking.zones(run) {
    all.extend([zone.from, zone.to, piece_of(zone.target), zone.through.size])
    all.push(yellow.start_on_clear_road(run, zone.from, zone.to) else -1)
  }

  all
}

// This number is from a version that had no exit limits. Adding 1 keeps each figure from being
// negative.
test "8,000 runs with no exit limit keep every speed, braking point and time" {
  set_time_limit(120s)

  expect fingerprint(0, 1000, with_and_without_wings, run => answers(run).map(it => it + 1))
    == 377_455_650
}
