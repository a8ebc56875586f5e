// Checks the braking points and the too-fast reports, for display.tests.
import test_tabs { BrowserTab, css }
import ./braking { Zone }
import ./display_helpers { Racer, limit_text, long_name, meters_between, number }
import ./figures
import ./models { real_cause, real_limiting_target, real_start_without, shapes_before }
import ./run { Run }
import ./track { Target }

// Cars that are too fast come first, and then the one that's shown.
pub fn check_findings(tab: BrowserTab, racers: [Racer], shown: Racer) {
  var expected = List<Text>()
  for racer in racers.sorted_by(it => (it.run.crash() is none, it.seat != shown.seat)) {
    run = racer.run
    if run.crash() is some(crash) {
      how = if run.end() == 0 {
        "It starts in"
      } else {
        "Even braking as hard as it can from the start, it reaches"
      }

      (bound, limit) = if crash.target is :turn(piece) {
        ("its grip holds", limit_text(run, piece))
      } else {
        ("the limit is", "{run.exit_limit else 0}.0")
      }

      speed = figures.kmh_over(crash.speed, crash.limit)
      expect number(speed) > number(limit)
      expected.push("{racer.label} enters too fast to recover")
      expected.push("{how} {names_of(run, crash.target).0} at {speed} km/h, where {bound} {limit}.")
      limiting = real_limiting_target(run)
      if shapes_before(run.shapes, limiting).size > shapes_before(run.shapes, crash.target).size {
        expected.push("{names_of(run, limiting).1} sets the fastest entry.")
      }

      expect tab.is_visible("Enter at {run.fastest_entry()} km/h")
      continue
    }

    if racers.size > 1 { expected.push(racer.label) }
    for zone in braking.zones(run) { expected.extend(card(run, zone)) }
    if braking.zones(run).is_empty() { expected.push("{racer.label} never has to brake here.") }
  }

  found = tab.texts(css(".cards .whose, .cards h3, .cards p"))
  expect found.map(text => "{text.cut_text(" For a braking zone").0}") == expected
  expect tab.count(css("article.early")) == expected.count(it => it.contains(" forces braking "))
}

// What a turn or the exit is called as a place, and as the cause of something.
fn names_of(run: Run, target: Target) -> (Text, Text) {
  :turn(piece) = target else return ("the exit", "The exit limit")
  (long_name(run, piece), long_name(run, piece))
}

fn card(run: Run, zone: Zone) -> List<Text> {
  start = long_name(run, run.steps[zone.from].piece)
  place = "At {meters_between(run, 0, zone.from)}, {if start.starts_with("Turn") { "in" } else { "on" }} {start}"
  speeds = "From {figures.kmh(run.speeds[zone.from])} to {figures.kmh(run.speeds[zone.to])} km/h"
  seconds = (run.seconds_at(zone.to) - run.seconds_at(zone.from)).to_fixed(2)
  var lines: List<Text> = [
    "Brake {meters_between(run, zone.from, zone.to)} before {names_of(run, zone.target).0}",
    "{place}. {speeds} in {seconds} s, at up to {zone.peak(run).to_fixed(2)} g.",
  ]
  if zone.through.is_empty() { return lines }

  cause = real_cause(run, zone) else zone.target
  before = shapes_before(run.shapes, cause).size
  earlier = figures.listed(zone.through.filter(it => it < before).map(it => long_name(run, it)))
  if real_cause(run, zone) is none { return lines + ["The car brakes on through {earlier}."] }

  is_last = (run.shapes.find_last_where(shape => shape is :corner(_)) else 0) <= before
  outcome = match real_start_without(run, zone, cause) {
    none => "the car wouldn't brake here at all"
    some(later) => "braking could wait another {meters_between(run, zone.from, later)}"
  }

  others = match (is_last, run.exit_limit is not none and cause is :turn(_)) {
    (true, false) => ""
    (true, true) => " and the exit limit"
    (false, false) => " and the turns after it"
    (false, true) => ", the turns after it and the exit limit"
  }

  lines.push(
    "{names_of(run, cause).1} forces braking before {earlier}. Without it{others}, {outcome}."
  )
  lines
}
