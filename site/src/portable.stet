// The forms in which a design and its results leave the page.
import codec
import json
import ./design { Design, Name, Seat }
import ./figures
import ./run { Run }
import ./timing

// What goes after the # in a link.
pub fn to_fragment(shared: Design) -> Text { codec.base64_url(json.encode(shared)) }

pub fn from_fragment(fragment: Str) -> Design? {
  json.try_decode<Design>(try (try codec.from_base64_exact(fragment, codec.base64_url_safe)).utf8())
}

// A row for each point that each car reaches, in the units that a game engine would use. Times
// and speeds are rounded as the table rounds them. Every row has the outcome, since some may be
// read without the rest.
pub fn to_csv(seats: [Seat], runs: [Run], names: [Name]) -> Text {
  var csv = "car,piece,meters,seconds,meters_per_second,g,outcome\n"
  for i, run in runs {
    outcome = if run.crash() is none { "finished" } else { "too_fast" }
    for point in 0..=run.end() {
      piece = names[run.steps[min(point, run.steps.size - 1)].piece].short
      seconds = figures.seconds(timing.nearest_ms(run.clock[point]))
      place = "{run.positions[point].to_fixed(3)},{seconds}"
      speed = figures.mps(run.speeds[point])
      g = if point < run.end() { run.acceleration(point).round_to(3).to_fixed(3) } else { "" }
      csv.add("{seats[i].label},{piece},{place},{speed},{g},{outcome}\n")
    }
  }

  csv
}
