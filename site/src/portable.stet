// The forms in which a design and its results leave the page.
import codec
import json
import ./design { Design, Name, Seat }
import ./run { Run }
import ./units

// What goes after the # in a link.
pub fn to_fragment(shared: Design) -> Text { codec.base64_url(json.encode(shared)) }

pub fn from_fragment(fragment: Str) -> Design? {
  json.try_decode<Design>(try (try codec.from_base64_exact(fragment, codec.base64_url_safe)).utf8())
}

// A row for each point that each car reaches, in the units that a game engine would use.
pub fn to_csv(seats: [Seat], runs: [Run], names: [Name]) -> Text {
  var csv = "car,piece,meters,seconds,meters_per_second,g\n"
  for i, run in runs {
    for point in 0..=run.end() {
      piece = names[run.steps[min(point, run.steps.size - 1)].piece].short
      place = "{run.positions[point].to_fixed(3)},{run.seconds_at(point).to_fixed(3)}"
      speed = units.to_mps(run.speeds[point]).to_fixed(3)
      g = if point < run.end() { run.acceleration(point).to_fixed(3) } else { "" }
      csv.add("{seats[i].label},{piece},{place},{speed},{g}\n")
    }
  }

  csv
}
