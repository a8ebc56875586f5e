// Checks the table, the headlines and the CSV, for display.tests.
import test_tabs { BrowserTab, css }
import ./display_helpers {
  Racer, gaps_of, limit_text, long_name, number, short_name, span, times_of,
}
import ./figures
import ./grip
import ./page_helpers { download, headlines, milliseconds, splits }
import ./run { Run }
import ./units { Kmh }

pub fn check_speeds(tab: BrowserTab, shown: Racer) {
  (run, rows) = (shown.run, splits(tab))
  expect tab.texts(css(".splits header p"))[0].starts_with("Speeds are {shown.label}'s")
  expect rows.size == run.shapes.size + 1 and rows[run.shapes.size].starts_with("Total | ")
  for piece, shape in run.shapes {
    (from, to) = span(run, piece)
    speeds = if to < run.speeds.size {
      [run.speeds[from], run.speeds[from..=to].sorted()[0], run.speeds[to]].map(figures.kmh)
    } else {
      List<Text>.filled(3, "–")
    }

    about = "{long_name(run, piece)} | {figures.shape(shape)} | {limit_text(run, piece)}"
    expect rows[piece].starts_with("{about} | {speeds.join(" | ")} | ")
  }
}

// The milliseconds in one of the table's columns, which add up to the last of them.
fn column(tab: BrowserTab, heading: Str) -> List<Int>? {
  position = try tab.texts(css(".splits thead th")).find_where(it => it == heading)
  cells = tab.texts(css(".splits tbody tr > :nth-child({position + 1})"))
  if cells.all(cell => cell == "–") { return none }
  times = cells.map(milliseconds)
  expect times[..times.size - 1].sum() == times[times.size - 1]
  times
}

pub fn check_times(tab: BrowserTab, racers: [Racer]) {
  for racer in racers { expect column(tab, racer.label) == times_of(racer.run) }
  expect column(tab, "B − A") == gaps_of(racers)
  gaps = gaps_of(racers) else []
  expect tab.texts(css(".splits .gain")).map(milliseconds) == gaps.filter(gap => gap < 0)
  expect tab.texts(css(".splits .loss")).map(milliseconds) == gaps.filter(gap => gap > 0)
}

pub fn check_headlines(tab: BrowserTab, racers: [Racer], entry: Kmh) {
  var expected = List<Text>()
  for racer in racers {
    expected.push(racer.run.times().map(it => "{figures.seconds(it.total)} s") else "Too fast")
    expected.push("Can enter at up to {racer.run.fastest_entry()} km/h")
    if racer.run.speeds[0] < units.squared(entry) {
      expected.push("Enters at its top speed, {racer.run.speeds[0].isqrt() / 10} km/h")
    }
  }

  if gaps_of(racers)?.last() is some(gap) {
    verdict = if gap == 0 {
      "A dead heat"
    } else if gap < 0 {
      "Car B is quicker"
    } else {
      "Car B is slower"
    }

    expected.extend(["{figures.gap(gap)} s", verdict])
  }

  length = F64(racers[0].run.shapes.sum(shape => Int(shape.length()))) / 1000.0
  expected.extend([figures.meters(length), "Entered at {entry} km/h"])
  if racers[0].run.exit_limit is some(limit) { expected.push("Exit limit {limit} km/h") }
  expect headlines(tab) == expected
  expect tab.texts(css(".summary dt"))[..racers.size] == racers.map(racer => racer.label)
}

pub fn check_download(tab: BrowserTab, racers: [Racer]) {
  rows = download(tab).map(row => row.split(',').list().map(cell => "{cell}"))
  expect rows[0] == ["car", "piece", "meters", "seconds", "meters_per_second", "g", "outcome"]
  expect rows.all(row => not row.has("-0.000"))
  expect rows.size == 1 + racers.sum(racer => racer.run.speeds.size)
  for racer in racers {
    (run, own) = (racer.run, rows.filter(row => row[0] == racer.label))
    expect own.size == run.speeds.size
    check_warning(own, run)
    for point, row in own {
      piece = run.steps.get(point)?.piece else run.shapes.size - 1
      expect row[1] == short_name(run, piece) and number(row[2]) == run.positions[point]
      expect number(row[3]).is_near(F64(run.clock[point]) / 1e9, 0.000501)
      expect -1e-9 <= units.to_mps(run.speeds[point]) - number(row[4]) < 0.001
      expect if point == run.end() {
        row[5] == ""
      } else {
        number(row[5]).is_near(run.acceleration(point), 0.000501)
      }
    }

    // Between the rows at a piece's ends is the very time that the table gives it.
    for piece, time in column(tab, racer.label) else [] {
      (from, to) = if piece < run.shapes.size { span(run, piece) } else { (0, run.end()) }
      expect milliseconds(own[to][3]) == milliseconds(own[from][3]) + time
    }
  }
}

// The file is read without the page. So a car's rows either all say that it's too fast, or cover
// the whole section within every corner's limit and the exit limit.
fn check_warning(rows: [List<Text>], run: Run) {
  if rows.all(row => row.last() == "too_fast") {
    expect run.crash() is not none
    return
  }

  expect rows.all(row => row.last() == "finished")
  expect number(rows[rows.size - 1][2]) == F64(run.shapes.sum(it => Int(it.length()))) / 1000.0
  expect number(rows[rows.size - 1][4]) * 3.6 <= F64(run.exit_limit else 500) + 1e-9
  for piece, shape in run.shapes {
    :corner(corner) = shape else continue
    limit = units.to_mps(grip.limit(corner, run.car))
    name = short_name(run, piece)
    expect rows.all(row => row[1] != name or number(row[4]) <= limit + 1e-9)
  }
}
