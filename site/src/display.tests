// No claim says what a view draws. So these open many designs, read the page back, and compare it
// with runs that they work out themselves, of which `run.stet` has the proofs.
import test_tabs { BrowserTab, css }
import ./car { Car }
import ./design { Design, Piece, Seat }
import ./helpers { coupe, left, right }
import ./page_helpers { download, duel, headlines, open_design, solo, splits }
import ./presets { Example }
import ./run { Run }
import ./track { Shape }
import ./units { Kmh }
import ./figures
import ./grip

with test_tabs

// A car, and what the page should show for it.
data Racer { seat: Seat, label: Text, run: Run }

fn racers_in(opened: Design) -> List<Racer> {
  shapes = opened.pieces.map(piece => piece.shape)
  a = Racer { seat: :a, label: "Car A", run: Run(shapes, opened.car_a, opened.entry) }
  b = Racer { seat: :b, label: "Car B", run: Run(shapes, opened.car_b, opened.entry) }
  if opened.is_comparing { [a, b] } else { [a] }
}

fn check_page(opened: Design) {
  tab = open_design(opened)
  racers = racers_in(opened)
  for shown in racers {
    if opened.is_comparing { tab.click("Show {shown.label}") }
    check_speeds(tab, shown)
    check_times(tab, racers)
    check_headlines(tab, racers, opened.entry)
  }

  check_download(tab, racers)
  tab.close()
}

// The ids are out of order, as they are once pieces have been moved.
fn race(shapes: [Shape], car_a: Car, car_b: Car, entry: Kmh) -> Design {
  pieces = List.filled_by(shapes.size, i => Piece { id: (i * 7 + 3) % 20, shape: shapes[i] })
  Design { pieces, entry, car_a, car_b, is_comparing: true }
}

test "each example shows its own runs" {
  set_time_limit(120s)

  check_page(Example.all[each(0..6)].design())
}

test "the page shows the right run when either car, or both, is too fast" {
  set_time_limit(120s)

  (weak, strong) = (duel().car_a, duel().car_b)
  shapes = [Shape.straight(60), left(400, 10), right(30, 90, banking: 5), :straight(20)]
  check_page(
    each(
      race(shapes, weak, strong, 200),
      race(shapes, strong, weak, 200),
      race(shapes, strong, weak, 300),
      race(shapes[2..], weak, strong, 80),
    )
  )
}

test "a long section of twenty pieces shows its own runs" {
  set_time_limit(120s)

  lap = [Shape.straight(331), left(300, 9), right(25, 80), :straight(7), left(60, 45, banking: 45)]
  check_page(race(List.filled_by(20, i => lap[i % 5]), coupe, duel().car_b, 0))
}

// A page takes a second to check, so these have a few seeds in place of hundreds of generated ones.
test "a drawn race shows its own runs" {
  set_time_limit(120s)

  seed = each(0..16)
  drawn = helpers.draw_race(u32(seed))
  opened = race(drawn.shapes, drawn.car, drawn.rival, drawn.entry)
  check_page(Design { ..opened, is_comparing: seed % 4 > 0 })
}

test "pieces and cars at the ends of their ranges show their own runs" {
  set_time_limit(120s)

  drawn = helpers.draw_extreme_race(u32(each(0..10)))
  check_page(race(drawn.shapes, drawn.car, drawn.rival, drawn.entry))
}

// The points at which a piece starts and ends.
fn span(run: Run, piece: Size) -> (Size, Size) {
  (run.steps.count(it => it.piece < piece), run.steps.count(it => it.piece <= piece))
}

fn long_name(run: Run, piece: Size) -> Text {
  is_turn = run.shapes[piece] is :corner(_)
  number = run.shapes[..=piece].count(shape => (shape is :corner(_)) == is_turn)
  if is_turn { "Turn {number}" } else { "Straight {number}" }
}

fn short_name(run: Run, piece: Size) -> Text {
  long_name(run, piece).replace("Turn ", "T").replace("Straight ", "S")
}

fn number(text: Str) -> F64 {
  text.replace("−", "-").to_float() else panic("{text} isn't a number")
}

fn milliseconds(cell: Str) -> Int? { cell.replace(".", "").replace("−", "-").to_int() }

fn limit_text(run: Run, piece: Size) -> Text {
  :corner(corner) = run.shapes[piece] else return "none"
  figures.limit(grip.limit(corner, run.car.grip))
}

fn check_speeds(tab: BrowserTab, shown: Racer) {
  (run, rows) = (shown.run, splits(tab))
  expect tab.texts(css(".splits header p"))[0].starts_with("Speeds are {shown.label}'s")
  expect rows.size == run.shapes.size + 1 and rows[run.shapes.size].starts_with("Total | ")
  for piece, shape in run.shapes {
    (from, to) = span(run, piece)
    speeds = if to < run.speeds.size {
      [run.speeds[from], run.speeds[from..=to].sorted()[0], run.speeds[to]].map(figures.kmh)
    } else {
      List<Text>.filled(3, "–")
    }

    about = "{long_name(run, piece)} | {figures.shape(shape)} | {limit_text(run, piece)}"
    expect rows[piece].starts_with("{about} | {speeds.join(" | ")} | ")
  }
}

// The milliseconds in one of the table's columns, which add up to the last of them.
fn column(tab: BrowserTab, heading: Str) -> List<Int>? {
  position = try tab.texts(css(".splits thead th")).find_where(it => it == heading)
  cells = tab.texts(css(".splits tbody tr > :nth-child({position + 1})"))
  if cells.all(cell => cell == "–") { return none }
  times = cells.map(cell => milliseconds(cell) else panic("{cell} isn't a time"))
  expect times[..times.size - 1].sum() == times[times.size - 1]
  times
}

// A run's times for each piece, and then its total.
fn times_of(run: Run) -> List<Int>? { run.times().map(it => it.pieces + [it.total]) }

fn gaps_of(racers: [Racer]) -> List<Int>? {
  (a, b) = (try times_of(racers[0].run), try times_of((try racers.get(1)).run))
  List.filled_by(a.size, i => b[i] - a[i])
}

fn check_times(tab: BrowserTab, racers: [Racer]) {
  for racer in racers { expect column(tab, racer.label) == times_of(racer.run) }
  expect column(tab, "B − A") == gaps_of(racers)
  gaps = gaps_of(racers) else []
  expect tab.texts(css(".splits .gain")).filter_map(milliseconds) == gaps.filter(gap => gap < 0)
  expect tab.texts(css(".splits .loss")).filter_map(milliseconds) == gaps.filter(gap => gap > 0)
}

fn check_headlines(tab: BrowserTab, racers: [Racer], entry: Kmh) {
  var expected = List<Text>()
  for racer in racers {
    expected.push(racer.run.times().map(it => "{figures.seconds(it.total)} s") else "Too fast")
    expected.push("Can enter at up to {racer.run.fastest_entry()} km/h")
  }

  if gaps_of(racers)?.last() is some(gap) {
    verdict = if gap == 0 {
      "A dead heat"
    } else if gap < 0 {
      "Car B is quicker"
    } else {
      "Car B is slower"
    }

    expected.extend(["{figures.gap(gap)} s", verdict])
  }

  length = F64(racers[0].run.shapes.sum(shape => Int(shape.length()))) / 1000.0
  expect headlines(tab) == expected + [figures.meters(length), "Entered at {entry} km/h"]
  expect tab.texts(css(".summary dt"))[..racers.size] == racers.map(racer => racer.label)
}

fn check_download(tab: BrowserTab, racers: [Racer]) {
  rows = download(tab).map(row => row.split(',').list().map(cell => "{cell}"))
  expect rows[0] == ["car", "piece", "meters", "seconds", "meters_per_second", "g"]
  expect rows.size == 1 + racers.sum(racer => racer.run.speeds.size)
  for racer in racers {
    (run, own) = (racer.run, rows.filter(row => row[0] == racer.label))
    expect own.size == run.speeds.size
    for point, row in own {
      piece = run.steps.get(point)?.piece else run.shapes.size - 1
      expect row[1] == short_name(run, piece) and number(row[2]) == run.positions[point]
      expect number(row[3]).is_near(F64(run.clock[point]) / 1e9, 0.000501)
      expect -1e-9 <= units.to_mps(run.speeds[point]) - number(row[4]) < 0.001
      expect if point == run.end() {
        row[5] == ""
      } else {
        number(row[5]).is_near(run.acceleration(point), 0.000501)
      }
    }

    // Between the rows at a piece's ends is the very time that the table gives it.
    for piece, time in column(tab, racer.label) else [] {
      (from, to) = if piece < run.shapes.size { span(run, piece) } else { (0, run.end()) }
      expect milliseconds(own[to][3]) == (milliseconds(own[from][3]) else 0) + time
    }
  }
}
