// What the checks in display.tests share. They name pieces and find their ends in their own way.
import test_tabs { BrowserTab, css }
import ./design { Design, Seat }
import ./figures
import ./grip
import ./layout { Point }
import ./run { Run }

// A car, and what the page should show for it.
pub data Racer { seat: Seat, label: Text, run: Run }

pub fn racers_in(opened: Design) -> List<Racer> {
  shapes = opened.pieces.map(piece => piece.shape)
  (entry, limit) = (opened.entry, opened.exit_limit)
  a = Racer { seat: :a, label: "Car A", run: Run(shapes, opened.car_a, entry, exit_limit: limit) }
  b = Racer { seat: :b, label: "Car B", run: Run(shapes, opened.car_b, entry, exit_limit: limit) }
  if opened.is_comparing { [a, b] } else { [a] }
}

// The points at which a piece starts and ends.
pub fn span(run: Run, piece: Size) -> (Size, Size) {
  (run.steps.count(it => it.piece < piece), run.steps.count(it => it.piece <= piece))
}

pub fn long_name(run: Run, piece: Size) -> Text {
  is_turn = run.shapes[piece] is :corner(_)
  number = run.shapes[..=piece].count(shape => (shape is :corner(_)) == is_turn)
  if is_turn { "Turn {number}" } else { "Straight {number}" }
}

pub fn short_name(run: Run, piece: Size) -> Text {
  long_name(run, piece).replace("Turn ", "T").replace("Straight ", "S")
}

pub fn limit_text(run: Run, piece: Size) -> Text {
  :corner(corner) = run.shapes[piece] else return "none"
  figures.limit(grip.limit(corner, run.car))
}

pub fn meters_between(run: Run, from: Size, to: Size) -> Text {
  figures.meters(run.positions[to] - run.positions[from])
}

// The squared speed changes evenly along a step.
pub fn kmh_at(run: Run, meters: F64) -> F64 {
  at = run.positions[1..run.end()].count(it => it <= meters)
  share = (meters - run.positions[at]) / (run.positions[at + 1] - run.positions[at])
  (F64(run.speeds[at]) + F64(run.speeds[at + 1] - run.speeds[at]) * share).sqrt() / 10.0
}

// A run's times for each piece, and then its total.
pub fn times_of(run: Run) -> List<Int>? { run.times().map(it => it.pieces + [it.total]) }

pub fn gaps_of(racers: [Racer]) -> List<Int>? {
  (a, b) = (try times_of(racers[0].run), try times_of((try racers.get(1)).run))
  List.filled_by(a.size, i => b[i] - a[i])
}

pub fn number(text: Str) -> F64 {
  text.replace("−", "-").to_float() else panic("{text} isn't a number")
}

pub fn points(text: Str) -> List<Point> {
  text.split(' ').list().map(pair => {
    (x, y) = pair.cut(',')
    Point { x: number(x), y: number(y else "") }
  })
}

// An attribute of the nth element that a selector matches among its siblings, counting from zero.
pub fn nth(tab: BrowserTab, parent: Str, selector: Str, n: Int, name: Str) -> Text {
  tab.attribute(css("{parent} > :nth-child({n + 1} of {selector})"), name)
    else panic("it has no {name}")
}
