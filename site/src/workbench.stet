// The design that's open, and the runs that follow from it.
import ./design { Seat }
import ./run { Run }
import ./saving
import ./yellow { JudgedZone }

pub live current = saving.current.design

pub live shapes = @current.shapes()
pub live names = design.names(@shapes)

pub live run_a = @current.run(:a)
pub live run_b: Run? = if @current.is_comparing { @current.run(:b) } else { none }

live zones_a = yellow.judge(@run_a)
live zones_b = @run_b.map(yellow.judge)

pub live seats: List<Seat> = if @current.is_comparing { [:a, :b] } else { [:a] }
pub live runs = @seats.map(which => run_of(which))
pub live length = @run_a.positions[@run_a.steps.size]

// How much longer car B takes than car A, if both get through.
pub live gaps = if @run_a.times() is some(a) { @run_b?.times()?.behind(a) } else { none }

pub fn run_of(which: Seat) -> Run {
  if which is :b and @run_b is some(run) { run } else { @run_a }
}

pub fn zones_of(which: Seat) -> List<JudgedZone> {
  if which is :b and @zones_b is some(judged) { judged } else { @zones_a }
}

pub fn span_of(piece: Size) -> (F64, F64) {
  (@run_a.positions[@run_a.start_of(piece)], @run_a.positions[@run_a.end_of(piece)])
}
