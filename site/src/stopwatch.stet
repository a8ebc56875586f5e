// Times a car's speeds over its steps. A clock has the nanoseconds from the start to each point.
import ./step { Step }
import ./timing { Times, nearest_ms }
import ./track { max_pieces }
import ./units { Squared }

// Whether the mean of the two speeds covers the step in this time, to a ten-thousandth of a
// millimeter. The root of a squared speed is in tenths of a km/h, of which 36 make 1 m/s.
spec fn is_duration(step: Step, from: Squared, to: Squared, nanos: Int) -> Bool {
  opaque

  mean = (F64(from).sqrt() + F64(to).sqrt()) / 72.0
  nanos >= 0 and (mean * F64(nanos) / 1e6 - F64(step.length)).abs() <= 1e-4
}

// A meter from rest to a tenth of a km/h takes 72 s.
const longest = 73_000_000_000

// The nanoseconds that a step takes, at a steady acceleration.
fn duration(step: Step, from: Squared, to: Squared) -> Size {
  require from + to > 0
  claim is_duration(step, from, to, result) and result <= longest
  claim never panics

  seconds = 2.0 * step.meters() / (units.to_mps(from) + units.to_mps(to))
  (seconds * 1e9).round().to_int() else never
}

pub spec fn is_clock(steps: [Step], speeds: [Squared], clock: [Size]) -> Bool {
  clock.size == speeds.size
    and 1 <= speeds.size <= steps.size + 1
    and clock[0] == 0
    and every i in 0..speeds.size - 1 {
      is_duration(steps[i], speeds[i], speeds[i + 1], clock[i + 1] - clock[i])
    }
}

pub fn run_clock(steps: [Step], speeds: [Squared]) -> List<Size> {
  require 1 <= speeds.size <= steps.size + 1
  proved require every i in 1..speeds.size { speeds[i] > 0 }
  claim is_clock(steps, speeds, result)

  var clock: List<Size> = [0]
  for i in 0..speeds.size - 1 {
    clock.push(clock[i] + duration(steps[i], speeds[i], speeds[i + 1]))
  }

  clock
}

// Whether there's one time for each piece, which is what the clock gains over that piece's own
// steps when it's read to the millisecond, and the total is its last reading.
pub spec fn are_times(count: Size, steps: [Step], clock: [Size], times: Times) -> Bool {
  clock.size == steps.size + 1
    and times.pieces.size == count
    and times.total == nearest_ms(clock[steps.size])
    and every piece in 0..count {
      (from, to) = (step.start_of(steps, piece), step.end_of(steps, piece))
      times.pieces[piece] == nearest_ms(clock[to]) - nearest_ms(clock[from])
    }
}

pub fn piece_times(count: Size, steps: [Step], clock: [Size]) -> Times {
  require count <= max_pieces
  proved require clock.size == steps.size + 1 and clock[0] == 0
  proved require step.are_in_order(steps) and every it in steps { it.piece < count }
  proved require every i in 0..steps.size { clock[i] <= clock[i + 1] }
  claim are_times(count, steps, clock, result)
  claim never panics

  var nanos = List<Size>()
  for piece in 0..count {
    invariant nanos.size == piece
    invariant every done in 0..=piece { nanos[..done].sum() == clock[step.start_of(steps, done)] }

    (from, to) = (step.start_of(steps, piece), step.end_of(steps, piece))
    prove every i in from..=to { clock[from] <= clock[i] }
    nanos.push(clock[to] - clock[from])
  }

  Times(nanos)
}
