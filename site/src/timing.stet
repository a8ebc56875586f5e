// Turns exact times into the whole milliseconds that the page shows.

const nanos_per_ms = 1_000_000

// It's the most that a Size holds, which is over two years.
const max_nanos = 1 << 56

pub fn nearest_ms(nanos: Int) -> Int {
  claim (result * 1_000_000 - nanos).abs() <= 500_000

  (nanos + nanos_per_ms / 2).floor_div(nanos_per_ms)
}

// Rounding each piece's time would let the errors pile up. So this rounds the clock at the end of
// each piece, as a timing beam would, and takes the differences.
pub fn split_times(nanos: [Size]) -> List<Int> {
  proved require nanos.sum() <= max_nanos
  claim never panics
  claim result.size == nanos.size
  claim (result.sum() * nanos_per_ms - nanos.sum()).abs() <= nanos_per_ms / 2
  claim every i in 0..nanos.size {
    result[i] >= 0 and (result[i] * nanos_per_ms - nanos[i]).abs() < nanos_per_ms
  }

  claim every i in 0..nanos.size {
    result[i] == nearest_ms(nanos[..i + 1].sum()) - nearest_ms(nanos[..i].sum())
  }

  claim result.sum() == nearest_ms(nanos.sum())

  var times = List<Int>(), clock = 0
  for i, taken in nanos {
    invariant times.size == i and clock == nanos[..i].sum() and times.sum() == nearest_ms(clock)

    times.push(nearest_ms(clock + taken) - nearest_ms(clock))
    clock += taken
  }

  times
}

// The times of a section's pieces, and of the whole, in milliseconds.
pub type Times { pub readonly pieces: List<Int>, pub readonly total: Int }
  claim @pieces.sum() == @total

pub fn Times.new(nanos: [Size]) -> Times {
  proved require nanos.sum() <= max_nanos
  claim result.pieces == split_times(nanos)

  pieces = split_times(nanos)
  Times { total: pieces.sum(), pieces }
}

// How much longer these times are than the other's, so a gain is negative.
pub fn Times.behind(self, other: Times) -> Times {
  require @pieces.size == other.pieces.size
  claim result.total == @total - other.total and result.pieces.size == @pieces.size
  claim every i in 0..@pieces.size { result.pieces[i] == @pieces[i] - other.pieces[i] }

  var gaps = List<Int>()
  for i, time in @pieces { gaps.push(time - other.pieces[i]) }

  Times { pieces: gaps, total: @total - other.total }
}

test "three pieces of 1.4 ms take 4 ms, and not 3" {
  times = Times([1_400_000, 1_400_000, 1_400_000])
  expect times.pieces == [1, 2, 1] and times.total == 4
}

test "a gain is negative" {
  gaps = Times([2_000_000, 9_000_000]).behind(Times([5_000_000, 8_000_000]))
  expect gaps.pieces == [-3, 1] and gaps.total == -2
}
