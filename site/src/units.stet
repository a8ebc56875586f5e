// The units that the rules count in. They're whole numbers, so that no rounding can carry a speed
// over a limit.

pub const max_kmh = 500
pub const max_squared = 25_000_000

pub type Kmh = Int where 0 <= it <= max_kmh

// The square of a speed in tenths of a km/h. Steady braking takes the same amount off this for
// each meter, and a corner's limit is in proportion to its radius, so the rules need no roots.
pub type Squared = Int where 0 <= it <= max_squared

// An acceleration in hundredths of a g.
pub type CentiG = Int where 30 <= it <= 400

// 9.81 m/s², in hundredths of a Squared for each meter.
pub const gravity = 1_271_376

// 1 m/s is 36 tenths of a km/h.
const tenths_per_mps = 36.0

pub fn squared(speed: Kmh) -> Squared { speed * speed * 100 }

pub fn to_mps(speed: Int) -> F64 { F64(speed).sqrt() / tenths_per_mps }

pub fn to_kmh(speed: Int) -> F64 { F64(speed).sqrt() / 10.0 }

pub fn from_mps(speed: F64) -> Squared {
  (speed * tenths_per_mps).powi(2).round().to_int_clamped(0, max_squared)
}

expect squared(max_kmh) == max_squared
expect to_mps(squared(36)) == 10.0 and to_kmh(squared(36)) == 36.0
expect from_mps(10.0) == squared(36)
