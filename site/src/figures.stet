// How numbers and pieces are written on the page.
import ./friction { Limit }
import ./track { Shape }
import ./units { Squared }

// The number that's written with this many places after its point, counted in the last of them.
spec fn read(text: [u8], places: Int) -> Int? {
  (whole, some(part)) = text.cut('.') else return none
  if part.size != places { return none }
  (try parsed_int(whole)) * 10.power(places) + (try parsed_int(part))
}

fn tenths(count: Size) -> Text {
  claim read(result, 1) == count

  "{count / 10}.{count % 10}"
}

fn thousandths(count: Int) -> Text {
  require count >= 0
  claim read(result, 3) == count

  "{count / 1000}.{(count % 1000).zero_pad(3)}"
}

// A squared speed in km/h. It's rounded down, so that a limit is never overstated.
pub fn kmh(speed: Int) -> Text {
  claim read(result, 1) is some(shown) and shown * shown <= speed < (shown + 1) * (shown + 1)

  tenths(speed.isqrt())
}

// A squared speed in m/s, which is rounded down too. 1 m/s is 36 tenths of a km/h.
pub fn mps(speed: Squared) -> Text {
  claim read(result, 3) is some(shown)
    and 1296 * shown * shown <= speed * 1_000_000 < 1296 * (shown + 1) * (shown + 1)

  thousandths((speed * 1_000_000 / 1296).isqrt())
}

// A speed that's only just over a limit is rounded up, so that the two never read the same.
pub fn kmh_over(speed: Int, highest: Int) -> Text {
  tenths(max(speed.isqrt(), highest.isqrt() + 1))
}

// Only a straight has no limit.
pub fn limit(highest: Limit?) -> Text {
  if highest is some(speed) { kmh(speed) } else { "none" }
}

pub fn seconds(ms: Int) -> Text {
  claim read(result, 3) == ms.abs()

  thousandths(ms.abs())
}

pub fn gap(ms: Int) -> Text {
  claim result == (if ms < 0 { "−" } else if ms > 0 { "+" } else { "" }) + seconds(ms)

  sign(ms) + seconds(ms)
}

pub fn signed(amount: F64, places: Int) -> Text {
  rounded = amount.round_to(places)
  sign(rounded.sign().to_int_clamped()) + rounded.abs().to_fixed(places)
}

fn sign(number: Int) -> Str {
  if number < 0 { "−" } else if number > 0 { "+" } else { "" }
}

pub fn meters(length: F64) -> Text { "{length.to_fixed(0)} m" }

pub fn shape(piece: Shape) -> Text {
  match piece {
    :straight(length) => "{length} m"
    :corner(corner) => {
      banked = if corner.banking == 0 {
        ""
      } else {
        ", bank {sign(corner.banking)}{corner.banking.abs()}°"
      }

      "{corner.angle}° {corner.side.name}, r {corner.radius} m{banked}"
    }
  }
}

// The first of 1, 2, 5, 10, 20, 50 and so on, at any scale, that's at least this amount.
pub fn round_step(least: F64) -> F64 {
  power = 10.0.pow(least.log10().floor())
  power * ([1.0, 2.0, 5.0].first_where(factor => power * factor >= least) else 10.0)
}

// Joins names as in "a, b and c".
pub fn listed(names: [Text]) -> Text {
  if names.size < 2 { return names.join("") }
  "{names[..names.size - 1].join(", ")} and {names[names.size - 1]}"
}

expect kmh(640_000) == "80.0" and kmh(639_999) == "79.9"
expect mps(6_350_400) == "70.000" and mps(6_350_399) == "69.999"
expect kmh_over(640_001, 640_000) == "80.1" and kmh_over(810_001, 640_000) == "90.0"
expect limit(none) == "none" and limit(36_000_000) == "600.0" and limit(25_000_000) == "500.0"
expect seconds(12_045) == "12.045" and gap(-5) == "−0.005" and gap(0) == "0.000"
expect signed(-0.001, 2) == "0.00" and signed(1.236, 2) == "+1.24"
expect round_step(20.0) == 20.0 and round_step(21.0) == 50.0 and round_step(0.7) == 1.0
expect listed(["a"]) == "a" and listed(["a", "b", "c"]) == "a, b and c"
