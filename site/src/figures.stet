// How numbers and pieces are written on the page.
import ./friction { Limit }
import ./track { Shape }
import ./units { max_squared }

fn tenths(count: Int) -> Text { "{count / 10}.{count % 10}" }

// A squared speed in km/h. It's rounded down, so that a limit is never overstated.
pub fn kmh(speed: Int) -> Text { tenths(speed.isqrt()) }

// A speed that's only just over a limit is rounded up, so that the two never read the same.
pub fn kmh_over(speed: Int, highest: Int) -> Text {
  tenths(max(speed.isqrt(), highest.isqrt() + 1))
}

// A limit that no car can reach is as good as none.
pub fn limit(highest: Limit?) -> Text {
  if highest is some(speed) and speed <= max_squared { kmh(speed) } else { "none" }
}

pub fn seconds(ms: Int) -> Text { "{ms.abs() / 1000}.{(ms.abs() % 1000).zero_pad(3)}" }

pub fn gap(ms: Int) -> Text { sign(ms) + seconds(ms) }

pub fn signed(amount: F64, places: Int) -> Text {
  rounded = amount.round_to(places)
  sign(rounded.sign().to_int_clamped()) + rounded.abs().to_fixed(places)
}

fn sign(number: Int) -> Str {
  if number < 0 { "−" } else if number > 0 { "+" } else { "" }
}

pub fn meters(length: F64) -> Text { "{length.to_fixed(0)} m" }

pub fn shape(piece: Shape) -> Text {
  match piece {
    :straight(length) => "{length} m"
    :corner(corner) => {
      banked = if corner.banking == 0 {
        ""
      } else {
        ", bank {sign(corner.banking)}{corner.banking.abs()}°"
      }

      "{corner.angle}° {corner.side.name}, r {corner.radius} m{banked}"
    }
  }
}

// The first of 1, 2, 5, 10, 20, 50 and so on, at any scale, that's at least this amount.
pub fn round_step(least: F64) -> F64 {
  power = 10.0.pow(least.log10().floor())
  power * ([1.0, 2.0, 5.0].first_where(factor => power * factor >= least) else 10.0)
}

// Joins names as in "a, b and c".
pub fn listed(names: [Text]) -> Text {
  if names.size < 2 { return names.join("") }
  "{names[..names.size - 1].join(", ")} and {names[names.size - 1]}"
}

expect kmh(640_000) == "80.0" and kmh(639_999) == "79.9"
expect kmh_over(640_001, 640_000) == "80.1" and kmh_over(810_001, 640_000) == "90.0"
expect limit(none) == "none" and limit(25_000_001) == "none" and limit(25_000_000) == "500.0"
expect seconds(12_045) == "12.045" and gap(-5) == "−0.005" and gap(0) == "0.000"
expect signed(-0.001, 2) == "0.00" and signed(1.236, 2) == "+1.24"
expect round_step(20.0) == 20.0 and round_step(21.0) == 50.0 and round_step(0.7) == 1.0
expect listed(["a"]) == "a" and listed(["a", "b", "c"]) == "a, b and c"
