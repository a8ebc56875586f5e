// The numbers that the designer can set. Each is a whole number of units, or of hundredths.

// A slider stops at `usual`, so that it's fine enough for common values. More can be typed.
pub table Setting | label: Str       | unit: Str | low: Int | usual: Int | high: Int | per_unit: Int {
  entry           | "Entry speed"    | "km/h"    | 0        | 400        | 500       | 1
  exit_limit      | "Exit limit"     | "km/h"    | 10       | 400        | 500       | 1
  length          | "Length"         | "m"       | 1        | 800        | 2000      | 1
  radius          | "Radius"         | "m"       | 5        | 300        | 1000      | 1
  angle           | "Angle"          | "°"       | 5        | 180        | 270       | 1
  banking         | "Banking"        | "°"       | -15      | 45         | 45        | 1
  grip            | "Grip"           | "g"       | 30       | 300        | 400       | 100
  downforce       | "Downforce"      | "kg"      | 0        | 1500       | 3000      | 1
  brakes          | "Brakes"         | "g"       | 30       | 400        | 400       | 100
  power           | "Power"          | "kW"      | 5        | 900        | 2000      | 1
  mass            | "Mass"           | "kg"      | 100      | 2500       | 10_000    | 1
  top_speed       | "Top speed"      | "km/h"    | 40       | 400        | 500       | 1
  intended        | "Intended speed" | "km/h"    | 10       | 300        | 500       | 1
}

pub fn Setting.can_be_none(self) -> Bool { self is :exit_limit }

pub fn Setting.shown(self, number: Int) -> F64 { F64(number) / F64(@per_unit) }

// What was typed, to the nearest step. It's none if that's out of range.
pub fn Setting.read(self, typed: F64) -> Int? {
  (typed * F64(@per_unit)).round().to_int(@low, @high)
}

pub fn Setting.range(self) -> Text {
  space = if @unit == "°" { "" } else { " " }
  "{@label} has to be from {@shown(@low)} to {@shown(@high)}{space}{@unit}."
}
