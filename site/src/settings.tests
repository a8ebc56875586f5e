import ./car { Downforce, Kilograms, Kilowatts, TopSpeed }
import ./track { Angle, Banking, ExitLimit, Length, Radius }
import ./units { CentiG, Kmh }

fn fits(setting: Setting, number: Int) -> Bool {
  match setting {
    :entry | :intended => Kmh.of(number) is not none
    :exit_limit => ExitLimit.of(number) is not none
    :length => Length.of(number) is not none
    :radius => Radius.of(number) is not none
    :angle => Angle.of(number) is not none
    :banking => Banking.of(number) is not none
    :grip | :brakes => CentiG.of(number) is not none
    :downforce => Downforce.of(number) is not none
    :power => Kilowatts.of(number) is not none
    :mass => Kilograms.of(number) is not none
    :top_speed => TopSpeed.of(number) is not none
  }
}

test "whatever a field takes, the rules take too" (setting: Setting, typed: F64) {
  expect fits(setting, setting.low) and fits(setting, setting.high)
  expect not fits(setting, setting.high + 1)
  if setting.read(typed) is some(number) { expect fits(setting, number) }
}

expect Setting.grip.read(1.15) == 115 and Setting.radius.read(32.6) == 33
expect Setting.radius.read(4.0) is none and Setting.radius.read(F64.nan()) is none
expect Setting.grip.range() == "Grip has to be from 0.3 to 4 g."
