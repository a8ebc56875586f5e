// The designs that others have replaced. Undo ends with its tab, so these are saved instead.
import ./car { Car }
import ./design { Design }
import ./figures
import ./presets { Example }

// An example that hasn't been changed can be opened again anyway.
pub fn is_worth_keeping(replaced: Design) -> Bool {
  not Example.all.any(example => example.design() == replaced)
}

// A design never leaves the list or moves in it, so it keeps its number.
pub fn keep(edit kept: List<Design>, replaced: Design) {
  claim kept.has(replaced)
  claim kept.size >= old kept.size and every i, it in old kept { kept[i] == it }

  if not kept.has(replaced) { kept.push(replaced) }
}

// Two tabs may have saved the same design.
pub fn each_once(kept: [Design]) -> List<Design> {
  claim every it: Design { result.has(it) == kept.has(it) }
  claim every later in 0..result.size {
    every sooner in 0..later { result[sooner] != result[later] }
  }

  Set.of(kept).keys()
}

fn name_of(car: Car) -> Text { presets.model_of(car)?.label else presets.custom }

pub fn label(position: Size, kept: Design) -> Text {
  length = F64(kept.shapes().sum(shape => Int(shape.length()))) / 1000.0
  size = "{kept.pieces.size.with_noun("piece", "pieces")}, {figures.meters(length)}"
  cars = if kept.is_comparing {
    "{name_of(kept.car_a)} and {name_of(kept.car_b)}"
  } else {
    name_of(kept.car_a)
  }

  limit = if kept.exit_limit is some(speed) { ", exit limit {speed} km/h" } else { "" }
  "Design {position + 1}: {size}, {cars}, entered at {kept.entry} km/h{limit}"
}
