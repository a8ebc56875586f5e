// How earlier designs are listed and described. saving.stet decides which are kept.
import ./car { Car }
import ./design { Design }
import ./figures
import ./presets

// Adds a design unless it's there already, and leaves the others where they are.
pub fn add_once(edit designs: List<Design>, added: Design) {
  claim designs.has(added)
  claim designs.size >= old designs.size and every i, it in old designs { designs[i] == it }

  if not designs.has(added) { designs.push(added) }
}

// Two tabs may have saved the same design.
pub fn each_once(kept: [Design]) -> List<Design> {
  claim every it: Design { result.has(it) == kept.has(it) }
  claim every later in 0..result.size {
    every sooner in 0..later { result[sooner] != result[later] }
  }

  Set.of(kept).keys()
}

fn name_of(car: Car) -> Text { presets.model_of(car)?.label else presets.custom }

pub fn label(position: Size, kept: Design) -> Text {
  length = F64(kept.shapes().sum(shape => Int(shape.length()))) / 1000.0
  size = "{kept.pieces.size.with_noun("piece", "pieces")}, {figures.meters(length)}"
  cars = if kept.is_comparing {
    "{name_of(kept.car_a)} and {name_of(kept.car_b)}"
  } else {
    name_of(kept.car_a)
  }

  limit = if kept.exit_limit is some(speed) { ", exit limit {speed} km/h" } else { "" }
  "Design {position + 1}: {size}, {cars}, entered at {kept.entry} km/h{limit}"
}
