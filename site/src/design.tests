import ./helpers { coupe, left }
import ./presets { Example }

fn of(shapes: [Shape]) -> Design {
  Design { pieces: numbered(shapes), entry: 100, car_a: coupe, car_b: coupe, is_comparing: false }
}

test "straights and turns are numbered separately" {
  found = names([left(9, 9), :straight(9), left(9, 9), left(9, 9), :straight(9)])
  expect found.map(name => name.short) == ["T1", "S1", "T2", "T3", "S2"]
  expect found[2].long == "Turn 2" and found[4].long == "Straight 2"
}

type Edit = insert(u8) | remove(PieceId)

test "a section always has from 1 to 20 pieces, each with its own id" (edits: [Edit]) {
  var section = of([:straight(1)])
  for change in edits {
    match change {
      :insert(at) => section.insert(min(at, section.pieces.size), left(9, 9))
      :remove(id) => section.remove(id)
    }

    expect 1 <= section.pieces.size <= 20 and have_distinct_ids(section.pieces)
  }
}

test "a run-up lengthens the first straight, or else adds one" {
  expect of([:straight(10)]).with_run_up(5)?.shapes() == [Shape.straight(15)]
  expect of([left(9, 9)]).with_run_up(5)?.shapes() == [Shape.straight(5), left(9, 9)]
  expect of([:straight(1999)]).with_run_up(5)?.shapes() == [Shape.straight(5), :straight(1999)]
  expect of([left(9, 9)]).with_run_up(2001) is none
  expect of(List.filled(20, left(9, 9))).with_run_up(5) is none
}

test "a design reads back from JSON, unless it has been damaged" {
  for example in Example.all {
    expect json.try_decode<Design>(json.encode(example.design())) == example.design()
  }

  text = json.encode(of([:straight(10), left(50, 90)]))
  expect json.try_decode<Design>(text.replace(`"radius":50`, `"radius":0`)) is none
  expect json.try_decode<Design>(text.replace(`"id":1`, `"id":0`)) is none
  limited = json.encode(Design { ..of([:straight(10)]), exit_limit: 80 })
  expect json.try_decode<Design>(limited)?.exit_limit == 80
  expect json.try_decode<Design>(limited.replace(`"exit_limit":80`, `"exit_limit":9`)) is none
}

expect Example.all.all(example => example.design().exit_limit is none)
