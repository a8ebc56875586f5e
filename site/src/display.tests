// No claim says what a view draws. So these open many designs, read the page back, and compare it
// with runs that they work out themselves, of which `run.stet` has the proofs.
import test_tabs
import ./car { Car }
import ./design { Design, Piece }
import ./display_figures { check_download, check_headlines, check_speeds, check_times }
import ./display_findings { check_findings }
import ./display_helpers { racers_in }
import ./display_map { check_road, check_tags }
import ./display_traces { check_strips, check_traces }
import ./helpers { coupe, left, right }
import ./page_helpers { duel, hot_duel, open_design }
import ./presets { Example, Model }
import ./track { Shape }
import ./units { Kmh }

with test_tabs

fn check_page(opened: Design, is_crowded: Bool = false) {
  tab = open_design(opened)
  racers = racers_in(opened)
  for shown in racers {
    if opened.is_comparing { tab.click("Show {shown.label}") }
    check_speeds(tab, shown)
    check_times(tab, racers)
    check_headlines(tab, racers, opened.entry)
    check_findings(tab, racers, shown)
    check_tags(tab, shown.run, is_crowded)
    check_road(tab, racers, shown)
    check_traces(tab, racers, shown)
  }

  check_download(tab, racers)
  tab.close()
}

// The ids are out of order, as they are once pieces have been moved.
fn race(shapes: [Shape], car_a: Car, car_b: Car, entry: Kmh) -> Design {
  pieces = List.filled_by(shapes.size, i => Piece { id: (i * 7 + 3) % 20, shape: shapes[i] })
  Design { pieces, entry, car_a, car_b, is_comparing: true }
}

test "each example shows its own runs" {
  set_time_limit(120s)

  check_page(Example.all[each(0..6)].design())
}

test "the page shows the right run when either car, or both, is too fast" {
  set_time_limit(120s)

  (weak, strong) = (hot_duel().car_a, hot_duel().car_b)
  shapes = [Shape.straight(60), left(400, 10), right(30, 90, banking: 5), :straight(20)]
  check_page(
    each(
      race(shapes, weak, strong, 200),
      race(shapes, strong, weak, 200),
      race(shapes, strong, weak, 300),
      race(shapes[2..], weak, strong, 80),
      race(shapes, Car { ..weak, top_speed: 220 }, duel().car_b, 500),
    )
  )
}

test "a zone that's early for one car needn't be for the other" {
  set_time_limit(120s)

  shapes = [Shape.straight(400), right(60, 30), left(25, 90), :straight(100), right(40, 60)]
  check_page(race(shapes, Model.gt.car(), Model.kart.car(), 200))
}

test "a long section of twenty pieces shows its own runs" {
  set_time_limit(120s)

  lap = [Shape.straight(331), left(300, 9), right(25, 80), :straight(7), left(60, 45, banking: 45)]
  check_page(race(List.filled_by(20, i => lap[i % 5]), coupe, duel().car_b, 0), is_crowded: true)
}

// A page takes a second to check, so these have a few seeds in place of hundreds of generated ones.
test "a drawn race shows its own runs" {
  set_time_limit(120s)

  seed = each(0..16)
  drawn = helpers.draw_race(u32(seed))
  opened = race(drawn.shapes, drawn.car, drawn.rival, drawn.entry)
  check_page(Design { ..opened, is_comparing: seed % 4 > 0 })
}

test "zones that go through several turns show their own runs" {
  set_time_limit(120s)

  seed = u32(each(0..6))
  drawn = helpers.draw_tightening_race(seed)
  opened = race(drawn.shapes, drawn.car, drawn.rival, drawn.entry)
  limited = Design { ..opened, exit_limit: if seed % 2 == 0 { none } else { 30 } }

  // The turns are so close together that a label may have no room.
  check_page(limited, is_crowded: true)
}

test "pieces and cars at the ends of their ranges show their own runs" {
  set_time_limit(120s)

  drawn = helpers.draw_extreme_race(u32(each(0..10)))
  check_page(race(drawn.shapes, drawn.car, drawn.rival, drawn.entry))
}

test "cars with downforce show their own runs" {
  set_time_limit(120s)

  seed = u32(each(0..9))
  wingless = if seed < 6 { helpers.draw_race(seed) } else { helpers.draw_extreme_race(seed) }
  drawn = wingless.with_wings(seed)
  check_page(race(drawn.shapes, drawn.car, drawn.rival, drawn.entry))
}

test "sections with an exit limit show their own runs" {
  set_time_limit(120s)

  seed = u32(each(0..10))
  wingless = if seed < 7 { helpers.draw_race(seed) } else { helpers.draw_extreme_race(seed) }
  drawn = if seed % 2 == 0 { wingless } else { wingless.with_wings(seed) }
  opened = race(drawn.shapes, drawn.car, drawn.rival, drawn.entry)
  check_page(Design { ..opened, exit_limit: 10 + 5 * Int(seed) })
}

test "the page shows the right run when a car is too fast for the exit limit" {
  set_time_limit(120s)

  // Car B always gets through. Car A does too, or else fails at the exit, or at the turn.
  shapes = [Shape.straight(150), left(100, 10), :straight(10)]
  opened = race(shapes, hot_duel().car_a, hot_duel().car_b, each(200, 220, 240))
  check_page(Design { ..opened, exit_limit: 30 })
}

// This needs a real browser's layout, so it's kept apart from the rest, which are quicker without.
test "each piece's name and gap are over that piece" {
  set_time_limit(120s)

  opened = Example.all[each(0..6)].design()
  check_strips(open_design(opened), racers_in(opened))
}
