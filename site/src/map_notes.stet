// What the map says beside the road.
import ./design { Name }
import ./figures
import ./labels { Note }
import ./reading
import ./run { Run }
import ./track { Shape }
import ./yellow { JudgedZone }

pub fn all(
  run: Run,
  zones: [JudgedZone],
  shapes: [Shape],
  names: [Name],
  picked: Size?,
) -> List<Note> {
  var notes = List<Note>()
  if run.crash() is some(crash) {
    detail = "{figures.kmh_over(crash.speed, crash.limit)} km/h"
    notes.push(Note {
      kind: :crash,
      title: "Too fast",
      detail,
      meters: reading.reach(run),
      side: -1.0,
    })
  }

  for judged in zones { notes.push(braking_point(run, judged, names)) }
  for piece, shape in shapes {
    :corner(corner) = shape else continue
    note = turn(run, piece, names[piece], if corner.side is :left { 1.0 } else { -1.0 })
    notes.push(Note { ..note, is_picked: picked == piece })
  }

  notes.push(gate("In", run, 0))
  if run.crash() is none { notes.push(gate("Out", run, run.end())) }
  notes
}

fn braking_point(run: Run, judged: JudgedZone, names: [Name]) -> Note {
  target = design.words_for(judged.zone.target, names).short
  Note {
    kind: if judged.is_yellow() { :early } else { :brake },
    title: if judged.is_yellow() { "Brake early" } else { "Brake" },
    detail: "{figures.meters(judged.zone.meters(run))} to {target}",
    meters: run.positions[judged.zone.from],
    side: -1.0,
  }
}

// A turn's label gives the speeds in and out, or its limit if the car doesn't get through it.
fn turn(run: Run, piece: Size, name: Name, side: F64) -> Note {
  (from, to) = (run.start_of(piece), run.end_of(piece))
  detail = if to <= run.end() {
    (going_in, coming_out) = (figures.kmh(run.speeds[from]), figures.kmh(run.speeds[to]))
    if going_in == coming_out { "{going_in} km/h" } else { "{going_in} → {coming_out}" }
  } else {
    "limit {figures.limit(run.steps[from].limit())}"
  }

  meters = (run.positions[from] + run.positions[to]) / 2.0
  Note { kind: :turn, title: name.long, detail, meters, side }
}

fn gate(title: Str, run: Run, point: Size) -> Note {
  detail = "{figures.kmh(run.speeds[point])} km/h"
  Note { kind: :gate, title, detail, meters: run.positions[point], side: 1.0 }
}
