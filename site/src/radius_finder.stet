// Works backward, from the speed that a corner should have to the radius that gives it.
import ./design { Design, Seat }
import ./dial { Dial }
import ./editing
import ./figures
import ./grip
import ./picks
import ./run { Run }
import ./track { Banking, Corner, Radius, max_radius, min_radius }
import ./units { Kmh }
import ./workbench

// These outlast the view, so that they're still there after a look at another tab.
var speed: Kmh = 100
var chosen_banking: Banking? = none

// The turn that the radius is for. With none, it's for a new turn at the end.
live target: (Size, Corner)? = if picks.piece is some(piece)
    and workbench.shapes[piece] is :corner(corner) {
  (piece, corner)
} else {
  none
}

live position = @target?.0 else workbench.shapes.size
live banking: Banking = @chosen_banking else @target?.1.banking else 0

// A turn starts out with its own banking.
task forget_banking {
  restart on @target

  @chosen_banking = none
}

fn needed(seat: Seat) -> Int {
  grip.radius_for(@speed, @banking, workbench.current.car(seat))
}

// The design with this radius in it, or none if there's no room for another piece.
fn proposal(radius: Radius) -> Design? {
  var next = copy workbench.current
  if @target is some((piece, corner)) {
    next.reshape(next.pieces[piece].id, :corner(Corner { ..corner, radius, banking: @banking }))
  } else {
    if next.free_id() is none { return none }
    next.insert(@position, next.next_corner(radius, @banking))
  }

  next
}

fn aim_at(piece: Int) { picks.select(workbench.current.pieces.get(piece)?.id) }

pub view RadiusFinder() {
  <p class="hint">
    "Say how fast a corner should be, and get the tightest radius that holds that speed."
  </p>
  <label>
    "Corner"
    <select value={@position} on.change={aim_at(value)}>
      for piece, shape in workbench.shapes key piece {
        if shape is :corner(_) {
          <option value={piece}>{workbench.names[piece].long}</option>
        }
      }
      <option value={workbench.shapes.size}>"A new turn at the end"</option>
    </select>
  </label>
  <Dial setting={:intended} number={@speed} on.change={@speed = value}/>
  <Dial setting={:banking} number={@banking} on.change={@chosen_banking = value}/>
  for seat in workbench.seats { <Answer seat={seat}/> }
}

view Answer(seat: Seat) {
  live exact = needed(seat)

  <section class="answer" aria-label="Radius for {seat.label}">
    <h3>
      <span class="dot seat-{seat.name}"></span>
      "{seat.label} needs"
      <b>"{max(@exact, min_radius).with_commas()} m"</b>
    </h3>
    if @exact < min_radius {
      <p>"That's the tightest a corner can be here, and it holds more than {@speed} km/h."</p>
    }
    if Radius.of(max(@exact, min_radius)) is some(radius) {
      <Offer seat={seat} radius={radius}/>
    } else {
      <p>
        "That's wider than the {max_radius} m that a corner can have. Try more banking, or less speed."
      </p>
    }
  </section>
}

view Offer(seat: Seat, radius: Radius) {
  live next = proposal(radius)
  live outlook = @next.map(it => preview(it.run(seat), @position, @speed))

  // The new turn becomes the target, so a second press doesn't add another.
  fn apply() {
    (chosen, piece) = (@next else return, @position)
    editing.replace_with(chosen)
    aim_at(piece)
  }

  <p>{@outlook else "The section is full, so pick one of its turns."}</p>
  if @next == workbench.current {
    <button class="small" disabled>"In use"</button>
  } else if @next is not none {
    <button
      class="small"
      class.primary={seat == picks.seat}
      aria-label="Use {radius} m, for {seat.label}"
      on.click={apply()}
    >
      "Use {radius} m"
    </button>
  }
}

// A corner that holds a speed isn't always driven at it, since the road around it has a say too.
fn preview(run: Run, piece: Size, intended: Kmh) -> Text {
  if run.crash() is not none {
    return "With it, the car enters the section too fast to recover."
  }

  speeds = run.speeds[run.start_of(piece)..=run.end_of(piece)]
  (lowest, highest) = (speeds.min() else 0, speeds.max() else 0)
  (low, high) = (figures.kmh(lowest), figures.kmh(highest))
  taken = if low == high { "at {low} km/h" } else { "at between {low} and {high} km/h" }
  is_short = units.to_kmh(highest) < F64(intended) - 0.1
  reason = if is_short {
    " The road around it, or the engine, keeps it under {intended}."
  } else {
    ""
  }

  "With it, the car takes the turn {taken}.{reason}"
}
