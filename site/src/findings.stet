// Says in words where the car brakes and why, or that it came in too fast.
import icons { Icon }
import ./braking { Zone }
import ./design { Design, Seat, TargetWords }
import ./editing
import ./figures
import ./picks
import ./run { Crash, Run }
import ./track { Target }
import ./workbench
import ./yellow { Forcing }

pub view Findings() {
  // The car that's on the map comes first.
  live seats = workbench.seats.sorted_by(seat => seat != picks.seat)

  <section class="panel findings">
    <header><h2>"Braking points"</h2></header>
    <div class="cards">
      for seat in @seats {
        if workbench.run_of(seat).crash() is some(crash) { <TooFast seat={seat} crash={crash}/> }
      }
      for seat in @seats {
        if workbench.run_of(seat).crash() is none { <BrakingPoints seat={seat}/> }
      }
    </div>
  </section>
}

view BrakingPoints(seat: Seat) {
  live run = workbench.run_of(seat)
  live zones = workbench.zones_of(seat)

  if workbench.current.is_comparing {
    <div class="whose"><span class="dot seat-{seat.name}"></span>{seat.label}</div>
  }
  for i, judged in @zones key i {
    <BrakingPoint zone={judged.zone} forcing={judged.forcing} run={@run}/>
  }
  if @zones.is_empty() {
    <p>
      "{seat.label} never has to brake here. For a braking zone, put a tighter corner after a longer straight."
    </p>
  }
}

fn name_of(piece: Size) -> Text { workbench.names[piece].long }

fn names_of(pieces: [Size]) -> Text { figures.listed(pieces.map(piece => name_of(piece))) }

fn words_for(target: Target) -> TargetWords { design.words_for(target, workbench.names) }

view TooFast(seat: Seat, crash: Crash) {
  live run = workbench.run_of(seat)
  live entry = @run.fastest_entry()
  live run_up = @run.missing_run_up()
  live limiting_target = @run.limiting_target()

  <article class="too-fast" role="alert">
    <h3><Icon name={icons.triangle_alert}/>"{seat.label} enters too fast to recover"</h3>
    <p>{explain_crash(@run, crash)}</p>
    if @limiting_target is some(target) and target.is_after(crash.target) {
      <p class="why">"{words_for(target).cause} sets the fastest entry."</p>
    }
    <div class="row">
      <button
        class="small"
        on.click={editing.replace_with(Design { ..workbench.current, entry: @entry })}
      >
        "Enter at {@entry} km/h"
      </button>
      if workbench.current.with_run_up(@run_up) is some(longer) {
        <button class="small" on.click={editing.replace_with(longer)}>
          "Add {@run_up} m of run-up"
        </button>
      }
    </div>
  </article>
}

fn explain_crash(run: Run, crash: Crash) -> Text {
  how = if run.end() == 0 {
    "It starts in"
  } else {
    "Even braking as hard as it can from the start, it reaches"
  }

  words = words_for(crash.target)
  (speed, limit) = (figures.kmh_over(crash.speed, crash.limit), figures.kmh(crash.limit))
  "{how} {words.place} at {speed} km/h, where {words.limit_is} {limit}."
}

view BrakingPoint(zone: Zone, forcing: Forcing?, run: Run) {
  <article class.early={forcing is not none}>
    <h3>"Brake {figures.meters(zone.meters(run))} before {words_for(zone.target).place}"</h3>
    <p>{describe(zone, run)}</p>
    if forcing is some(forced) {
      <p class="why">
        <strong>
          "{words_for(forced.cause).cause} forces braking before {names_of(forced.before)}."
        </strong>
        " {explain_wait(zone, forced, run)}"
      </p>
    } else if not zone.through.is_empty() {
      <p class="why">"The car brakes on through {names_of(zone.through)}."</p>
    }
  </article>
}

fn describe(zone: Zone, run: Run) -> Text {
  piece = run.steps[zone.from].piece
  preposition = if workbench.shapes[piece] is :corner(_) { "in" } else { "on" }
  place = "At {figures.meters(run.positions[zone.from])}, {preposition} {name_of(piece)}."
  speeds = "From {figures.kmh(run.speeds[zone.from])} to {figures.kmh(run.speeds[zone.to])} km/h"
  seconds = run.seconds_at(zone.to) - run.seconds_at(zone.from)
  "{place} {speeds} in {seconds.to_fixed(2)} s, at up to {zone.peak(run).to_fixed(2)} g."
}

fn explain_wait(zone: Zone, forcing: Forcing, run: Run) -> Text {
  without = "Without {figures.listed(cleared(forcing.cause, run))}"
  later = forcing.start_without else return "{without}, the car wouldn't brake here at all."

  // The shortest step would round to no wait at all.
  wait = run.positions[later] - run.positions[zone.from]
  "{without}, braking could wait another {wait.to_fixed(if wait < 0.5 { 1 } else { 0 })} m."
}

// The road is cleared from the cause on, and a later turn or the exit limit might need the same
// braking.
fn cleared(cause: Target, run: Run) -> List<Text> {
  var gone: List<Text> = ["it"]
  last_turn = run.shapes.find_last_where(shape => shape is :corner(_))
  if last_turn is some(piece) and Target.turn(piece).is_after(cause) {
    gone.push("the turns after it")
  }

  if run.exit_limit is not none and Target.exit.is_after(cause) { gone.push("the exit limit") }

  gone
}
