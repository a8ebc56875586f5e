// The charts of speed, acceleration and the gap between the cars, along the section.
import ./chart { Chart, percent }
import ./cursor
import ./design { Seat }
import ./figures
import ./layout { Point }
import ./picks
import ./plot { Axis }
import ./reading
import ./timing { Times }
import ./units
import ./workbench

pub view Traces() {
  <section class="panel traces">
    <header>
      <h2>"Traces"</h2>
      <Readout/>
    </header>
    <div class="plots">
      <div class="strip names">
        for piece, name in workbench.names key piece {
          <Over piece={piece}><span>{name.short}</span></Over>
        }
      </div>
      <Speed/>
      <Acceleration/>
      if workbench.gaps is some(gaps) { <Gap gaps={gaps}/> }
      <Distance/>
    </div>
  </section>
}

view Readout() {
  <p class="readout">
    <span>"At {figures.meters(cursor.meters)}"</span>
    for seat in workbench.seats {
      <span>
        <i class="dot seat-{seat.name}"></i>
        if reading.at(workbench.run_of(seat), cursor.meters) is some(here) {
          "{seat.label}: {figures.kmh(here.speed)} km/h, {figures.signed(here.acceleration, 2)} g"
        } else {
          "{seat.label}: off the road"
        }
      </span>
    }
  </p>
}

// A box that spans one piece.
view Over(piece: Size, children: view()) {
  (from, to) = workbench.span_of(piece)

  <div style.left="{percent(from)}%" style.width="{percent(to - from)}%">children()</div>
}

fn heights(lines: [List<Point>]) -> List<F64> { lines.flat_map(line => line.map(point => point.y)) }

// A line for each car. It's dashed for one that's braking in vain.
view Lines(lines: [List<Point>]) {
  for i, seat in workbench.seats key seat {
    <polyline
      class="line seat-{seat.name}"
      class.doomed={workbench.run_of(seat).crash() is not none}
      points={plot.text(lines[i])}
    />
  }
}

view Speed() {
  live lines = workbench.runs.map(run => plot.speed(run))
  live axis = Axis(heights(@lines), 6.0)

  <Chart name="speed" title="Speed in km/h (dotted: grip limits)" axis={@axis}>
    for seat in workbench.seats { <Limits seat={seat}/> }
    <Lines lines={@lines}/>
    view notes() {
      for seat in workbench.seats {
        run = workbench.run_of(seat)
        crash = run.crash() else continue
        <span
          class="cross"
          style.left="{percent(reading.reach(run))}%"
          style.bottom="{@axis.percent(units.to_kmh(crash.speed))}%"
        >
          "✕"
        </span>
      }
    }
  </Chart>
}

view Limits(seat: Seat) {
  run = workbench.run_of(seat)

  for piece in 0..workbench.shapes.size {
    kmh = units.to_kmh(run.steps[run.start_of(piece)].limit() else continue).round_to(3)
    (from, to) = workbench.span_of(piece)
    <line class="limit seat-{seat.name}" x1={from} x2={to} y1={kmh} y2={kmh}/>
  }
}

view Acceleration() {
  live lines = workbench.runs.map(run => plot.acceleration(run))
  live shown = plot.acceleration(picks.run)
  live hardest = workbench.runs.map(run => plot.full_braking(run))

  <Chart
    name="pedals"
    title="Acceleration in g (dotted: full braking)"
    axis={Axis(heights(@lines) + heights(@hardest), 6.0)}
  >
    <polygon class="go" points={plot.text(plot.area(@shown, 1.0))}/>
    <polygon class="stop" points={plot.text(plot.area(@shown, -1.0))}/>
    for i, seat in workbench.seats key seat {
      <polyline class="limit seat-{seat.name}" points={plot.text(@hardest[i])}/>
    }
    <Lines lines={@lines}/>
  </Chart>
}

view Gap(gaps: Times) {
  live line = plot.gap(workbench.run_a, workbench.run_of(:b))

  <Chart
    name="gap"
    title="Seconds that Car B is behind (+) or ahead (−)"
    axis={Axis(heights([@line]), 4.0)}
  >
    <polygon class="stop" points={plot.text(plot.area(@line, 1.0))}/>
    <polygon class="go" points={plot.text(plot.area(@line, -1.0))}/>
    <polyline class="line seat-b" points={plot.text(@line)}/>
  </Chart>
  <div class="strip gaps">
    for piece, gap in gaps.pieces key piece {
      <Over piece={piece}>
        <div class="fit" data-figure={figures.gap(gap)}>
          <div class="spare">
            <span class.gain={gap < 0} class.loss={gap > 0}>{figures.gap(gap)}</span>
          </div>
        </div>
      </Over>
    }
  </div>
}

view Distance() {
  <div class="distance">
    <input
      type="range"
      aria-label="Distance along the section"
      min="0"
      max={workbench.length.ceil()}
      step="1"
      value={cursor.meters.round()}
      on.input={cursor.move_to(value)}
    />
    for i, tick in plot.ticks(0.0, workbench.length * 0.97, 7.0) key i {
      <span style.left="{percent(tick)}%">"{tick} m"</span>
    }
  </div>
}
