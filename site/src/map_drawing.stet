// The section from above, colored by speed.
import ./cursor
import ./design { Seat }
import ./figures
import ./labels { Label }
import ./layout { Layout, Point }
import ./map_notes
import ./picks
import ./reading
import ./run { Run }
import ./sidebar
import ./units
import ./workbench

// A smaller panel gets a narrower frame, so that the labels stay large enough to read. The map is
// also short of room just after the style sheet has put the braking points beside it.
fn fitting_width() -> F64 {
  (window, _) = Window.size()
  match window {
    0..=520 => 360.0
    521..=1060 | 1240..=1380 => 580.0
    else => 760.0
  }
}

var frame_width = fitting_width()

task follow_window {
  loop {
    await Window.wait_for(["resize"])
    @frame_width = fitting_width()
  }
}

live layout = Layout(workbench.shapes, @frame_width, 320.0, min(@frame_width / 10.0, 54.0))

// The road is about 11 m wide, as far as that can be seen.
live road_width = (11.0 * @layout.scale).clamp(9.0, 20.0)

// The speeds at the two ends of the color ramp. Both cars share them, so their colors compare.
pub live range = reading.speed_range(workbench.runs)

fn meters_under(pointer: PointerEvent) -> F64? {
  per_pixel = @layout.width / pointer.width
  @layout.nearest(Point { x: pointer.x * per_pixel, y: pointer.y * per_pixel }, @road_width + 6.0)
}

fn pick(pointer: PointerEvent) {
  meters = meters_under(pointer) else return
  sidebar.edit_piece(workbench.current.pieces[@layout.piece_at(meters)].id)
}

pub view MapDrawing() {
  // The list of pieces does the same for the keyboard.
  <div role="presentation" on.click={pick(event)}>
    <svg
      viewBox="0 0 {@layout.width} {@layout.height}"
      role="img"
      on.pointermove={if meters_under(event) is some(meters) { cursor.hover(meters) }}
      aria-label="The section, colored by {picks.seat.label}'s speed"
    >
      <Road/>
      <Paint run={picks.run}/>
      <Marks run={picks.run}/>
      <Tags/>
      for seat in workbench.seats.reversed() { <Racer seat={seat}/> }
      <ScaleBar/>
    </svg>
  </div>
}

// The bare road, with a red or yellow edge where the car brakes.
view Road() {
  live positions = picks.run.positions

  if picks.piece is some(piece) {
    (from, to) = @layout.span_of(piece)
    <polyline class="halo" points={@layout.line(from, to)} stroke-width={@road_width + 24.0}/>
  }
  <polyline
    class="verge"
    points={@layout.line(0.0, @layout.length())}
    stroke-width={@road_width + 9.0}
  />
  for i, judged in picks.zones key i {
    <polyline
      class="zone"
      class.early={judged.is_yellow()}
      points={@layout.line(@positions[judged.zone.from], @positions[judged.zone.to])}
      stroke-width={@road_width + 9.0}
    />
  }
  <polyline
    class="asphalt"
    points={@layout.line(0.0, @layout.length())}
    stroke-width={@road_width + 3.0}
  />
}

// Each stroke overlaps the next, so that no seam shows. The style sheet turns `--heat` into a
// color.
view Paint(run: Run) {
  live stations = @layout.stations().filter(meters => meters <= reading.reach(run) + 1e-6)

  <g class="paint" stroke-width={@road_width}>
    for i in 1..@stations.size {
      here = reading.at(run, (@stations[i - 1] + @stations[i]) / 2.0) else continue
      heat = (units.to_kmh(here.speed) - F64(@range.0)) / F64(@range.1 - @range.0)
      <polyline
        points={@layout.points(@stations[i - 1..min(i + 2, @stations.size)])}
        style.--heat={heat.round_to(3)}
      />
    }
  </g>
}

view Marks(run: Run) {
  for piece in 1..workbench.shapes.size {
    <Across kind="joint" meters={@layout.span_of(piece).0} overhang={0.0}/>
  }
  <Across kind="gate" meters={0.0} overhang={6.0}/>
  <Across kind="gate" meters={@layout.length()} overhang={6.0}/>
  for i, judged in picks.zones key i {
    <Across
      kind={if judged.is_yellow() { "brake early" } else { "brake" }}
      meters={run.positions[judged.zone.from]}
      overhang={9.0}
    />
  }
  if run.crash() is not none {
    at = @layout.pose_at(reading.reach(run)).at
    <g class="crash" transform="translate({at.x} {at.y})">
      <circle r="12"/>
      <path d="M-5 -5L5 5M-5 5L5 -5"/>
    </g>
  }
}

// A line across the road.
view Across(kind: Literal, meters: F64, overhang: F64) {
  pose = @layout.pose_at(meters)
  (a, b) = (pose.beside(@road_width / 2.0 + overhang), pose.beside(-@road_width / 2.0 - overhang))

  <line class={kind} x1={a.x} y1={a.y} x2={b.x} y2={b.y}/>
}

// The cars keep to their own sides of the road, so that neither hides the other.
view Racer(seat: Seat) {
  pose = @layout.pose_at(cursor.position_of(seat))
  lane = if not workbench.current.is_comparing { 0.0 } else if seat is :a { -4.5 } else { 4.5 }
  at = pose.beside(lane)

  <path
    class="racer seat-{seat.name}"
    d="M8 0L4 -4H-8V4H4Z"
    transform="translate({at.x.round_to(1)} {at.y.round_to(1)}) rotate({pose.heading.to_degrees().round_to(1)})"
  />
}

// The lines go underneath, so that none crosses a label's words.
view Tags() {
  live notes = map_notes.all(picks.run, picks.zones, workbench.shapes, workbench.names, picks.piece)
  live placed = labels.place(@notes, @layout, @road_width)

  for i, label in @placed key i {
    <line
      class="leader"
      x1={label.anchor.x}
      y1={label.anchor.y}
      x2={label.center.x}
      y2={label.center.y}
    />
  }
  for i, label in @placed key i { <Tag label={label}/> }
}

view Tag(label: Label) {
  (x, y) = (label.center.x, label.center.y)

  <g class="tag" data-kind={label.note.kind}>
    <rect
      x={x - label.width / 2.0}
      y={y - labels.height / 2.0}
      width={label.width}
      height={labels.height}
      rx="6"
    />
    <text x={x} y={y - 3.0}>{label.note.title}</text>
    <text x={x} y={y + 11.0} class="detail">{label.note.detail}</text>
  </g>
}

view ScaleBar() {
  meters = figures.round_step(50.0 / @layout.scale)

  <g class="scale" transform="translate(8 {@layout.height - 8.0})">
    <path d="M0 -4V0H{meters * @layout.scale}V-4"/>
    <text x="5" y="-5">{figures.meters(meters)}</text>
  </g>
}
