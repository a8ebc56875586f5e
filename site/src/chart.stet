// The frame of one chart. Its drawing stretches to fit, and its words are HTML so that they don't.
import ./cursor
import ./picks
import ./plot { Axis }
import ./workbench

// How far along the section a distance is, in percent.
pub fn percent(meters: F64) -> F64 { meters / workbench.length * 100.0 }

// The children draw in meters across and in the axis's units upward.
pub view Chart(name: Literal, title: Str, axis: Axis, children: view(), notes: view()) {
  <figure class="chart {name}">
    <figcaption>{title}</figcaption>
    for i, tick in axis.ticks key i {
      <span class="tick" style.bottom="{axis.percent(tick)}%">{"{tick}".replace("-", "−")}</span>
    }
    <svg
      viewBox="0 {-axis.high} {workbench.length} {axis.high - axis.low}"
      preserveAspectRatio="none"
      role="img"
      aria-label={title}
      on.pointerdown={cursor.move_to(event.x / event.width * workbench.length)}
      on.pointermove={cursor.hover(event.x / event.width * workbench.length)}
    >
      <g transform="scale(1 -1)">
        <Backdrop axis={axis}/>
        children()
      </g>
    </svg>
    notes()
    <span class="cursor" style.left="{percent(cursor.meters)}%"></span>
  </figure>
}

view Backdrop(axis: Axis) {
  for piece, shape in workbench.shapes key piece {
    (from, to) = workbench.span_of(piece)
    <rect
      class.turn={shape is :corner(_)}
      class.selected={picks.piece == piece}
      x={from}
      y={axis.low}
      width={to - from}
      height={axis.high - axis.low}
    />
  }
  for i, tick in axis.ticks key i {
    <line class.zero={tick == 0.0} x1="0" x2={workbench.length} y1={tick} y2={tick}/>
  }
}
