// The map's panel, with its legend and its buttons.
import icons { Icon }
import extra/zoomable { Zoom, Zoomable }
import ./cursor
import ./map_drawing { MapDrawing }
import ./workbench

var zoom = Zoom()

task show_whole_map {
  restart on workbench.latest_opening

  @zoom = Zoom()
}

pub view TrackMap() {
  <section class="panel map">
    <header>
      <h2>"Speed on the road"</h2>
      <Legend/>
      <ReplayButton/>
      if workbench.current.is_comparing { <SeatSwitch/> }
    </header>
    <Zoomable label="Map of the section" zoom={edit @zoom}>
      <MapDrawing/>
    </Zoomable>
  </section>
}

view SeatSwitch() {
  <div class="segmented" role="group" aria-label="Car to show">
    for seat in workbench.seats {
      <button
        class="small"
        aria-label="Show {seat.label}"
        aria-pressed={seat == workbench.seat}
        on.click={workbench.show(seat)}
      >
        <span class="dot seat-{seat.name}"></span>
        {seat.label}
      </button>
    }
  </div>
}

view ReplayButton() {
  <button class="small primary replay" on.click={cursor.toggle_replay()}>
    <Icon name={if cursor.is_playing { icons.pause } else { icons.play }}/>
    if cursor.is_playing { "Pause" } else { "Replay" }
  </button>
}

view Legend() {
  <p class="legend">
    "{map_drawing.range.0}" <span class="ramp"></span> "{map_drawing.range.1} km/h"
  </p>
}
