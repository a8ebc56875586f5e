// The map's panel, with its legend and its buttons.
import icons { Icon }
import extra/zoomable { Zoom, Zoomable }
import ./cursor
import ./map_drawing { MapDrawing }
import ./picks
import ./saving
import ./workbench

var zoom = Zoom()

pub fn show_whole() { @zoom = Zoom() }

// Another tab can open a design too, and so can Undo and Redo.
task follow_openings {
  restart on saving.current.opening

  show_whole()
}

pub view TrackMap() {
  <section class="panel map">
    <header>
      <h2>"Speed on the road"</h2>
      <Legend/>
      <ReplayButton/>
      if workbench.current.is_comparing { <SeatSwitch/> }
    </header>
    <Zoomable label="Map of the section" zoom={edit @zoom}>
      <MapDrawing/>
    </Zoomable>
  </section>
}

view SeatSwitch() {
  <div class="segmented" role="group" aria-label="Car to show">
    for seat in workbench.seats {
      <button
        class="small"
        aria-label="Show {seat.label}"
        aria-pressed={seat == picks.seat}
        on.click={picks.show(seat)}
      >
        <span class="dot seat-{seat.name}"></span>
        {seat.label}
      </button>
    }
  </div>
}

view ReplayButton() {
  <button class="small primary replay" on.click={cursor.toggle_replay()}>
    <Icon name={if cursor.is_playing { icons.pause } else { icons.play }}/>
    if cursor.is_playing { "Pause" } else { "Replay" }
  </button>
}

view Legend() {
  <p class="legend">
    "{map_drawing.range.0}" <span class="ramp"></span> "{map_drawing.range.1} km/h"
  </p>
}
