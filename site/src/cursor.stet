// The place along the section that's being looked at, and the replay that moves it.
import ./design { Seat }
import ./picks
import ./reading
import ./workbench

var pointed_at = 0.0
pub var is_playing = false

// The section may have got shorter since the cursor was put down.
pub live meters = min(@pointed_at, workbench.length)

// The shown car's clock at the cursor, which stops where the car does.
live seconds = reading.at(picks.run, @meters)?.seconds else picks.run.seconds_at(picks.run.end())

// Where a car is at the moment when the shown car is at the cursor.
pub fn position_of(seat: Seat) -> F64 { reading.meters_after(workbench.run_of(seat), @seconds) }

pub fn move_to(place: F64) { (@pointed_at, @is_playing) = (max(place, 0.0), false) }

// A pointer that's only passing over doesn't interrupt a replay.
pub fn hover(place: F64) {
  if not @is_playing { move_to(place) }
}

fn is_at_end() -> Bool { @meters >= reading.reach(picks.run) - 1e-6 }

pub fn toggle_replay() {
  if not @is_playing and is_at_end() { @pointed_at = 0.0 }
  @is_playing = not @is_playing
}

task replay {
  run while @is_playing

  var last_frame = await Window.next_frame()
  while not is_at_end() {
    now = await Window.next_frame()

    // A hidden tab gets no frames, so limit the jump when it comes back.
    elapsed = min(now - last_frame, 250.0) / 1000.0
    last_frame = now
    @pointed_at = reading.meters_after(picks.run, @seconds + elapsed)
  }

  @is_playing = false
}
