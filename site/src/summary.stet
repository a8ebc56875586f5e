// The headline figures.
import ./design { Seat }
import ./figures
import ./workbench

pub view Summary() {
  <dl class="summary">
    for seat in workbench.seats { <Time seat={seat}/> }
    if workbench.gaps is some(gaps) {
      <div>
        <dt>"B against A"</dt>
        <dd class.gain={gaps.total < 0} class.loss={gaps.total > 0}>
          "{figures.gap(gaps.total)} s"
        </dd>
        <dd>{verdict(gaps.total)}</dd>
      </div>
    }
    <div>
      <dt>"Section"</dt>
      <dd>{figures.meters(workbench.length)}</dd>
      <dd>"Entered at {workbench.current.entry} km/h"</dd>
      if workbench.current.exit_limit is some(limit) { <dd>"Exit limit {limit} km/h"</dd> }
    </div>
  </dl>
}

view Time(seat: Seat) {
  live run = workbench.run_of(seat)

  <div>
    <dt><span class="dot seat-{seat.name}"></span>{seat.label}</dt>
    if @run.times() is some(times) {
      <dd>"{figures.seconds(times.total)} s"</dd>
    } else {
      <dd class="loss">"Too fast"</dd>
    }
    <dd>"Can enter at up to {@run.fastest_entry()} km/h"</dd>
    if @run.car.top_speed < workbench.current.entry {
      <dd>"Enters at its top speed, {@run.car.top_speed} km/h"</dd>
    }
  </div>
}

fn verdict(gap: Int) -> Str {
  if gap < 0 { "Car B is quicker" } else if gap > 0 { "Car B is slower" } else { "A dead heat" }
}
