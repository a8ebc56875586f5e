// What the page does when a link, an example or an earlier design opens.
import ./design { Design }
import ./editing
import ./map
import ./picks

// The picks and the zoom start over even if it's the design that's open already.
pub fn open(next: Design) {
  editing.switch_to(next)
  picks.reset()
  map.show_whole()
}
