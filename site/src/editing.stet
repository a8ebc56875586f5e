// Changes to the open design, each of which Undo can take back.
import page
import extra/undo
import ./design { Design }
import ./saving { Version }

var history = undo.History<Version>.new()
var is_amending = false

pub live can_undo = @history.can_undo()
pub live can_redo = @history.can_redo()

fn step_to(next: Version) {
  if next.design == saving.current.design { return }

  // Straight after an Undo, there's no step left to amend.
  if not @is_amending or @history.can_redo() { @history.record(saving.current) }
  saving.save(next)
}

pub fn replace_with(next: Design) { step_to(Version { ..saving.current, design: next }) }

pub fn change(make: fn(edit Design)) {
  var next = copy saving.current.design
  make(edit next)
  replace_with(next)
}

// Makes a change as part of the latest step, so that one Undo takes back both.
pub fn amend(make: fn()) {
  @is_amending = true
  make()
  @is_amending = false
}

// Puts another design in place of the open one, which is kept.
pub fn switch_to(next: Design) {
  saving.keep_both(next)
  step_to(Version { design: next, opening: page.uuid() })
}

pub fn undo() {
  var previous = copy saving.current
  if @history.undo(edit previous) { saving.save(previous) }
}

pub fn redo() {
  var later = copy saving.current
  if @history.redo(edit later) { saving.save(later) }
}

// Once another tab has changed the design, Undo here would erase its work.
pub fn forget_history() { @history.clear() }
