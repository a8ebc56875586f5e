// A calculator that turns straights and corners into speeds and braking points.
import site
import widgets/shortcuts { Command }
import widgets/toasts
import widgets/tooltips
import ./about { About }
import ./editing
import ./findings { Findings }
import ./map { TrackMap }
import ./sidebar { Sidebar }
import ./splits { Splits }
import ./summary { Summary }
import ./toolbar { Toolbar }
import ./traces { Traces }

const config = site.Config { base: "./" }

type Shortcut = undo | redo

const commands: List<Command<Shortcut>> = [
  Command { id: :undo, label: "Undo", keys: "mod+z" },
  Command { id: :redo, label: "Redo", keys: "mod+shift+z" },
]

view Page() {
  var listener = shortcuts.Listener()

  fn press(key: KeyEvent) {
    shortcut = @listener.press(key, commands) else return
    match shortcut {
      :undo => editing.undo()
      :redo => editing.redo()
    }
  }

  <div class="page dark" on.keydown={press(event)}>
    <Toolbar/>
    <main>
      <Sidebar/>
      <Summary/>
      <div class="overview"><TrackMap/><Findings/></div>
      <Traces/>
      <Splits/>
      <About/>
    </main>
    <toasts.ToastList/>
    <tooltips.Tooltips/>
  </div>
}
