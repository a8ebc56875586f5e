// A calculator that turns straights and corners into speeds and braking points.
import widgets/toasts
import widgets/tooltips
import ./findings { Findings }
import ./map { TrackMap }
import ./sidebar { Sidebar }
import ./splits { Splits }
import ./summary { Summary }
import ./toolbar { Toolbar }
import ./traces { Traces }

view Page() {
  <div class="page dark">
    <Toolbar/>
    <main>
      <Sidebar/>
      <Summary/>
      <div class="overview"><TrackMap/><Findings/></div>
      <Traces/>
      <Splits/>
    </main>
    <toasts.ToastList/>
    <tooltips.Tooltips/>
  </div>
}
