// The panel where the design is entered.
import widgets/tabs
import ./car_editor { CarEditor }
import ./design { PieceId }
import ./picks
import ./radius_finder { RadiusFinder }
import ./section_editor { SectionEditor }

table Tab | label: Str {
  section | "Section"
  cars    | "Cars"
  radius  | "Find a radius"
}

var tab = Tab.section

pub fn edit_piece(id: PieceId) {
  picks.select(id)
  if @tab is :cars { @tab = :section }
}

pub view Sidebar() {
  <aside class="panel sidebar">
    <tabs.Tabs
      id="inputs"
      aria-label="Inputs"
      items={Tab.all}
      selected={@tab}
      on.select={@tab = value}
    >
      view label(item) { {item.label} }
    </tabs.Tabs>
    <tabs.Panel id="inputs" class="stack">
      match @tab {
        :section => <SectionEditor/>
        :cars => <CarEditor/>
        :radius => <RadiusFinder/>
      }
    </tabs.Panel>
  </aside>
}
