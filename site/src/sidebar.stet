// The panel where the design is entered.
import ./section_editor { SectionEditor }

pub view Sidebar() {
  <aside class="panel sidebar"><div class="stack"><SectionEditor/></div></aside>
}
