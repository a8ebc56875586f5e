// The page's title, and the commands that apply to the whole design.
import icons { Icon }
import widgets/menus
import ./earlier
import ./editing
import ./opening
import ./presets { Example }
import ./saving
import ./sharing

pub view Toolbar() {
  <header class="toolbar">
    <hgroup>
      <h1>"How Fast Through the Bend"</h1>
      <p>"Speeds and braking points for a stretch of race track"</p>
    </hgroup>
    <div class="row">
      if not saving.earlier_designs.is_empty() { <EarlierDesigns/> }
      <menus.Menu>
        view label() { "Examples" <Icon name={icons.chevron_down}/> }
        for example in Example.all {
          <menus.MenuItem on.click={opening.open(example.design())}>{example.label}</menus.MenuItem>
        }
      </menus.Menu>
      <menus.Menu>
        view label() { "Share" <Icon name={icons.chevron_down}/> }
        <menus.MenuItem on.click={sharing.copy_link()}>"Copy a link"</menus.MenuItem>
        <menus.MenuItem on.click={sharing.download_trace()}>
          "Download the trace as CSV"
        </menus.MenuItem>
      </menus.Menu>
      <button
        class="ghost icon"
        aria-label="Undo"
        data-tip="Undo"
        disabled={not editing.can_undo}
        on.click={editing.undo()}
      >
        <Icon name={icons.undo_2}/>
      </button>
      <button
        class="ghost icon"
        aria-label="Redo"
        data-tip="Redo"
        disabled={not editing.can_redo}
        on.click={editing.redo()}
      >
        <Icon name={icons.redo_2}/>
      </button>
    </div>
  </header>
  if saving.is_held_back {
    <p class="alert warning" role="alert">
      "This design couldn't be saved on this device, since there's no room to keep the one that it replaced. A reload brings back what was last saved."
    </p>
  }
}

view EarlierDesigns() {
  <menus.Menu popup_class="earlier-designs">
    view label() { "Earlier designs" <Icon name={icons.chevron_down}/> }
    for i, kept in reverse saving.earlier_designs key i {
      <menus.MenuItem on.click={opening.open(kept)}>
        {earlier.label(i, kept)}
        if not saving.is_kept(kept) { " " <span class="badge warning">"Not saved"</span> }
      </menus.MenuItem>
    }
  </menus.Menu>
}
