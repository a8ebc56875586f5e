// The list of straights and corners.
import icons { Icon }
import extra/sortable { Sortable }
import ./design { Piece, PieceId }
import ./dial { Dial }
import ./editing
import ./figures
import ./picks
import ./track { Corner, Shape, Side, max_pieces }
import ./workbench

pub view SectionEditor() {
  live is_full = workbench.current.free_id() is none

  <Dial
    setting={:entry}
    number={workbench.current.entry}
    on.change={editing.change(it => it.entry = value)}
  />
  <Dial
    setting={:exit_limit}
    number={workbench.current.exit_limit}
    on.change={editing.change(it => it.exit_limit = value)}
    on.clear={editing.change(it => it.exit_limit = none)}
  />
  <Sortable
    items={workbench.current.pieces}
    id={piece => piece.id}
    name={piece => name_of(piece.id)}
    label="Pieces"
    class="pieces"
    by_handle_only
    on.move={editing.change(it => it.move(value.id, value.to.index))}
  >
    view row(piece) { <PieceRow piece={piece}/> }
  </Sortable>
  <div class="row">
    <button disabled={@is_full} on.click={add(:straight(100))}>
      <Icon name={icons.plus}/>"Add straight"
    </button>
    <button disabled={@is_full} on.click={add(workbench.current.next_corner(60, 0))}>
      <Icon name={icons.plus}/>"Add corner"
    </button>
  </div>
  <p class="hint">
    if @is_full {
      "A section can have up to {max_pieces} pieces."
    } else {
      "Pick a piece here or on the map to change it. New pieces go at the end, and can be dragged by their handles."
    }
  </p>
}

// A row that's on its way out may be asked for its name.
fn name_of(id: PieceId) -> Text {
  workbench.names[workbench.current.position_of(id) else return ""].long
}

fn add(shape: Shape) {
  id = workbench.current.free_id() else return
  editing.change(it => it.insert(it.pieces.size, shape))
  picks.select(id)
}

fn remove(id: PieceId) {
  picks.select(none)
  editing.change(it => it.remove(id))
}

fn icon_of(shape: Shape) -> icons.Drawing {
  :corner(corner) = shape else return icons.move_up
  if corner.side is :left { icons.corner_up_left } else { icons.corner_up_right }
}

view PieceRow(piece: Piece) {
  live name = name_of(piece.id)
  live is_open = picks.piece is not none and picks.piece == workbench.current.position_of(piece.id)

  fn reshape(shape: Shape) { editing.change(it => it.reshape(piece.id, shape)) }

  <div class="piece" class.open={@is_open}>
    <button
      class="plain title"
      aria-label="Edit {@name}"
      aria-expanded={@is_open}
      on.click={picks.select(if @is_open { none } else { piece.id })}
    >
      <Icon name={icon_of(piece.shape)}/>
      <b>{@name}</b>
      <small>{figures.shape(piece.shape)}</small>
    </button>
    if @is_open {
      <div class="fields">
        match piece.shape {
          :straight(length) => <Dial
            setting={:length}
            number={length}
            on.change={reshape(:straight(value))}
          />
          :corner(corner) => <CornerFields corner={corner} on.change={reshape(:corner(value))}/>
        }
        <button
          class="small ghost remove"
          aria-label="Remove {@name}"
          disabled={workbench.shapes.size == 1}
          on.click={remove(piece.id)}
        >
          <Icon name={icons.trash_2}/>"Remove"
        </button>
      </div>
    }
  </div>
}

view CornerFields(corner: Corner, on.change: Corner) {
  <Dial
    setting={:radius}
    number={corner.radius}
    on.change={on.change(Corner { ..corner, radius: value })}
  />
  <Dial
    setting={:angle}
    number={corner.angle}
    on.change={on.change(Corner { ..corner, angle: value })}
  />
  <Dial
    setting={:banking}
    number={corner.banking}
    on.change={on.change(Corner { ..corner, banking: value })}
  />
  <div class="segmented" role="group" aria-label="Direction">
    for side in Side.all {
      <button
        class="small"
        aria-pressed={corner.side == side}
        on.click={on.change(Corner { ..corner, side })}
      >
        if side is :left { "Left" } else { "Right" }
      </button>
    }
  </div>
}
