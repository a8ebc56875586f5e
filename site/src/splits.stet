// The table of speeds and times, piece by piece.
import fields
import extra/data_table
import ./figures
import ./picks
import ./run { Run }
import ./timing { Times }
import ./workbench

data Row {
  piece: Text,
  shape: Text = "",
  limit: Text = "",
  speed_in: Text = "",
  lowest: Text = "",
  speed_out: Text = "",
  time_a: Text,
  time_b: Text,
  gap: Text,
}

Row is fields.Fields

// This stands for a figure that a car doesn't have, because it doesn't get that far.
const missing = "–"

fn piece_row(piece: Size, run: Run) -> Row {
  (from, to) = (run.start_of(piece), run.end_of(piece))
  is_driven = to <= run.end()
  speed = if is_driven { run.speeds[from..=to] } else { [] }
  Row {
    ..time_row(workbench.names[piece].long, times => times.pieces[piece]),
    shape: figures.shape(workbench.shapes[piece]),
    limit: figures.limit(run.steps[from].limit()),
    speed_in: speed.first().map(it => figures.kmh(it)) else missing,
    lowest: speed.min().map(it => figures.kmh(it)) else missing,
    speed_out: speed.last().map(it => figures.kmh(it)) else missing,
  }
}

fn time_row(label: Str, pick: fn(Times) -> Int) -> Row {
  Row {
    piece: label,
    time_a: workbench.run_a.times().map(it => figures.seconds(pick(it))) else missing,
    time_b: workbench.run_b?.times().map(it => figures.seconds(pick(it))) else missing,
    gap: workbench.gaps.map(it => figures.gap(pick(it))) else missing,
  }
}

fn number_column(field: Str, label: Str) -> data_table.Column {
  data_table.column(field, label, sortable: false, numeric: true)
}

fn columns(is_comparing: Bool) -> List<data_table.Column> {
  var all: List<data_table.Column> = [
    data_table.column("piece", "Piece", sortable: false),
    data_table.column("shape", "Shape", sortable: false),
    number_column("limit", "Grip limit"),
    number_column("speed_in", "In"),
    number_column("lowest", "Lowest"),
    number_column("speed_out", "Out"),
    number_column("time_a", "Car A"),
  ]
  if is_comparing {
    all.extend([number_column("time_b", "Car B"), number_column("gap", "B − A")])
  }

  all
}

pub view Splits() {
  live rows = List.filled_by(workbench.shapes.size, piece => piece_row(piece, picks.run))
    + [time_row("Total", times => times.total)]
  live table = data_table.table(@rows, row => row.piece, columns(workbench.current.is_comparing))

  <section class="panel splits">
    <header>
      <h2>"Piece by piece"</h2>
      <p>"Speeds are {picks.seat.label}'s, in km/h. Times are in seconds."</p>
    </header>
    <data_table.Table table={@table} label="Piece by piece" cards={false}>
      view cell(row, field) {
        <span
          class.total={row.piece == "Total"}
          class.gain={field == "gap" and row.gap.starts_with("−")}
          class.loss={field == "gap" and row.gap.starts_with("+")}
        >
          {@table.cell_text(row, field)}
        </span>
      }
    </data_table.Table>
  </section>
}
