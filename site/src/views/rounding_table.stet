// Reports how many minutes each activity gained or lost through rounding.
import fields
import extra/data_table
import ../coding/codebook { Codebook }
import ../figures/report { Line, total_of }
import ../rules/day { Rank }
import ../wording { signed_text }
import ./strips { Swatch }

data Row {
  activity: Rank?,
  name: Text,
  exact: Int,
  gained: Int,
  lost: Int,
  rounded: Int,
  change: Int,
  secondary: Int,
  secondary_change: Int,
}

Row is fields.Fields

const columns: List<data_table.Column> = [
  data_table.column("name", "Activity"),
  data_table.column("exact", "Before", width: 84, numeric: true),
  data_table.column("gained", "Gained", width: 88, numeric: true),
  data_table.column("lost", "Lost", width: 72, numeric: true),
  data_table.column("rounded", "In slots", width: 88, numeric: true),
  data_table.column("change", "Net change", width: 140, numeric: true),
  data_table.column("secondary", "As secondary", width: 124, numeric: true, also_shows: [
    "secondary_change",
  ]),
]

pub view RoundingTable(lines: [Line], codebook: Codebook) {
  live rows = lines.map(line => row_for(line, codebook))
  live table =
    data_table.table(@rows, row => codebook.code_of(row.activity), columns, is_paged: false)
  live largest = max(@rows.map(row => row.change.abs()).max() else 0, 1)
  live total = total_of(lines)

  <section class="panel rounding">
    <h2>"Minutes gained and lost through rounding"</h2>
    <data_table.Table table={@table} label="Rounding" cards={false}>
      view cell(row, field) {
        match field {
          "name" => <span class="name">
            <Swatch codebook={codebook} activity={row.activity}/>{row.name}
          </span>
          "change" => <ChangeBar minutes={row.change} largest={@largest}/>
          "secondary" => if row.secondary != 0 or row.secondary_change != 0 {
            "{row.secondary.with_commas()} "
            <span class="muted">"({signed_text(row.secondary_change)})"</span>
          }
          "exact" => "{row.exact.with_commas()}"
          "gained" => "{row.gained.with_commas()}"
          "lost" => "{row.lost.with_commas()}"
          else => "{row.rounded.with_commas()}"
        }
      }
    </data_table.Table>
    <p class="balance">
      "{@total.exact.with_commas()} minutes before rounding, and {@total.rounded().with_commas()} after. "
      "Of those, {@total.gained.with_commas()} changed activity. The last column has the secondary "
      "minutes in slots, and how rounding changed them."
    </p>
  </section>
}

// A loss reaches left of the middle, and a gain reaches right.
view ChangeBar(minutes: Int, largest: Int) {
  <span class="change">
    <span class="track">
      <span
        class="bar"
        class.loss={minutes < 0}
        style.width="{50 * minutes.abs() / largest}%"
      ></span>
    </span>
    <strong>{signed_text(minutes)}</strong>
  </span>
}

fn row_for(line: Line, codebook: Codebook) -> Row {
  Row {
    activity: line.activity,
    name: codebook.name_of(line.activity),
    exact: line.tally.exact,
    gained: line.tally.gained,
    lost: line.tally.lost,
    rounded: line.tally.rounded(),
    change: line.tally.change(),
    secondary: line.tally.secondary_rounded,
    secondary_change: line.tally.secondary_rounded - line.tally.secondary_exact,
  }
}
