// Shows how each entry of a diary was read and placed, and lets any of its phrases be recoded.
import fields
import extra/data_table
import ../diary { Coded }
import ../figures/assumptions { assumptions }
import ../reading/mentions { Mention }
import ../state
import ../wording { clock_text, length_text, span_text }
import ./phrase_dialog { ask_about_phrase }
import ./strips { Swatch }

data Row { entry: Int, written: Text, time: Text, basis: Text }
Row is fields.Fields

const columns: List<data_table.Column> = [
  data_table.column("written", "As written", sortable: false),
  data_table.column("main", "Main", sortable: false, width: 185, has_data: false),
  data_table.column("asides", "At the same time", sortable: false, width: 185, has_data: false),
  data_table.column("time", "Time", sortable: false, width: 200, also_shows: ["basis"]),
]

pub view EntryTable(coded: Coded) {
  live rows = List
    .filled_by(coded.entries.size, entry => row_for(coded, entry))
    .sorted_by(row => coded.entries[row.entry].from)
  live table = data_table.table(@rows, row => "{row.entry}", columns, is_paged: false)

  <section class="panel entries">
    <h2>"How it was read"</h2>
    <data_table.Table
      table={@table}
      label="Entries"
      class="in-pane"
      empty="Nothing is written yet."
    >
      view cell(row, field) {
        entry = coded.entries.get(row.entry) else return
        match field {
          "written" => <span class="written">{row.written}</span>
          "main" => if entry.main is some(mention) { <Chip mention={mention}/> }
          "asides" => for at, mention in entry.asides key at { <Chip mention={mention}/> }
          else => {
            <span class="time">{row.time}</span>
            <small class="basis">{row.basis}</small>
          }
        }
      }
    </data_table.Table>
  </section>
}

view Chip(mention: Mention) {
  activity = mention.found?.activity
  name: Text = if activity is none { "No code yet" } else { state.codebook.name_of(activity) }

  <button
    class="plain chip"
    class.uncoded={activity is none}
    aria-label="{name}: recode {mention.words}"
    data-tip="Recode “{mention.words}”"
    on.click={ask_about_phrase(mention.words)}
  >
    <Swatch codebook={state.codebook} activity={activity}/>{name}
  </button>
}

fn row_for(coded: Coded, entry: Int) -> Row {
  time: Text = match coded.day.placements[entry].span() {
    some(span) if span.length() > 0 => span_text(span, coded.settings.day_start())
    some(span) if coded.entries[entry].is_bare_waking and not coded.entries[entry].is_clipped =>
      clock_text(span.from, coded.settings.day_start())
    else => "Not placed"
  }

  reasons = assumptions(coded, entry).map(it => ", {it.reason.words(state.codebook)}")
  basis = basis_of(coded, entry) + reasons.join("")
  Row { entry, written: coded.entries[entry].written, time, basis }
}

// Says where an entry's times came from.
fn basis_of(coded: Coded, entry: Int) -> Text {
  given = coded.entries[entry].timing
  is_shared = coded.day.windows[entry] is some(window) and window.first < window.last
  match coded.day.placements[entry] {
    :stated(_) if coded.entries[entry].is_bare_waking => "already awake"
    :stated(_) if coded.timings[entry].is_interruption => "end inferred"
    :stated(_) if coded.entries[entry].is_clipped => "cut to the diary day"
    :stated(_) if given.start is none and given.end is none => "length stated"
    :stated(_) => "as stated"
    :inferred(share, gap) if is_shared and share != gap => "a share of {length_text(gap.length())}"
    :inferred(_, _) if given.start is not none => "end inferred"
    :inferred(_, _) if given.end is not none => "start inferred"
    :inferred(_, _) => "start and end inferred"
    :stretched(_, gap) => "stretched by {length_text(gap.length())}"
    :too_long(_) => "its gap is too long"
    :no_room => "no time is left for it"
  }
}
