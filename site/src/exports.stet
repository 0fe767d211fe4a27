// The CSV files that the page writes.
import csv
import ./coding/codebook { Codebook }
import ./diary { Coded }
import ./figures/report { Line, rounding_report }
import ./figures/sources { source_of }
import ./project { Diary }
import ./rules/day { Doing, day_slots, slot_minutes }
import ./wording { clock_text }

pub table Sheet | title: Str        | detail: Str {
  sequences     | "Sequences"       | "A row for each diary: 144 main codes, then 144 secondary"
  slots         | "Slots"           | "A row for each ten-minute slot, stated or inferred"
  episodes      | "Episodes"        | "A row for each run of slots that are alike"
  rounding      | "Rounding report" | "Gains and losses, in all and for each diary"
}

// `coded` has the coding of each of `diaries`, in the same order.
pub data Survey { diaries: [Diary], coded: [Coded], codebook: read Codebook, day_start: Int }

pub fn Survey.write(self, sheet: Sheet) -> Text {
  as_csv(match sheet {
    :sequences => @sequence_rows()
    :slots => @slot_rows()
    :episodes => @episode_rows()
    :rounding => @rounding_rows()
  })
}

// Respondents' names can't run as formulas, and the byte-order mark keeps their accents in Excel.
pub fn as_csv(rows: [List<Text>]) -> Text {
  var writer = csv.Writer.for_people(',')
  for row in rows { writer.write_row(row) }
  "\u{feff}{writer.take_text()}"
}

fn Survey.sequence_rows(self) -> List<List<Text>> {
  times = List.filled_by(day_slots, slot => @time_of(slot).replace(":", ""))
  var header: List<Text> = ["diary", "name"]
  header.append(times.map(time => "main_{time}"))
  header.append(times.map(time => "secondary_{time}"))

  var rows: List<List<Text>> = [header]
  for at, coded in @coded {
    day = coded.day
    main = day.slots.map(doing => @codebook.code_of(doing.main))
    rows.push(@labels(at) + main + day.slots.map(doing => @secondary_codes(doing)))
  }

  rows
}

fn Survey.slot_rows(self) -> List<List<Text>> {
  var rows: List<List<Text>> = [
    ["diary", "name", "slot", "start", "main", "main_name", "secondary", "source"],
  ]
  for at, coded in @coded {
    for slot, doing in coded.day.slots {
      source: Text = source_of(coded, slot)?.name else ""
      rows.push(@labels(at) + ["{slot + 1}", @time_of(slot)] + @activity_cells(doing) + [source])
    }
  }

  rows
}

fn Survey.episode_rows(self) -> List<List<Text>> {
  var rows: List<List<Text>> = [
    ["diary", "name", "start", "end", "minutes", "main", "main_name", "secondary"],
  ]
  for at, coded in @coded {
    var from = 0
    for run in coded.day.slots.chunks_by(doing => doing) {
      to = from + run.size
      times: List<Text> = [@time_of(from), @time_of(to), "{run.size * slot_minutes}"]
      rows.push(@labels(at) + times + @activity_cells(run[0]))
      from = to
    }
  }

  rows
}

fn Survey.rounding_rows(self) -> List<List<Text>> {
  var rows: List<List<Text>> = [
    [
      "diary", "name", "code", "activity", "before", "gained", "lost", "in_slots", "net_change",
      "secondary_before", "secondary_in_slots",
    ],
  ]

  (days, count) = (@coded.map(it => it.day), @codebook.activities.size)
  totals: List<Text> = ["all", "All diaries"]
  for line in rounding_report(days, count) { rows.push(totals + @line_cells(line)) }
  for at in 0..days.size {
    for line in rounding_report(days[at..=at], count) { rows.push(@labels(at) + @line_cells(line)) }
  }

  rows
}

fn Survey.line_cells(self, line: Line) -> List<Text> {
  Line { activity, tally } = line
  [
    @codebook.code_of(activity), @codebook.name_of(activity), "{tally.exact}", "{tally.gained}",
    "{tally.lost}", "{tally.rounded()}", "{tally.change()}", "{tally.secondary_exact}",
    "{tally.secondary_rounded}",
  ]
}

// Two diaries may have the same name, so each row has the id too.
fn Survey.labels(self, at: Int) -> List<Text> { ["{@diaries[at].id}", @diaries[at].title()] }

fn Survey.time_of(self, slot: Int) -> Text { clock_text(slot * slot_minutes, @day_start) }

fn Survey.activity_cells(self, doing: Doing) -> List<Text> {
  [@codebook.code_of(doing.main), @codebook.name_of(doing.main), @secondary_codes(doing)]
}

fn Survey.secondary_codes(self, doing: Doing) -> Text {
  doing.secondary.map(activity => @codebook.code_of(activity)).join("|")
}
