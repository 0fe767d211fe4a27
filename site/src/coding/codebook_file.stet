// A codebook as a CSV file, so that a team can share one or bring its own survey's scheme.
import csv
import ../exports { as_csv }
import ./codebook { Activity, Code, Codebook, unknown_code }
import ./colors { Color }
import ./minutes { minutes_text, read_gap_limit, read_usual_length }
import ./phrases { stems }

pub data Unreadable { reason: Text }

// A phrase that an activity lost because a later row has its double. `from` and `keeper` are names.
pub data Dropped { phrase: Text, from: Text, keeper: Text, double: Text }

pub data Loaded { codebook: Codebook, dropped: List<Dropped> = [] }

// The rows are in order of priority.
pub fn write_codebook(codebook: Codebook) -> Text {
  var rows: List<List<Text>> = [["code", "name", "color", "phrases", "usual_minutes", "gap_limit"]]
  for activity in codebook.activities {
    rows.push([
      activity.code,
      activity.name,
      activity.color.name,
      activity.phrases.join("; "),
      minutes_text(activity.usual_minutes),
      minutes_text(activity.gap_limit),
    ])
  }

  as_csv(rows)
}

// Only the columns code and name are needed.
pub fn read_codebook(text: Str) -> Loaded fails Unreadable {
  rows = csv.rows(text, csv.guess_separator(text)) catch e {
    fail Unreadable { reason: "Line {e.line} isn’t valid CSV." }
  }

  header = rows.first()?.map(name => name.trim().lower_ascii()) else []
  if not header.has("code") or not header.has("name") or rows.size < 2 {
    fail Unreadable { reason: "It needs the columns code and name, and a row for each activity." }
  }

  var codebook = Codebook(), written = List<Activity>()
  for at, row in rows[1..] {
    if row.all(cell => cell.is_blank()) { continue }
    activity = activity_in(row, header, Color.all[at % Color.all.size])
    if not codebook.save(activity) {
      fail Unreadable { reason: "The code {activity.code} is used twice." }
    }

    written.push(activity)
  }

  dropped = dropped_from(written, codebook)
  Loaded { codebook, dropped }
}

fn dropped_from(written: [Activity], codebook: Codebook) -> List<Dropped> {
  var keepers = Map<List<Text>, (Text, Text)>(), dropped = List<Dropped>()
  for activity in codebook.activities {
    for phrase in activity.phrases { keepers[stems(phrase)] = (activity.name, phrase) }
  }

  for rank, activity in written {
    for phrase in activity.phrases {
      if codebook.activities[rank].phrases.has(phrase) { continue }
      (keeper, double) = keepers.get(stems(phrase)) else panic("only a double displaces a phrase")
      dropped.push(Dropped { phrase, from: activity.name, keeper, double })
    }
  }

  dropped
}

fn activity_in(row: [Text], header: [Text], spare_color: Color) -> Activity {
  written = cell(row, header, "code") else ""
  code = Code.of(written) else fail Unreadable {
    reason: "“{written}” can’t be a code. Use one to eight digits, letters or points, but not {unknown_code}.",
  }

  usual_minutes = read_usual_length(cell(row, header, "usual_minutes") else "") catch e {
    fail Unreadable { reason: "The usual_minutes of code {code} {e.rule}." }
  }

  gap_limit = read_gap_limit(cell(row, header, "gap_limit") else "") catch e {
    fail Unreadable { reason: "The gap_limit of code {code} {e.rule}." }
  }

  phrases =
    (cell(row, header, "phrases") else "").split(';').list().map(phrase => "{phrase.trim()}")
  Activity {
    code,
    name: cell(row, header, "name") else code,
    color: Color.from_name(cell(row, header, "color") else "") else spare_color,
    phrases: Set.of(phrases.filter(phrase => phrase != "")).keys(),
    usual_minutes,
    gap_limit,
  }
}

fn cell(row: [Text], header: [Text], column: Str) -> Text? {
  text = csv.unescape_formula((try row.get(try header.find(column))).trim())
  if text == "" { none } else { text }
}
