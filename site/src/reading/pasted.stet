// Splits pasted text into separate diaries, and finds their names.
import csv
import ../coding/phrases { Phrasebook }
import ../diary { Account }
import ./clauses { clauses }

pub fn split_diaries(pasted: Str, phrases: Phrasebook) -> List<Account> {
  accounts = from_spreadsheet(pasted) else from_lines(pasted.lines(), phrases)
  accounts.map(account => Account { name: account.name.trim(), text: account.text.trim() })
}

// Cells from a spreadsheet have the respondent in the first column. One diary may take many rows.
fn from_spreadsheet(pasted: Str) -> List<Account>? {
  rows = csv.rows(pasted, '\t') catch _ { return none }
  var texts = Map<Text, Text>()
  for row in rows {
    if row.all(cell => cell.is_blank()) { continue }
    if row.size < 2 or row[0].is_blank() or is_time_column(row[0]) { return none }
    texts.get_or_insert(row[0].trim(), "").add("{cells_as_words(row[1..])}\n")
  }

  texts.map((name, text) => Account { name, text })
}

// A plain number is more likely a respondent's id than a time.
fn is_time_column(cell: Str) -> Bool { cell.trim().to_int() is none and has_time(cell) }

// A start and an end in columns of their own become a range.
fn cells_as_words(cells: [Text]) -> Text {
  match cells {
    [start, end, _, ..] if start.has(':') and end.has(':') => "{start}-{cells[1..].join(" ")}"
    else => cells.join(" ")
  }
}

// Headings separate the diaries if there are any, and otherwise blank lines do.
fn from_lines(lines: [Str], phrases: Phrasebook) -> List<Account> {
  has_headings = lines.any(line => heading_in(line, phrases) is not none)
  var accounts = List<Account>(), is_between = true
  for at, line in lines {
    if heading_in(line, phrases) is some(account) {
      accounts.push(account)
      is_between = false
    } else if line.is_blank() {
      is_between = is_between or not has_headings
    } else if is_between {
      is_title = lines.get(at + 1) is some(next) and not next.is_blank() and is_name(line, phrases)
      accounts.push(
        if is_title { Account { name: line, text: "" } } else { Account { name: "", text: line } }
      )
      is_between = false
    } else if edit accounts.last() is some(account) {
      account.text.add("\n{line}")
    }
  }

  accounts
}

// "# Ana", "Ana:" or "Ana: up at seven".
fn heading_in(line: Str, phrases: Phrasebook) -> Account? {
  if line.trim().starts_with("#") {
    return Account { name: line.trim().trim_start_chars(ascii_set("#")), text: "" }
  }

  spaced = "{line} "
  (name, some(text)) = spaced.cut_text(": ") else return none
  if is_name(name, phrases) { Account { name, text } } else { none }
}

fn is_name(text: Str, phrases: Phrasebook) -> Bool {
  words = text.words().list()
  if not (1 <= words.size <= 4) or phrases.find(text) is not none { return false }
  if text.trim().lower_ascii() is "morning" | "afternoon" | "evening" | "night" | "later" {
    return false
  }

  // The number in "Respondent 1042" isn't a time.
  has_id = words.size > 1
    and words[words.size - 1].size == 4
    and words[words.size - 1].to_int() is not none
  not has_time(if has_id { text.trim().cut_last(' ').0 } else { text })
}

fn has_time(text: Str) -> Bool { clauses(text).any(clause => not clause.said.is_empty()) }
