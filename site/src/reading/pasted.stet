// Splits pasted text into separate diaries, and finds their names.
import csv
import unicode
import ../coding/phrases { Phrasebook }
import ../diary { Account }
import ./clock { read_clock }
import ./reader { read_clauses }
import ./tokens { tokens }

// What the coder has said about the text, so that it needn't be guessed.
pub data Choices { labels_are_names: Bool = false, skips_header: Bool = false }

pub fn split_diaries(
  pasted: Str,
  phrases: Phrasebook,
  choices: Choices = Choices {},
) -> List<Account> {
  (_, body) = cut_header(pasted, choices)
  accounts = from_spreadsheet(body, choices) else from_lines(body.lines(), phrases, choices)
  accounts.map(account => Account { name: account.name.trim(), text: account.text.trim() })
}

// The diaries of several texts, such as files, each of which keeps its own.
pub fn split_each(texts: [Text], phrases: Phrasebook, choices: Choices) -> List<Account> {
  texts.flat_map(text => split_diaries(text, phrases, choices))
}

// One text with the diaries of them all. Where their layouts would run together, each diary is
// given a heading.
pub fn pasted_together(texts: [Text], phrases: Phrasebook, choices: Choices = Choices {}) -> Text {
  plain = texts.join("\n\n")
  if texts.size < 2 { return plain }
  accounts = split_each(texts, phrases, choices)
  if split_diaries(plain, phrases, choices) == accounts { return plain }
  (header, _) = cut_header(plain, choices)
  header + accounts.map(account => "# {account.name}\n{account.text}").join("\n\n")
}

// What's skipped, which runs to the end of the first line that isn't blank, and then the rest.
fn cut_header(pasted: Str, choices: Choices) -> (Str, Str) {
  if not choices.skips_header { return ("", pasted) }
  body = pasted.trim_start().cut('\n').1 else ""
  (pasted.first_bytes(pasted.size - body.size), body)
}

// Cells from a spreadsheet have the respondent in the first column. One diary may take many rows,
// and only the first of them has to name it.
fn from_spreadsheet(pasted: Str, choices: Choices) -> List<Account>? {
  // A spreadsheet leaves a cell's own quotation marks as they are, even one that's never closed.
  rows = rows_in(pasted, :allow_stray) else try rows_in(pasted, :off)
  var texts = Map<Text, Text>(), respondent: Text? = none
  for cells in rows {
    if cells.all(cell => cell.is_blank()) { continue }
    row = if label_in(cells[0], choices) is some(it) {
      [it.name, it.text].list() + cells[1..].list()
    } else {
      cells
    }

    if cells.size < 2 or is_time_column(row[0]) { return none }
    if not row[0].is_blank() { respondent = row[0].trim() }
    texts.get_or_insert(try respondent, "").add("{cells_as_words(row[1..])}\n")
  }

  texts.map((name, text) => Account { name, text })
}

fn rows_in(pasted: Str, quotes: csv.QuoteMode) -> List<List<Text>>? {
  csv.rows(csv.repair(pasted, '\t', csv.Leniency { quotes }), '\t') catch _ { return none }
}

// A plain number is more likely a respondent's id than a time.
fn is_time_column(cell: Str) -> Bool {
  cell.trim().to_int() is none and tells_any_time(without_ids(cell))
}

// A start and an end in columns of their own become a range.
fn cells_as_words(cells: [Text]) -> Text {
  var words = List<Text>(), at = 0
  while at < cells.size {
    if cells[at..] is [start, end, ..] and is_clock(start) and is_clock(end) {
      words.push("{start}-{end}")
      at += 2
    } else {
      words.push(cells[at])
      at += 1
    }
  }

  words.join(" ")
}

// A column of bare numbers could as well hold ages.
fn is_clock(cell: Str) -> Bool {
  words = tokens(cell).map(token => token.text)
  read_clock(words, may_be_range: true) is some(clock)
    and clock.used == words.size
    and not clock.value.is_plain
}

// What began the diary that's being read, which decides what ends it.
type Heading = hash | colon | no_heading

// A blank line ends a diary that has no heading. "Name:" begins one, unless it's in the middle of a
// day that didn't begin that way itself, as "Note: felt ill" may be.
fn from_lines(lines: [Str], phrases: Phrasebook, choices: Choices) -> List<Account> {
  var accounts = List<Account>(), heading = Heading.no_heading, follows_blank = true
  for at, line in lines {
    if line.is_blank() {
      follows_blank = true
      continue
    }

    if line.trim().starts_with("#") {
      accounts.push(Account { name: line.trim().trim_start_chars(ascii_set("#")), text: "" })
      heading = :hash
    } else if label_in(line, choices) is some(account) {
      accounts.push(account)
      heading = :colon
    } else if colon_heading_in(line, phrases) is some(account)
        and (follows_blank
          or heading == :colon
          or not tells_any_time(accounts[accounts.size - 1].text)) {
      accounts.push(account)
      heading = :colon
    } else if follows_blank and heading == :no_heading {
      is_title = lines.get(at + 1) is some(next) and not next.is_blank() and is_name(line, phrases)
      accounts.push(
        if is_title { Account { name: line, text: "" } } else { Account { name: "", text: line } }
      )
    } else {
      accounts[accounts.size - 1].text.add("\n{line}")
    }

    follows_blank = false
  }

  accounts
}

// "Ana:" or "Ana: up at seven". With only a time after it, as in "Choir: 7-8pm", it's an entry.
fn colon_heading_in(line: Str, phrases: Phrasebook) -> Account? {
  spaced = "{line} "
  (name, some(text)) = spaced.cut_text(": ") else return none
  if is_name(name, phrases) and not is_only_time(text) { Account { name, text } } else { none }
}

// One to four words or numbers before a colon, if the coder has said that those are all names. A
// time such as 07:00 is neither.
fn label_in(line: Str, choices: Choices) -> Account? {
  if not choices.labels_are_names { return none }
  spaced = "{line} ".replace(":\t", ": ").replace(":\u{a0}", ": ")
  (name, some(text)) = spaced.cut_text(": ") else return none
  words = name.words().list().filter(word => tokens(word).any(token => token.kind != :mark))
  has_clock = words.any(word => word.has(':') and tells_any_time(without_ids(word)))
  if 1 <= words.size <= 4 and not has_clock { Account { name, text: text.trim() } } else { none }
}

fn is_name(text: Str, phrases: Phrasebook) -> Bool {
  if not (1 <= text.words().list().size <= 4) or phrases.has_phrase_in(text) { return false }
  if text.trim().lower_ascii() is "morning" | "afternoon" | "evening" | "night" | "later" {
    return false
  }

  not tells_any_time(without_ids(text))
}

// The digits in "R1001", "Respondent 1042" and "Ana 8/1/2027" aren't times.
fn without_ids(label: Str) -> Text {
  var kept = List<Text>()
  for at, word in label.words().list() {
    is_code = unicode.is_letter(word.char_list()[0]) and word.bytes.any(byte => byte.is_digit())
    is_number = at > 0 and word.size == 4 and word.to_int() is not none
    is_date = word[0].is_digit() and word.bytes.count(byte => byte is '/' | '-') == 2
    if not (is_code or is_number or is_date) { kept.push(word) }
  }

  kept.join(" ")
}

fn tells_any_time(text: Str) -> Bool {
  read_clauses(text).any(clause => not clause.said.is_empty())
}

fn is_only_time(text: Str) -> Bool { read_clauses(text)[..] is [only] and not only.has_words() }
