import random
import ../diary { Settings, code_diary }
import ../diary_helpers { day_of, done_between, exactly, phrasebook }

fn split(pasted: Str) -> List<Text> {
  split_diaries(pasted, phrasebook).map(account => "{account.name} = {account.text}")
}

test "blank lines separate diaries, and a short first line names one" {
  expect split("up at 7\nbus at 8\n\n\nRespondent 1042\r\nswam 9-10\r\n")
    == [" = up at 7\nbus at 8", "Respondent 1042 = swam 9-10"]
}

test "under headings, a diary can have paragraphs" {
  expect split("# Ana\nup at 7\n\nbed at 11\n## Bo\nswam")
    == ["Ana = up at 7\nbed at 11", "Bo = swam"]
  expect split("Ana: up at 7\nBo:\nEvening: swam") == ["Ana = up at 7", "Bo = Evening: swam"]
}

test "times and activities before a colon aren't names" {
  expect split("07:00: tea\nLunch: 1pm\n3pm: nap") == [" = 07:00: tea\nLunch: 1pm\n3pm: nap"]
  expect split(each("~7:30: tea", "~7:30\ttea"))[0].starts_with(" = ~7:30")
}

test "a spreadsheet's rows are grouped by their first column" {
  expect split("1001\tup at 7\n1002\t\"swam,\nran\"\n1001\tbus at 8\n")
    == ["1001 = up at 7\nbus at 8", "1002 = swam,\nran"]
  expect split("Ana\t07:00\t07:30\ttea") == ["Ana = 07:00-07:30 tea"]
  expect split("07:00\ttea\n08:00\tbus") == [" = 07:00\ttea\n08:00\tbus"]
}

test "blank text has no diaries" { expect split(each("", " \n\n", "\t")) == [] }

test "any text can be split" (pasted: Text) { expect split(pasted).size <= pasted.size }

test "an id with four digits in it isn't a time" {
  expect split(each("R1001\tup at 7\nR1002\tswam", "R1001: up at 7\nR1002: swam"))
    == ["R1001 = up at 7", "R1002 = swam"]
}

test "a quote or an empty first cell doesn't stop a spreadsheet from being one" {
  expect split("Ana\twatched \"Up\" 8-9\nBo\tswam") == ["Ana = watched \"Up\" 8-9", "Bo = swam"]
  expect split("Ana\t\"Up 8-9\nBo\tswam") == ["Ana = \"Up 8-9", "Bo = swam"]
  expect split("Ana\tup at 7\n\tbus at 8\nBo\tswam") == ["Ana = up at 7\nbus at 8", "Bo = swam"]
}

test "a colon in one diary doesn't change where the others end" {
  expect split("up at 7\n\nup at 6\nNote: felt ill\n\nswam 9-10")
    == [" = up at 7", " = up at 6\nNote: felt ill", " = swam 9-10"]
  expect split("Ana:\nUp: 7am\nChoir: 7-8pm") == ["Ana = Up: 7am\nChoir: 7-8pm"]
}

type Layout = blank_lines | titles | hashes | colons | rows | rows_named_once

const names: List<Text> = [
  "Ana", "Bo Li", "Respondent 7", "Respondent 1042", "R1001", "P-0730", "HH01-02", "Cy 2027-01-08",
  "Di, 8/1/2027",
]

// Lines that a diary may have after its first. The last two could be taken for "Name:".
const later_lines: List<Text> = [
  "bus at 8", "0900 work", "watched \"Up\" 8-9", "\"Cats\" on TV", "Lunch: 1pm", "Choir: 7-8pm",
  "Note: felt ill", "At home: read",
]

fn drawn_survey(edit rng: random.Rng, layout: Layout) -> List<Account> {
  choices = later_lines.size - if layout == :colons { 2 } else { 0 }
  first = rng.below(names.size)
  List.filled_by(1 + rng.below(4), at => {
    lines = List.filled_by(rng.below(4), _ => "\n{later_lines[rng.below(choices)]}")
    name: Text = if layout == :blank_lines { "" } else { names[(first + at) % names.size] }
    Account { name, text: "up at {5 + at}{lines.join("")}" }
  })
}

fn written(survey: [Account], layout: Layout) -> Text {
  survey
    .map(it => match layout {
      :blank_lines => "{it.text}\n"
      :titles => "{it.name}\n{it.text}\n"
      :hashes => "# {it.name}\n{it.text}"
      :colons => "{it.name}:\n{it.text}"
      :rows => it.text.lines().map(line => "{it.name}\t{line}").join("\n")
      :rows_named_once => "{it.name}\t{it.text.replace("\n", "\n\t")}"
    })
    .join("\n")
}

test "a survey comes back as it was, in each layout" (seed: u32) {
  layout = each(Layout.all)
  var rng = random.new(seed)
  survey = drawn_survey(edit rng, layout)
  expect split_diaries(written(survey, layout), phrasebook) == survey
}

test "two files keep their diaries apart, whatever their layouts" (
  seed: u32,
  one: Layout,
  other: Layout,
) {
  var rng = random.new(seed)
  (first, second) = (drawn_survey(edit rng, one), drawn_survey(edit rng, other))
  both = pasted_together([written(first, one), written(second, other)], phrasebook)
  expect split_diaries(both, phrasebook) == first + second
}

test "a line before the first name doesn't hide the names" {
  expect split("{each("Wave 3", "# Wave 3")}\nAna: up at 7\nBo: swam")[1..]
    == ["Ana = up at 7", "Bo = swam"]
}

test "a start and an end in columns of their own are one entry's, however they're written" {
  expect day_of(split_diaries("Ana\t7am\t8am\tbreakfast", phrasebook)[0].text)
    == ["04:00 Unknown", "07:00 Eating", "08:00 Unknown"]
}

// From 5 a.m. to 4 p.m.
type Daytime = Int where 300 <= it <= 960

test "a row's start and end are its activity's, in any notation and any columns" (
  from: Daytime,
  length: u8,
) {
  to = from + 1 + Int(length)
  mark = each("am or pm", ":", ".", "")
  times = [from, to].map(time => {
    if mark == "am or pm" {
      exactly(time)
    } else {
      "{(time / 60).zero_pad(2)}{mark}{(time % 60).zero_pad(2)}"
    }
  })

  row = each(
    "{times.join("\t")}\tswam",
    "swam\t{times.join("\t")}",
    "Tuesday\t{times.join("\t")}\tswam\t",
  )
  coded = code_diary(split_diaries("Ana\t{row}", phrasebook)[0].text, phrasebook, Settings {})
  expect done_between(coded, from - 1, to + 1) == ["Unknown", "Exercise", "Unknown"]
  expect done_between(coded, from, to) == ["Exercise"]
}

const by_labels = Choices { labels_are_names: true }

// These could as well be times or activities.
const doubtful_names: List<Text> = [
  "1001", "7", "0730", "Mrs Cook", "Dr. Read", "Evening", "Mrs Ann Cook - 2", "HH1:P2",
]

test "when every label is a name, two labeled respondents never share a diary" (seed: u32) {
  var rng = random.new(seed), survey = List<Account>(), pasted = ""
  labels = names + doubtful_names
  days: List<Text> = ["up at 7", "7-8pm", "", "work\t9-5", "swam at 7:30\n08:00: bus"]
  for name in rng.sample(labels, 1 + rng.below(5)) {
    text = days[rng.below(days.size)]
    survey.push(Account { name, text })
    pasted.add(
      "{name}:{[" ", "\n", "\t", "\r\n"][rng.below(4)]}{text}{"\n".repeat(1 + rng.below(2))}"
    )
  }

  found = split_diaries(pasted, phrasebook, by_labels)
  expect found.map(it => it.name) == survey.map(it => it.name)
  expect found.map(it => it.text.replace("\t", " ")) == survey.map(it => it.text.replace("\t", " "))
}

test "a label has at most four words, and isn't part of a clock time or in a later cell" {
  line = each("we all sat down here: tea", "up at 7:30", "07:00: tea", ": tea", "Bo:swam")
  expect split_diaries("Ana: ran\n{line}", phrasebook, by_labels)
    == [Account { name: "Ana", text: "ran\n{line}" }]
  rows = "R1\tNote: felt ill\n\tLunch: 1pm\nR2\tswam"
  expect split_diaries(rows, phrasebook, by_labels) == split_diaries(rows, phrasebook)
}

test "skipping headers gives back each file's diaries, and so does the text that's shown for them" (
  seed: u32,
  one: Layout,
  other: Layout,
) {
  var rng = random.new(seed)
  (first, second) = (drawn_survey(edit rng, one), drawn_survey(edit rng, other))
  header = each("id\tdiary\n", "\n \t\nWave 3\r\n", "# Survey\n\n")
  files: List<Text> = [header + written(first, one), header + written(second, other), header]
  choices = Choices { skips_header: true }
  expect split_each(files, phrasebook, choices) == first + second
  expect split_diaries(pasted_together(files, phrasebook, choices), phrasebook, choices)
    == first + second
}
