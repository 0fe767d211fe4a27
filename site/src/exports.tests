import random
import ./diary { Settings, code_diary }
import ./diary_helpers { first_codebook }
import ./project { Project }
import ./survey_model { Day, Figures, Time, drawn_day, figures_of, known, name_of, time_of }

const names: List<Text> = [`Ana, "Tue"`, "=1+1", "@Bo", "-Cy", "Zoë", "two\nlines", "all", " "]

// `labels` has the id and the name that each day's rows should begin with.
data Drawn { project: Project, priority: List<Text>, days: List<Day>, labels: List<List<Text>> }

// Up to three diaries, under a shuffled priority list. Each comes after one that was removed, so
// its id isn't its position.
fn drawn_survey(seed: u32, settings: Settings) -> Drawn {
  var rng = random.new(seed), priority = known.map(it => it.code)
  rng.shuffle(edit priority)
  var project = Project { codebook: first_codebook, settings }
  for code in priority { project.apply(:move_activity(code, none)) }

  var days = List<Day>(), labels = List<List<Text>>()
  for at in 0..rng.below(4) {
    name = names[rng.below(names.size)]
    day = drawn_day(edit rng, name, priority, settings)
    id = 2 * at + 2
    project.apply(:add([day.account, day.account], false))
    project.apply(:remove(id - 1))
    labels.push(["{id}", if name == " " { "Diary {id}" } else { name }])
    days.push(day)
  }

  Drawn { project, priority, days, labels }
}

// The file's rows, read back as a spreadsheet would.
fn Drawn.exported(self, sheet: Sheet) -> List<List<Text>> {
  Project { diaries, codebook, settings, .. } = @project
  phrases = codebook.phrasebook()
  coded = diaries.map(it => code_diary(it.text, phrases, settings))
  text = Survey { diaries, coded, codebook, day_start: settings.day_start() }.write(sheet)
  rows = csv.rows(text, ',')
  expect text.starts_with("\u{feff}") and rows.all(row => row.size == rows[0].size)
  expect not rows.any(row => row[1].bytes.first() is some('=' | '@' | '-' | '+'))
  rows.map(row => row.map(cell => "{csv.unescape_formula(cell)}"))
}

fn cells_of(time: Time) -> List<Text> { [time.main, name_of(time.main), time.secondary.join("|")] }

test "the sequences of any survey have each slot's codes under its time" (
  seed: u32,
  settings: Settings,
) {
  drawn = drawn_survey(seed, settings)
  rows = drawn.exported(:sequences)
  times = List.filled_by(144, slot => time_of(slot, settings).replace(":", ""))
  expect rows[0][2..] == times.map(it => "main_{it}") + times.map(it => "secondary_{it}")
  expect rows.size == 1 + drawn.days.size
  for at, day in drawn.days {
    expect rows[1 + at]
      == drawn.labels[at]
        + day.slots.map(it => it.main)
        + day.slots.map(it => it.secondary.join("|"))
  }
}

test "the slots of any survey have a row each" (seed: u32, settings: Settings) {
  drawn = drawn_survey(seed, settings)
  rows = drawn.exported(:slots)[1..].list()
  expect rows.size == 144 * drawn.days.size
  for at, row in rows {
    (diary, slot) = (at / 144, at % 144)
    expect row
      == drawn.labels[diary]
        + ["{slot + 1}", time_of(slot, settings)]
        + cells_of(drawn.days[diary].slots[slot])
        + [drawn.days[diary].sources[slot]]
  }
}

test "the episodes of any survey cover each day, and end where its slots change" (
  seed: u32,
  settings: Settings,
) {
  drawn = drawn_survey(seed, settings)
  var expected = List<List<Text>>()
  for at, day in drawn.days {
    var from = 0
    for to in 1..=144 {
      if day.slots.get(to) == day.slots[from] { continue }
      times: List<Text> = [time_of(from, settings), time_of(to, settings), "{10 * (to - from)}"]
      expected.push(drawn.labels[at] + times + cells_of(day.slots[from]))
      from = to
    }
  }

  expect drawn.exported(:episodes)[1..] == expected
}

fn rows_of(label: [Text], lines: [Figures]) -> List<List<Text>> {
  lines.map(it => {
    numbers = [
      it.before,
      it.gained,
      it.lost,
      it.in_slots,
      it.in_slots - it.before,
      it.secondary_before,
      it.secondary_in_slots,
    ]
    label.list() + [it.code, name_of(it.code)] + numbers.map(number => "{number}")
  })
}

test "the rounding report of any survey agrees with counting its minutes one by one" (
  seed: u32,
  settings: Settings,
) {
  drawn = drawn_survey(seed, settings)
  var expected = rows_of(["all", "All diaries"], figures_of(drawn.days, drawn.priority))
  for at, day in drawn.days {
    expected.append(rows_of(drawn.labels[at], figures_of([day], drawn.priority)))
  }

  expect drawn.exported(:rounding)[1..] == expected
}
