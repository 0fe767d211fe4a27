import ./coding/phrases { Phrasebook }
import ./coding/starter { starter_codebook }
import ./diary { Coded, Hour, Settings, code_diary }
import ./figures/doubts { Doubt, doubts }
import ./rules/day { Doing }
import ./rules/habits { GapLimit, UsualLength }
import ./wording { clock_text }

const codebook = starter_codebook()
pub const phrasebook = codebook.phrasebook()

// The slots, with each run of equal ones written once at its start.
pub fn day_of(text: Str, gap_limit: GapLimit = 240, stretches_ends: Bool = false) -> List<Text> {
  runs_of(code_diary(text, phrasebook, Settings { gap_limit, stretches_ends }).day.slots)
}

// As `day_of`, for days that start at this hour.
pub fn day_from(start_hour: Hour, text: Str) -> List<Text> {
  runs_of(code_diary(text, phrasebook, Settings { start_hour }).day.slots, start_hour * 60)
}

fn runs_of(slots: [Doing], day_start: Int = 240) -> List<Text> {
  var runs = List<Text>()
  for at, slot in slots {
    if slots.get(at - 1) == slot { continue }
    runs.push("{clock_text(at * 10, day_start)} {names_in(slot)}")
  }

  runs
}

// The starter's phrases after "Use typical timings".
pub const typical = typical_but("")

// The same, except that the activity with this code has just these timings.
pub fn typical_but(code: Str, usual: UsualLength? = none, limit: GapLimit? = none) -> Phrasebook {
  var changed = copy codebook
  changed.use_typical_timings()
  if changed.rank_of(code) is some(rank) {
    var activity = copy changed.activities[rank]
    (activity.usual_minutes, activity.gap_limit) = (usual, limit)
    changed.save(activity, replacing: code)
  }

  changed.phrasebook()
}

// As `day_of`, with timings.
pub fn timed_day(
  text: Str,
  phrases: Phrasebook = typical,
  stretches_ends: Bool = false,
) -> List<Text> {
  runs_of(code_diary(text, phrases, Settings { stretches_ends }).day.slots)
}

// As `timed_day`, with small holes closed.
pub fn closed_day(
  text: Str,
  phrases: Phrasebook = typical,
  gap_limit: GapLimit = 240,
) -> List<Text> {
  runs_of(code_diary(text, phrases, Settings { gap_limit, closes_holes: true }).day.slots)
}

// What's listed to check, apart from the times for which nothing was written.
pub fn to_check(
  text: Str,
  settings: Settings = Settings {},
  phrases: Phrasebook = phrasebook,
) -> List<Doubt> {
  doubts(code_diary(text, phrases, settings)).filter(doubt => doubt is not :silence(_))
}

// A time that can only be read one way. `time` counts from midnight, and may pass the next one.
pub fn exactly(time: Int) -> Text {
  hour = time / 60 % 24
  "{(hour + 11) % 12 + 1}:{(time % 60).zero_pad(2)}{if hour < 12 { "am" } else { "pm" }}"
}

// A time with no a.m. or p.m.
pub fn loosely(time: Int) -> Text { exactly(time).trim_suffix("am").trim_suffix("pm") }

// The different things that were done, before rounding, in the part of this time that's inside the
// diary day. `from` and `to` count from midnight.
pub fn done_between(coded: Coded, from: Int, to: Int) -> List<Text> {
  var found = List<Text>()
  for minute, doing in coded.day.minutes {
    if not (from <= minute + coded.settings.day_start() < to) { continue }
    if found.last() != names_in(doing) { found.push(names_in(doing)) }
  }

  found
}

fn names_in(doing: Doing) -> Text {
  ([codebook.name_of(doing.main)].list() + doing.secondary.map(it => codebook.name_of(it))).join(
    " + "
  )
}

pub fn pick(choices: [Text], number: u8) -> Text { choices[Int(number) % choices.size] }
