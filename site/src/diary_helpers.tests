import ./coding/codebook { Activity, Codebook }
import ./coding/phrases { Phrasebook }
import ./coding/starter { starter_codebook }
import ./diary { Coded, Settings, code_diary }
import ./figures/doubts { Doubt, doubts }
import ./rules/day { Doing }
import ./rules/habits { GapLimit, UsualLength }
import ./wording { clock_text }

// The codebook that a new project starts with, and its phrases.
pub const first_codebook = starter_codebook()
pub const phrasebook = first_codebook.phrasebook()

// The starter's phrases after "Use typical timings".
pub const typical = typical_codebook().phrasebook()

// As `typical`, except that the activity with this code has just these timings.
pub fn typical_but(code: Str, usual: UsualLength? = none, limit: GapLimit? = none) -> Phrasebook {
  var changed = typical_codebook()
  rank = changed.rank_of(code) else panic("the starter has no such code")
  activity = Activity { ..copy changed.activities[rank], usual_minutes: usual, gap_limit: limit }
  changed.save(activity, replacing: code)
  changed.phrasebook()
}

fn typical_codebook() -> Codebook {
  var changed = copy first_codebook
  changed.use_typical_timings()
  changed
}

// The slots, with each run of equal ones written once at its start.
pub fn day_of(
  text: Str,
  settings: Settings = Settings {},
  phrases: Phrasebook = phrasebook,
) -> List<Text> {
  slots = code_diary(text, phrases, settings).day.slots
  var runs = List<Text>()
  for at, slot in slots {
    if slots.get(at - 1) == slot { continue }
    runs.push("{clock_text(at * 10, settings.day_start())} {names_in(slot)}")
  }

  runs
}

// What's listed to check, apart from the times for which nothing was written.
pub fn to_check(
  text: Str,
  settings: Settings = Settings {},
  phrases: Phrasebook = phrasebook,
) -> List<Doubt> {
  doubts(code_diary(text, phrases, settings)).filter(doubt => doubt is not :silence(_))
}

// From 4:10 a.m. to 11:50 a.m.
pub type Morning = Int where 250 <= it <= 710

// A time that can only be read one way. `time` counts from midnight, and may pass the next one.
pub fn exactly(time: Int) -> Text {
  hour = time / 60 % 24
  "{(hour + 11) % 12 + 1}:{(time % 60).zero_pad(2)}{if hour < 12 { "am" } else { "pm" }}"
}

// A time with no a.m. or p.m.
pub fn loosely(time: Int) -> Text { exactly(time).trim_suffix("am").trim_suffix("pm") }

// The different things that were done, before rounding, in the part of this time that's inside the
// diary day. `from` and `to` count from midnight.
pub fn done_between(coded: Coded, from: Int, to: Int) -> List<Text> {
  var found = List<Text>()
  for minute, doing in coded.day.minutes {
    if not (from <= minute + coded.settings.day_start() < to) { continue }
    if found.last() != names_in(doing) { found.push(names_in(doing)) }
  }

  found
}

fn names_in(doing: Doing) -> Text {
  (
    [first_codebook.name_of(doing.main)].list()
      + doing.secondary.map(it => first_codebook.name_of(it))
  ).join(" + ")
}

pub fn pick(choices: [Text], number: u8) -> Text { choices[Int(number) % choices.size] }
