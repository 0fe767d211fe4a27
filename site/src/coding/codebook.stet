// The activities that diaries are coded with, in order of priority.
import json { Json }
import ../rules/day { Rank }
import ../rules/habits { GapLimit, Habit, UsualLength }
import ./colors { Color }
import ./phrases { Phrasebook, stems }

// What the exports write for a slot with no main activity.
pub const unknown_code = "999"

// A code is text, since many survey schemes have leading zeros.
pub type Code = Text where is_well_formed(it) and it != unknown_code

pub fn is_well_formed(code: Str) -> Bool {
  1 <= code.size <= 8 and code.bytes.all(byte => byte is '0'..='9' | 'a'..='z' | 'A'..='Z' | '.')
}

pub data Activity is Json {
  key code: Code,
  name: Text,
  color: Color,
  phrases: List<Text> = [],
  usual_minutes: UsualLength? = none,
  gap_limit: GapLimit? = none,
}

pub type Codebook { pub readonly activities: List<Activity> = [] }
  // No two activities share a code, so an exported code means just one thing.
  // allow(slow-guard): A codebook has some hundreds of activities at most.
  claim every later in 0..@activities.size {
    every earlier in 0..later { @activities[earlier].code != @activities[later].code }
  }

pub Codebook is Json

pub fn Codebook.new() -> Codebook { Codebook {} }

pub fn Codebook.rank_of(self, code: Str) -> Rank? {
  @activities.find_where(activity => activity.code == code)
}

pub fn Codebook.code_of(self, activity: Rank?) -> Text {
  if activity is some(rank) { @activities[rank].code } else { unknown_code }
}

pub fn Codebook.name_of(self, activity: Rank?) -> Text {
  if activity is some(rank) { @activities[rank].name } else { "Unknown" }
}

pub fn Codebook.phrasebook(self) -> Phrasebook {
  Phrasebook(@activities.map(activity => activity.phrases), habits: @activities.map(it => Habit {
    usual: it.usual_minutes,
    own_limit: it.gap_limit,
  }))
}

// Saves an activity in place of the one with the code `replacing`, or else at the lowest priority.
// Returns false, and changes nothing, if another activity has its code.
pub fn Codebook.save(edit self, activity: Activity, replacing: Text? = none) -> ignorable Bool {
  claim result == (replacing == activity.code or old @rank_of(activity.code) is none)
  claim if result { @activities.has(activity) } else { identical(self, old self) }

  if replacing != activity.code and @rank_of(activity.code) is not none { return false }
  @forget(activity.phrases)
  if replacing is some(code) and @rank_of(code) is some(rank) {
    @activities[rank] = activity
  } else {
    @activities.push(activity)
  }

  true
}

pub fn Codebook.remove(edit self, code: Str) {
  claim @rank_of(code) is none

  if @rank_of(code) is some(rank) { _ = @activities.remove(rank) }
}

// Moves an activity to just above the one with the code `before`, or else to the bottom.
pub fn Codebook.move(edit self, code: Str, before: Text?) {
  claim is_permutation(@activities, old @activities)

  from = @rank_of(code) else return
  moved = @activities.remove(from)
  to = @activities.find_where(activity => before == activity.code) else @activities.size
  @activities.insert(to, moved)
}

pub fn Codebook.map_phrase(edit self, phrase: Str, code: Str) {
  rank = @rank_of(code) else return
  @forget([phrase])
  @activities[rank].phrases.push(phrase)
}

// Gives meals, showers and cooking a usual length, and sleep and work a gap limit, unless they have
// one. Each is found by a phrase, since the codes may be any survey's.
pub fn Codebook.use_typical_timings(edit self) {
  phrases = @phrasebook()
  for (words, minutes) in [("ate", 30), ("shower", 30), ("cooked", 60)] {
    rank = phrases.find(words)?.activity else continue
    @activities[rank].usual_minutes = @activities[rank].usual_minutes else minutes
  }

  for words in ["slept", "worked"] {
    rank = phrases.find(words)?.activity else continue
    @activities[rank].gap_limit = @activities[rank].gap_limit else 600
  }
}

// A phrase has one meaning, so it's taken from wherever it was before it's given to an activity.
fn Codebook.forget(edit self, phrases: [Text]) {
  claim @activities.size == old @activities.size
  claim every rank in 0..@activities.size { @activities[rank].code == (old @activities)[rank].code }

  taken = Set.of(phrases.map(phrase => stems(phrase)))
  for edit activity in @activities {
    activity.phrases.retain(phrase => not taken.has(stems(phrase)))
  }
}
