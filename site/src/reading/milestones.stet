// Some clauses give the time at which something stopped: "home at six" is when a journey ended.
// This rewrites them as clauses about what was going on before, and gives that its end.
import ../coding/phrases { Phrasebook }
import ./clauses { Clause }
import ./clock { Clock, half_day, is_same_time }
import ./mentions { have_same_code, have_same_phrase }
import ./parts { Part, add_part }
import ./said { Said }

pub type Milestone = waking | homecoming | finishing

// Returns whether the clause tells of getting home or of finishing, and so was taken.
pub fn add_milestone(edit parts: List<Part>, clause: Clause, phrases: Phrasebook) -> Bool {
  if not clause.said.is_moment() { return false }
  (milestone, main) = milestone_of(clause.main) else return false
  ending = Clause { ..copy clause, main, said: Said { end: clause.said.start } }
  if not end_last(edit parts, ending, milestone, phrases) {
    add_part(edit parts, ending, phrases, is_milestone: true)
  }

  true
}

// Any milestone but a waking, with words for what it ended.
pub fn milestone_of(main: Str) -> (Milestone, Text)? {
  match main.lower_ascii().trim_prefix("was ") {
    "home" | "got home" | "back home" | "arrived home" | "got back" | "got in" =>
      (:homecoming, "went home")
    words if words is "left work" | "left school" or words.starts_with("finished ") =>
      (:finishing, main.cut(' ').1 else "")
    else => none
  }
}

// "Bed at 11, up at 7" is one night's sleep with both of its ends stated. A journey isn't joined
// like that, since "bus at 8, home at 6" wasn't one ride. Returns whether the last part now has
// this ending.
pub fn end_last(
  edit parts: List<Part>,
  ending: Clause,
  milestone: Milestone,
  phrases: Phrasebook,
) -> Bool {
  // Only the last entry can change, and only if it has the same code and no clock time for its end.
  // Getting home changes nothing.
  claim parts.size == old parts.size
  claim every at, before in old parts {
    parts[at].clause.said == before.clause.said
      or (at + 1 == parts.size
        and milestone != :homecoming
        and have_same_code(before.clause.main, ending.main, phrases)
        and before.clause.said.end is none
        and ending.said.end is some(end)
        and is_ended_at(before.clause.said, parts[at].clause.said, end))
  }

  claim every at, before in old parts {
    parts[at].waking == before.waking
      and parts[at].end_order == before.end_order
      and parts[at].clause.aside_place == before.clause.aside_place
  }

  // The caller drops an ending that was taken, so only the same activity may take one. A waking is
  // kept apart from that.
  claim if result and milestone != :waking {
    (old parts).last() is some(before) and have_same_code(before.clause.main, ending.main, phrases)
  }

  edit part = parts.last() else return false
  edit last = part.clause
  is_same_code = have_same_code(last.main, ending.main, phrases)
  if is_same_time(last.said.end, ending.said.end) {
    if is_same_code and milestone != :homecoming {
      keep_whole(edit last.seam.sides, ending, phrases)
    }

    return is_same_code or milestone == :waking
  }

  if last.said.end is not none or milestone == :homecoming or not is_same_code { return false }

  if last.said.is_moment() {
    last.seam.has_different_words = not have_same_phrase(last.main, ending.main, phrases)
  }

  last.said = ended_at(last.said, ending.said.end else return false) else return false
  last.asides.extend(ending.asides)
  last.to = ending.to
  keep_whole(edit last.seam.sides, ending, phrases)
  true
}

// In "worked at 9 while it rained until 5, finished work at 5", the end is now the work's own.
// After "nap at 2, slept all night", a waking only ends the second side.
fn keep_whole(edit sides: List<Clause>, ending: Clause, phrases: Phrasebook) {
  if not sides.all(side => have_same_code(side.main, ending.main, phrases)) { sides.clear() }
}

// Whether an entry got this end, or else had a start and a length and is no longer than it was.
spec fn is_ended_at(before: Said, after: Said, end: Clock) -> Bool {
  after.start == before.start
    and if before.start is not none and before.length is some(length) {
      after.end is none and after.length is some(shorter) and 0 < shorter <= length
    } else {
      after.end == end
    }
}

// A start and a length already give an entry its end. A later milestone can cut it short, but
// mustn't lengthen it, or "nap at 1 for 20 minutes, up at 7" would fill a gap of any size.
fn ended_at(said: Said, end: Clock) -> Said? {
  (some(start), some(length)) = (said.start, said.length) else return Said { ..said, end }
  period = if start.is_exact and end.is_exact { 2 * half_day } else { half_day }

  // A clock shows the same time once in each period, so this takes the nearer to the counted end.
  early = (start.minutes + length - end.minutes).floor_mod(period)
  if early < min(length, period / 2) { Said { ..said, length: length - early } } else { none }
}
