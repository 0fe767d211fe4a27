// Some clauses give the time at which something stopped: "up at seven" is when sleep ended. This
// rewrites them as clauses about what was going on before, and joins an end to its start.
import ../coding/phrases { Phrasebook }
import ./clauses { Clause }
import ./clock { Clock, half_day, is_same_time }
import ./endings { with_end_handed_over, with_plain_ending }
import ./events { WakingContext }
import ./halves { separate_halves }
import ./hints { said_with_hints }
import ./mentions { have_same_code, have_same_phrase, split_activities }
import ./parts { Part, Waking }
import ./said { Said }
import ./sleep { is_sleep, sleep_until, with_night_checked }
import ./waking_words { Day, WakingWords, read_waking }

pub type Milestone = waking | homecoming | finishing

pub fn with_milestones_read(clauses: [Clause], phrases: Phrasebook) -> List<Part> {
  var parts = List<Part>()
  for at, written in clauses {
    ended = with_end_handed_over(written, clauses.get(at + 1), phrases)
    clause = with_plain_ending(with_night_checked(ended, phrases), phrases)
    if clause.aside_place == :before_entry { continue }
    if edit parts.last() is some(last) and is_aside_to(clause, last, phrases) {
      last.timed_asides.push(clause.marked(:after_entry))
    } else if edit parts.last_where(part => part.clause.main != "") is some(last)
        and is_told_again(last.clause, clause, phrases) {
      last.clause.asides.append(done_meanwhile(clause))
      last.clause.to = clause.to
    } else if read_waking(clause.main) is some(words) {
      add_waking(edit parts, clause, words, phrases)
    } else if is_moment(clause.said) and milestone_of(clause.main) is some((milestone, main)) {
      ending = Clause { ..copy clause, main, said: Said { end: clause.said.start } }
      if not end_last(edit parts, ending, milestone, phrases) {
        add(edit parts, ending, phrases, is_milestone: true)
      }
    } else if edit parts.last() is some(last)
        and joined(last.clause, clause, phrases) is some(whole) {
      last = Part { clause: whole, end_order: last.end_order, sequel: clause.main }
    } else {
      add(edit parts, with_bed_left(clause), phrases)
    }

    if clauses.get(at - 1) is some(aside) and aside.aside_place == :before_entry {
      parts[parts.size - 1].timed_asides.push(aside)
    }
  }

  parts
}

// An aside is marked already, unless its entry only got both ends by being joined.
fn is_aside_to(clause: Clause, last: Part, phrases: Phrasebook) -> Bool {
  clause.aside_place == :after_entry
    or (clause.is_timed_aside()
      and clause.after == :comma
      and last.clause.is_whole_entry()
      and last.waking is none
      and separate_halves(last.clause, phrases) is none)
}

// In "cooked 8-9. While cooking I read", the second sentence says more about the first.
fn is_told_again(entry: Clause, clause: Clause, phrases: Phrasebook) -> Bool {
  clause.opens_with_aside
    and clause.said.is_empty()
    and have_same_code(entry.main, clause.asides[0], phrases)
}

// Its first aside is the entry itself, and is kept only if it may name something else as well.
fn done_meanwhile(clause: Clause) -> List<Text> {
  is_only_entry = split_activities(clause.asides[0]).size == 1
  [clause.main].list() + clause.asides[if is_only_entry { 1 } else { 0 }..].list()
}

// An end alone may tell the last entry's end again, if it's of the same activity or is a milestone
// at the same time.
fn add(
  edit parts: List<Part>,
  take clause: Clause,
  phrases: Phrasebook,
  is_milestone: Bool = false,
) {
  may_be_retold = parts.last() is some(last)
    and last.clause.said.has_end()
    and clause.said.start is none
    and (have_same_code(last.clause.main, clause.main, phrases)
      or (is_milestone and is_same_time(last.clause.said.end, clause.said.end)))
  parts.push(Part { clause, end_order: if may_be_retold { :retold } else { :later } })
}

// Any milestone but a waking, with words for what it ended.
pub fn milestone_of(main: Str) -> (Milestone, Text)? {
  match main.lower_ascii().trim_prefix("was ") {
    "home" | "got home" | "back home" | "arrived home" | "got back" | "got in" =>
      (:homecoming, "went home")
    words if words is "left work" | "left school" or words.starts_with("finished ") =>
      (:finishing, main.cut(' ').1 else "")
    else => none
  }
}

pub fn is_moment(said: Said) -> Bool {
  said.start is not none and said.end is none and said.length is none
}

// "Started work at 9, worked until 5" is one entry, and so is "started work at 9, finished at 5".
fn joined(last: Clause, next: Clause, phrases: Phrasebook) -> Clause? {
  // A joined entry spans whatever lies between its halves, out of the gap rule's sight. So only an
  // open entry is joined, to the end of the same activity or to a bare "finished".
  claim if result is some(whole) {
    not last.said.has_end()
      and whole.main == last.main
      and whole.said.start == last.said.start
      and if next.main.lower_ascii() == "finished" and next.said.start is not none {
        last.has_word(["started", "began"]) and whole.said.end == next.said.start
      } else {
        have_same_code(last.main, next.main, phrases)
          and last.said.start is not none
          and next.said.start is none
          and whole.said.end == next.said.end
      }
  }

  if last.said.has_end() { return none }
  whole = Clause { ..copy last, asides: last.asides + next.asides, to: next.to }
  if next.main.lower_ascii() == "finished" and is_moment(next.said) {
    if not last.has_word(["started", "began"]) { return none }
    return Clause { ..whole, said: Said { ..last.said, end: next.said.start } }
  }

  is_only_end = next.said.has_end() and next.said.start is none and next.said.length is none
  if not (is_moment(last.said) and is_only_end and have_same_code(last.main, next.main, phrases)) {
    return none
  }

  is_pieced = not have_same_phrase(last.main, next.main, phrases)
  Clause { ..whole, said: try last.said.combined_with(next.said), is_pieced, halves: [last, next] }
}

fn add_waking(edit parts: List<Part>, clause: Clause, words: WakingWords, phrases: Phrasebook) {
  if words.activity is some(main) and clause.said.start is not none {
    said = on_day(said_with_hints(Clause { ..copy clause, main }, phrases), words.day)
    end_sleep(edit parts, Clause { ..copy clause, asides: [], said }, words.day, phrases)

    // The start in "at 7 woke and worked until 1" is the work's own.
    is_one_thing = clause.halves.first() is some(first)
      and read_waking(first.main) is some(waking)
      and waking.activity is none
    halves: List<Clause> = if is_one_thing { [] } else { clause.halves }
    parts.push(Part { clause: Clause { ..clause, main, said, is_pieced: false, halves } })
  } else if is_moment(clause.said) {
    end_sleep(
      edit parts,
      Clause { ..clause, said: on_day(clause.said, words.day) },
      words.day,
      phrases,
    )
  } else {
    parts.push(Part { clause: with_bed_left(clause) })
  }
}

// Where getting out of bed isn't a waking, it's read as getting up, so that "bed" doesn't make it
// sleep.
fn with_bed_left(clause: Clause) -> Clause {
  words = clause.main.lower_ascii()
  is_left = words.starts_with("out of bed")
    or words.contains("got out of bed")
    or words.contains("get out of bed")
  if is_left { Clause { ..clause, main: words.replace("out of bed", "up") } } else { clause }
}

// A bare hour on the next morning is from 1 a.m. to noon. On the next day, "up at 1" is 1 p.m.
fn on_day(said: Said, day: Day) -> Said {
  earliest = match day {
    :unsaid => return said
    :next_morning => 60
    :next_day => 2 * 60 + 30
  }

  Said { ..said, start: said.start.map(clock => clock.settled_from(earliest)) }
}

fn end_sleep(edit parts: List<Part>, waking: Clause, day: Day, phrases: Phrasebook) {
  sleep = sleep_until(waking)
  had_end = parts.last()?.clause.said.has_end() == true
  is_alone = not end_last(edit parts, sleep, :waking, phrases)
  follows_waking = is_awake(parts, phrases)
  if is_alone { add(edit parts, sleep, phrases) }

  edit ended = parts[parts.size - 1]
  context = ended.waking?.context else WakingContext {
    is_alone,
    is_only_end: is_alone or not had_end,
    follows_waking,
    is_next_day: day != :unsaid,
  }

  ended.waking = Waking { told: waking, context }

  // A sleep that lasts until the next day began at night, even if breakfast was the last entry.
  if day != :unsaid and is_sleep(ended.clause.main, phrases) {
    ended.clause.said.start = ended.clause.said.start.map(clock => clock.settled_from(18 * 60))
  }
}

// Whether there's been a waking, and no sleep has been written since.
fn is_awake(parts: [Part], phrases: Phrasebook) -> Bool {
  for part in reverse parts {
    if part.waking is not none { return true }
    if is_sleep(part.clause.main, phrases) { return false }
  }

  false
}

// "Bed at 11, up at 7" is one night's sleep with both of its ends stated. A journey isn't joined
// like that, since "bus at 8, home at 6" wasn't one ride. Returns whether the last part now has
// this ending.
fn end_last(
  edit parts: List<Part>,
  ending: Clause,
  milestone: Milestone,
  phrases: Phrasebook,
) -> Bool {
  // Only the last entry can change, and only if it has the same code and no clock time for its end.
  // Getting home changes nothing.
  claim parts.size == old parts.size
  claim every at, before in old parts {
    parts[at].clause.said == before.clause.said
      or (at + 1 == parts.size
        and milestone != :homecoming
        and have_same_code(before.clause.main, ending.main, phrases)
        and before.clause.said.end is none
        and ending.said.end is some(end)
        and is_ended_at(before.clause.said, parts[at].clause.said, end))
  }

  claim every at, before in old parts {
    parts[at].waking == before.waking
      and parts[at].end_order == before.end_order
      and parts[at].clause.aside_place == before.clause.aside_place
  }

  // The caller drops an ending that was taken, so only the same activity may take one. A waking is
  // kept apart from that.
  claim if result and milestone != :waking {
    (old parts).last() is some(before) and have_same_code(before.clause.main, ending.main, phrases)
  }

  edit part = parts.last() else return false
  edit last = part.clause
  is_same_code = have_same_code(last.main, ending.main, phrases)
  if is_same_time(last.said.end, ending.said.end) {
    if is_same_code and milestone != :homecoming { keep_whole(edit last.halves, ending, phrases) }
    return is_same_code or milestone == :waking
  }

  if last.said.end is not none or milestone == :homecoming or not is_same_code { return false }

  if is_moment(last.said) {
    last.is_pieced = not have_same_phrase(last.main, ending.main, phrases)
  }

  last.said = ended_at(last.said, ending.said.end else return false) else return false
  last.asides.extend(ending.asides)
  last.to = ending.to
  keep_whole(edit last.halves, ending, phrases)
  true
}

// In "worked at 9 while it rained until 5, finished work at 5", the end is now the work's own.
// After "nap at 2, slept all night", a waking only ends the second half.
fn keep_whole(edit halves: List<Clause>, ending: Clause, phrases: Phrasebook) {
  if not halves.all(half => have_same_code(half.main, ending.main, phrases)) { halves.clear() }
}

// Whether an entry got this end, or else had a start and a length and is no longer than it was.
spec fn is_ended_at(before: Said, after: Said, end: Clock) -> Bool {
  after.start == before.start
    and if before.start is not none and before.length is some(length) {
      after.end is none and after.length is some(shorter) and 0 < shorter <= length
    } else {
      after.end == end
    }
}

// A start and a length already give an entry its end. A later milestone can cut it short, but
// mustn't lengthen it, or "nap at 1 for 20 minutes, up at 7" would fill a gap of any size.
fn ended_at(said: Said, end: Clock) -> Said? {
  (some(start), some(length)) = (said.start, said.length) else return Said { ..said, end }
  period = if start.is_exact and end.is_exact { 2 * half_day } else { half_day }

  // A clock shows the same time once in each period, so this takes the nearer to the counted end.
  early = (start.minutes + length - end.minutes).floor_mod(period)
  if early < min(length, period / 2) { Said { ..said, length: length - early } } else { none }
}
