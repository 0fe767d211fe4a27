// Some ways to tell an end look like a start. These put them in the forms that the reader knows.
import ../coding/phrases { Phrasebook, is_denial }
import ./clauses { Clause }
import ./clock { is_same_time }
import ./hints { said_with_hints }
import ./milestones { milestone_of }
import ./said { Said }
import ./sleep { with_night_checked }
import ./tokens { Token, tokens }
import ./waking_words { read_waking }
import ./words { is_subject, is_until }

// An aside that's told before its entry stays as it is.
pub fn with_ends_reworded(clauses: [Clause], phrases: Phrasebook) -> List<Clause> {
  List.filled_by(clauses.size, at => {
    if clauses[at].aside_place == :before_entry { return clauses[at] }
    ended = with_end_handed_over(clauses[at], clauses.get(at + 1), phrases)
    with_plain_ending(with_night_checked(ended, phrases), phrases)
  })
}

// Its end is the next entry's start, so it's in whichever half of the day that one's words say.
fn with_end_handed_over(take clause: Clause, next: read Clause?, phrases: Phrasebook) -> Clause {
  if next is some(it) and it.ends_last and is_same_time(clause.said.end, it.said.start) {
    clause.said.end = said_with_hints(it, phrases).start
  }

  clause
}

// "But work finished at 12" becomes "finished work at 12", and "up before 7" becomes "up at 7".
fn with_plain_ending(take clause: Clause, phrases: Phrasebook) -> Clause {
  is_before = clause.said.says_before and clause.said.start is none and clause.said.length is none
  if not is_before and not clause.said.is_moment() { return clause }

  main = plain_words(clause.main, phrases) else clause.main
  if not is_before { return Clause { ..clause, main } }
  is_waking = read_waking(main) is some(waking) and waking.activity is none
  if not is_waking and milestone_of(main) is none { return clause }
  Clause { ..clause, main, said: Said { start: clause.said.end } }
}

fn plain_words(main: Str, phrases: Phrasebook) -> Text? {
  all = tokens(main)
  words =
    all[try all.find_where(word => word.text is not "but" | "when" and not is_subject(word.text))..]
  texts = words.map(word => word.text)
  match texts[..] {
    ["finished", ..] => written(main, words)
    ["stopped", ..] if names_activity(main, words[1..], phrases) =>
      "finished {written(main, words[1..])}"
    [_, .., "finished"] if not texts.any(word => is_link(word) or is_denial(word)) =>
      "finished {written(main, words[..words.size - 1])}"
    else => {
      from = try texts.find("from")
      is_back = texts[..from] is ["back"] | ["was" | "came", "back"]
      arrival: Text = if is_back { "got back" } else { written(main, words[..from]) }
      if milestone_of(arrival) is not some((:homecoming, _)) { return none }
      sequel = words[from + (texts[from..].find("and") else texts.size - from)..]
      "{arrival} {written(main, sequel)}".trim()
    }
  }
}

// "Stopped work for the day" does, but "stopped at the shop" and "stopped briefly for tea" don't.
fn names_activity(main: Str, words: [Token], phrases: Phrasebook) -> Bool {
  place = words.find_where(word => {
    word.text is "at" | "by" | "for" | "in" | "off" | "on" | "over" | "to" | "with" | "and"
  })

  if place is some(at) {
    phrases.find(written(main, words[..at])) is not none
  } else {
    not words.is_empty()
  }
}

// In "swam after work finished at 5", the time is the swim's start.
fn is_link(word: Str) -> Bool {
  word is "and" | "but" | "after" | "before" | "when" | "once" | "as" or is_until(word)
}

fn written(main: Str, words: [Token]) -> Text {
  (some(first), some(last)) = (words.first(), words.last()) else return ""
  main.slice(first.from, last.to) else panic("tokens end between characters")
}
