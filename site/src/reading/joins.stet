// Joins an entry that has only a start to the next, if that has only its end.
import ../coding/phrases { Phrasebook }
import ./clauses { Clause, Seam }
import ./mentions { have_same_code, have_same_phrase }
import ./parts { Part }
import ./said { Said }

// Returns whether it took the clause.
pub fn join_to_last(edit parts: List<Part>, clause: Clause, phrases: Phrasebook) -> Bool {
  edit last = parts.last() else return false
  whole = joined(last.clause, clause, phrases) else return false
  last = Part { clause: whole, end_order: last.end_order, sequel: clause.main }
  true
}

// "Started work at 9, worked until 5" is one entry, and so is "started work at 9, finished at 5".
fn joined(last: Clause, next: Clause, phrases: Phrasebook) -> Clause? {
  // A joined entry spans whatever lies between its halves, out of the gap rule's sight. So only an
  // open entry is joined, to the end of the same activity or to a bare "finished".
  claim if result is some(whole) {
    not last.said.has_end()
      and whole.main == last.main
      and whole.said.start == last.said.start
      and if next.main.lower_ascii() == "finished" and next.said.start is not none {
        last.has_word(["started", "began"]) and whole.said.end == next.said.start
      } else {
        have_same_code(last.main, next.main, phrases)
          and last.said.start is not none
          and next.said.start is none
          and whole.said.end == next.said.end
      }
  }

  if last.said.has_end() { return none }
  whole = Clause { ..copy last, asides: last.asides + next.asides, to: next.to }
  if next.main.lower_ascii() == "finished" and next.said.is_moment() {
    if not last.has_word(["started", "began"]) { return none }
    return Clause { ..whole, said: Said { ..last.said, end: next.said.start } }
  }

  is_only_end = next.said.has_end() and next.said.start is none and next.said.length is none
  if not (last.said.is_moment() and is_only_end and have_same_code(last.main, next.main, phrases)) {
    return none
  }

  has_different_words = not have_same_phrase(last.main, next.main, phrases)
  Clause {
    ..whole,
    said: try last.said.combined_with(next.said),
    seam: Seam { sides: [last, next], has_different_words },
  }
}
