// Gives an entry the asides that were told apart from it. Each of these returns whether it took the
// clause.
import ../coding/phrases { Phrasebook }
import ./clauses { Clause }
import ./mentions { have_same_code, split_activities }
import ./parts { Part }
import ./seams { unrelated_sides }

pub fn add_timed_aside(edit parts: List<Part>, clause: Clause, phrases: Phrasebook) -> Bool {
  edit last = parts.last() else return false
  if not is_aside_to(clause, last, phrases) { return false }
  last.timed_asides.push(clause.marked(:after_entry))
  true
}

// An aside is marked already, unless its entry only got both ends by being joined.
fn is_aside_to(clause: Clause, last: Part, phrases: Phrasebook) -> Bool {
  clause.aside_place == :after_entry
    or (clause.is_timed_aside()
      and clause.after == :comma
      and last.clause.is_whole_entry()
      and last.waking is none
      and unrelated_sides(last.clause, phrases) is none)
}

pub fn add_to_entry_told_again(
  edit parts: List<Part>,
  clause: Clause,
  phrases: Phrasebook,
) -> Bool {
  edit last = parts.last_where(part => part.clause.main != "") else return false
  if not is_told_again(last.clause, clause, phrases) { return false }
  last.clause.asides.append(done_meanwhile(clause))
  last.clause.to = clause.to
  true
}

// In "cooked 8-9. While cooking I read", the second sentence says more about the first.
fn is_told_again(entry: Clause, clause: Clause, phrases: Phrasebook) -> Bool {
  clause.opens_with_aside
    and clause.said.is_empty()
    and have_same_code(entry.main, clause.asides[0], phrases)
}

// Its first aside is the entry itself, and is kept only if it may name something else as well.
fn done_meanwhile(clause: Clause) -> List<Text> {
  is_only_entry = split_activities(clause.asides[0]).size == 1
  [clause.main].list() + clause.asides[if is_only_entry { 1 } else { 0 }..].list()
}
