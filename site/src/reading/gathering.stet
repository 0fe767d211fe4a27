// Gathers the clauses into parts, one for each entry.
import ../coding/phrases { Phrasebook }
import ./asides { add_timed_aside, add_to_entry_told_again }
import ./clauses { Clause }
import ./joins { join_to_last }
import ./milestones { add_milestone }
import ./parts { Part, add_part }
import ./wakings { add_waking, with_bed_left }

pub fn parts_from(clauses: [Clause], phrases: Phrasebook) -> List<Part> {
  var parts = List<Part>()
  for at, clause in clauses {
    // An aside that's told before its entry waits until that has a part.
    if clause.aside_place == :before_entry { continue }
    gather(edit parts, clause, phrases)
    if clauses.get(at - 1) is some(aside) and aside.aside_place == :before_entry {
      parts[parts.size - 1].timed_asides.push(aside)
    }
  }

  parts
}

// The first of these that takes the clause is the only one.
fn gather(edit parts: List<Part>, clause: Clause, phrases: Phrasebook) {
  if add_timed_aside(edit parts, clause, phrases) { return }
  if add_to_entry_told_again(edit parts, clause, phrases) { return }
  if add_waking(edit parts, clause, phrases) { return }
  if add_milestone(edit parts, clause, phrases) { return }
  if join_to_last(edit parts, clause, phrases) { return }
  add_part(edit parts, with_bed_left(clause), phrases)
}
