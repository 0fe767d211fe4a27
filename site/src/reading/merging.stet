// Merges the clauses that can't stand alone, such as a bare time or an aside, with a neighbor.
import ./clauses { Clause, Seam }
import ./fragments { Break }
import ./said { Said }

// A clause with no main words, such as "while minding the baby" or "at seven,", joins a neighbor
// if their times agree. It prefers the neighbor in its own sentence.
pub fn with_neighbors_merged(clauses: [Clause]) -> List<Clause> {
  var whole = List<Clause>()
  for at, added in clauses {
    next: read Clause? = clauses.get(at + 1)
    if whole.last() is some(last) and belongs_with(last, added, next?.after) {
      // In "at 9 while it rained I worked until 5", the start is the main activity's too.
      is_lead_in = last.main == "" and added.main != "" and clauses[at - 1].said.is_empty()
      both = merged(last, added, is_lead_in)
      if add_apart(edit whole, added, next) { continue }
      if both is some(clause) {
        whole[whole.size - 1] = clause
        continue
      }
    }

    whole.push(added)
  }

  whole
}

fn merged(last: Clause, added: Clause, is_lead_in: Bool) -> Clause? {
  said = try last.said.combined_with(added.said)
  Clause {
    main: last.main + added.main,
    asides: last.asides + added.asides,
    said,
    after: if added.after == :stop { :stop } else { last.after },
    seam: seam_between(last, added, said, is_lead_in),
    opens_with_aside: last.opens_with_aside or (last.has_words() and added.main != ""),
    ends_last: last.ends_last,
    aside_place: if added.main == "" { last.aside_place } else { none },
    from: last.from,
    to: added.to,
  }
}

// The seam is here if each clause has words and just one of the ends. Otherwise it's any that they
// had.
fn seam_between(last: Clause, added: Clause, said: Said, is_lead_in: Bool) -> Seam {
  is_here = said.is_range() and [last, added].all(it => it.has_words() and not it.said.is_range())
  Seam {
    sides: if is_here and not is_lead_in {
      [last, added]
    } else if last.seam.sides.is_empty() or added.said.start is not none {
      added.seam.sides
    } else {
      last.seam.sides
    },
    has_different_words: is_here or last.seam.has_different_words or added.seam.has_different_words,
  }
}

// An aside with times of its own stays apart from an entry with both ends, and is marked as going
// with it. Returns whether that has dealt with the added clause, which belongs with the last.
fn add_apart(edit whole: List<Clause>, added: Clause, next: read Clause?) -> Bool {
  at = whole.size - 1
  last = copy whole[at]
  leads_on = next is some(it) and it.main != "" and it.after == :comma
  if added.is_timed_aside() and (last.is_whole_entry() or last.aside_place is not none) {
    whole.push(added.marked(:after_entry))
  } else if last.is_timed_aside() and added.is_whole_entry() {
    whole[at] = last.marked(:before_entry)
    whole.push(added)
  } else if added.is_timed_aside()
      and leads_on
      and not last.has_words()
      and last.said.has_both_ends() {
    // The range in "9-5 while it rained for an hour I worked" is left for the work to join.
    whole.insert(at, added.marked(:before_entry))
  } else if added.main == ""
      and added.said.is_empty()
      and last.aside_place is not none
      and last.said.start is none {
    // One aside's end or length says nothing about the next aside, which lasts as the entry does.
    edit entry = whole.last_where(it => it.aside_place is none) else panic("it follows its entry")
    entry.asides.extend(added.asides)
  } else {
    return false
  }

  true
}

fn belongs_with(last: Clause, added: Clause, next_break: Break?) -> Bool {
  is_only_time = not last.has_words()
  if added.main != "" {
    return is_only_time or (last.main == "" and last.after == :stop and added.after == :comma)
  }

  added.after == :comma or (not added.asides.is_empty() and (is_only_time or next_break != :comma))
}
