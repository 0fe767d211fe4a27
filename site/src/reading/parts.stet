// A part gathers the clauses that tell of one entry.
import ../coding/phrases { Phrasebook }
import ./clauses { Clause }
import ./clock { is_same_time }
import ./events { EndOrder, WakingContext }
import ./mentions { have_same_code }

pub data Part {
  // Its words and times, as they've been rewritten and joined.
  clause: Clause,
  end_order: EndOrder = :later,
  waking: Waking? = none,
  // The words of an entry that was joined to it, which may name a second activity.
  sequel: Text = "",
  // Its asides that have times of their own, if it has both ends.
  timed_asides: List<Clause> = [],
}

// The waking that a part ends in, and the last clause that `told` of it.
pub data Waking { told: Clause, context: WakingContext }

// An end alone may tell the last entry's end again, if it's of the same activity or is a milestone
// at the same time.
pub fn add_part(
  edit parts: List<Part>,
  take clause: Clause,
  phrases: Phrasebook,
  is_milestone: Bool = false,
) {
  may_be_retold = parts.last() is some(last)
    and last.clause.said.has_end()
    and clause.said.start is none
    and (have_same_code(last.clause.main, clause.main, phrases)
      or (is_milestone and is_same_time(last.clause.said.end, clause.said.end)))
  parts.push(Part { clause, end_order: if may_be_retold { :retold } else { :later } })
}
