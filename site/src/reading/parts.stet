// A part gathers the clauses that tell of one entry.
import ./clauses { Clause }
import ./events { EndOrder, WakingContext }

pub data Part {
  // Its words and times, as they've been rewritten and joined.
  clause: Clause,
  end_order: EndOrder = :later,
  waking: Waking? = none,
  // The words of an entry that was joined to it, which may name a second activity.
  sequel: Text = "",
  // Its asides that have times of their own, if it has both ends.
  timed_asides: List<Clause> = [],
}

// The waking that a part ends in, and the last clause that `told` of it.
pub data Waking { told: Clause, context: WakingContext }
