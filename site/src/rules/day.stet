// The shape of a diary day, which every stage shares.

pub const day_minutes = 1440
pub const slot_minutes = 10
pub const day_slots = 144

// A point in the diary day, counted from the day's start and not from midnight.
pub type Minute = Int where 0 <= it <= day_minutes

// The stages know an activity by its place in the priority list, where 0 wins over all others.
pub type Rank = Int

// Whether these are listed once each, with the highest in priority first.
pub spec fn is_in_priority_order(activities: [Rank]) -> Bool {
  every at in 1..activities.size { activities[at - 1] < activities[at] }
}

// The minutes from `from` up to, but not including, `to`.
pub data Span { from: Minute, to: Minute } where from <= to

pub fn Span.length(self) -> Int { @to - @from }

pub fn Span.has(self, minute: Int) -> Bool {
  claim result == (0 <= minute - @from < @length())

  @from <= minute < @to
}

// What someone was doing in one minute or one slot. A `main` of none is an unknown.
pub data Doing { main: Rank? = none, secondary: List<Rank> = [] }
