// An event is what the timeline is given of an entry, or of an aside with times of its own: the
// times that were said, and what the passes before it have decided.
import ./clauses { AsidePlace }
import ./said { Said }

pub data Event {
  said: Said,
  // Its entry tells of a sleep that isn't a nap, so its start is a bedtime.
  is_night_sleep: Bool = false,
  end_order: EndOrder = :later,
  waking: WakingContext? = none,
  aside_place: AsidePlace? = none,
}

pub fn Event.without_overnight(self) -> Event {
  Event { ..self, said: Said { ..@said, overnight: none } }
}

// Where an end with no start stands to the last time that was mentioned. It's `later` as a rule. A
// `retold` one may be a little earlier, as in "worked 9-5, finished work at 4:50", and one that
// "lunch" put in the daytime may be much earlier.
pub type EndOrder = later | retold | lunchtime

// What's known of an end that is a waking.
pub data WakingContext {
  // No entry leads up to it, so the sleep that it would end is only implied.
  is_alone: Bool,
  // The sleep has no end but this, unlike that in "slept until 7, up at 7".
  is_only_end: Bool,
  // There was an earlier waking, and no sleep has been written since.
  follows_waking: Bool,
  is_next_day: Bool,
}
