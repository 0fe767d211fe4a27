// Works out what follows a waking, once the diary's times have been fitted to the day.
import ../rules/day { day_minutes }
import ../rules/timing { Timing }
import ./timeline { Fitted, Offsets }

const longest_getting_up = 30

// In "up at 7, breakfast at 7:30", the half hour between is spent getting up. That's only a guess,
// so it's given no end, and the gap limit applies to it. `at` is the entry that a waking ends.
pub fn getting_up_after(fitted: [Fitted], at: Int) -> Fitted? {
  woke = try fitted[at].offsets.end
  if (try fitted.get(at + 1)?.offsets.start) == woke { return none }

  next_start = try fitted.filter_map(it => it.offsets.start).filter(start => start > woke).min()
  is_in_day = next_start > 0 and woke < day_minutes
  if next_start - woke > longest_getting_up or not is_in_day { return none }
  Fitted {
    timing: Timing { start: max(woke, 0) },
    is_clipped: woke < 0,
    offsets: Offsets { start: woke },
  }
}
