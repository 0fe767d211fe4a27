// Works out what follows a waking, once the diary's times have been fitted to the day.
import ../rules/day { day_minutes }
import ../rules/timing { Timing }
import ./clauses { Clause }
import ./parts { Part }
import ./timeline { Fitted, Offsets }

const longest_getting_up = 30

// Whether this part ends in a waking that the next one repeats, as in "woke at 6, got up at 7".
pub fn is_repeated(parts: [Part], fitted: [Fitted], at: Int) -> Bool {
  if parts[at].waking is none { return false }
  between = parts[at + 1..].find_where(part => part.waking is not none) else return false
  fitted[at + 1 + between].offsets.repeats_waking
}

// Whether a waking comes during this time or as it ends. If the time has no start, only a waking
// that's told with or after the part `at` is known to be later than that.
pub fn has_waking_in(timing: Timing, parts: [Part], fitted: [Fitted], at: Int) -> Bool {
  end = timing.end else return false
  any other, part in parts {
    part.waking is not none
      and fitted[other].offsets.end is some(woke)
      and woke <= end
      and if timing.start is some(start) { start < woke } else { at <= other }
  }
}

// The sleep that a waking implies has no start, unless it was found to take no time.
pub fn ends_no_sleep(part: Part, fitted: Fitted) -> Bool {
  part.waking?.context.is_alone == true and fitted.offsets.start is not none
}

// In "up at 7, breakfast at 7:30", the half hour between is spent getting up. That's only a guess,
// so it's given no end, and the gap limit applies to it.
pub fn getting_up_after(parts: [Part], fitted: [Fitted], at: Int) -> (Clause, Fitted)? {
  // It starts at a waking and has no end, so it can't hide a long gap from the gap rule.
  claim if result is some((_, time)) {
    parts[at].waking is not none
      and fitted[at].offsets.end is some(woke)
      and time.timing.start == max(woke, 0)
      and time.timing.end is none
      and time.timing.length is none
  }

  // The entry after it has a start of its own, and something starts within 30 minutes.
  claim if result is not none and fitted[at].offsets.end is some(woke) {
    at + 1 < fitted.size and fitted[at + 1].offsets.start is not none and any other in fitted {
      other.offsets.start is some(start) and woke < start <= woke + 30
    }
  }

  (waking, woke) = (try parts[at].waking, try fitted[at].offsets.end)
  if (try fitted.get(at + 1)?.offsets.start) == woke or is_repeated(parts, fitted, at) {
    return none
  }

  next_start = try fitted.filter_map(it => it.offsets.start).filter(start => start > woke).min()
  is_in_day = next_start > 0 and woke < day_minutes
  if next_start - woke > longest_getting_up or not is_in_day { return none }
  time = Fitted {
    timing: Timing { start: max(woke, 0) },
    is_clipped: woke < 0,
    offsets: Offsets { start: woke },
  }

  (Clause { ..waking.told, main: "got up", asides: [] }, time)
}
