// Hands the parts to the timeline, with their hints applied, and sorts out the times that come
// back.
import ../coding/phrases { Phrasebook }
import ./events { Event }
import ./hints { event_for }
import ./parts { Part }
import ./sleep { has_sleep_word }
import ./timeline { Fitted, fit }

// For each part, its own times and those of its timed asides.
pub data PartTimes { own: List<Fitted> = [], asides: List<List<Fitted>> = [] }

pub fn fit_parts(parts: [Part], phrases: Phrasebook, day_start: Int) -> PartTimes {
  begins_asleep = parts.first() is some(first) and has_sleep_word(first.clause)
  events = parts.flat_map(part => {
    [event_for(part, phrases)].list()
      + part.timed_asides.map(it => Event { said: it.said, aside_place: it.aside_place })
  })

  all = fit(events, day_start, begins_asleep)

  var times = PartTimes {}, at = 0
  for part in parts {
    next = at + 1 + part.timed_asides.size
    times.own.push(all[at])
    times.asides.push(all[at + 1..next].list())
    at = next
  }

  times
}
