// Says which limit applied, and whose it is.
import ../coding/codebook { Codebook }
import ../diary { Coded }
import ../rules/habits { Limit }
import ../rules/windows { Window }
import ../wording { length_text }

pub fn entry_limit(coded: Coded, entry: Int) -> Limit {
  own = coded.timings[entry].habit.own_limit else return Limit { minutes: coded.settings.gap_limit }
  Limit { minutes: own, owner: coded.entries[entry].main?.found?.activity }
}

// Where an own limit ties with the slider's it's the one to name, as sliding wouldn't help.
pub fn window_limit(coded: Coded, window: Window) -> Limit {
  has_open_ended = window.run(coded.timings).any(timing => timing.is_open_ended())
  for entry in window.first..=window.last {
    timing = coded.timings[entry]
    if timing.is_open_ended() == has_open_ended and timing.habit.own_limit == window.limit {
      return entry_limit(coded, entry)
    }
  }

  Limit { minutes: window.limit }
}

pub fn gap_limit_at(coded: Coded, minute: Int) -> Limit {
  around = coded.day.windows.filter_map(it => it).filter(window => window.span.has(minute))
  highest = around.max_by(window => window.limit)
  highest.map(window => window_limit(coded, window))
    else Limit { minutes: coded.settings.gap_limit }
}

pub fn limit_text(limit: Limit, codebook: Codebook) -> Text {
  if limit.owner is none { return "the limit of {length_text(limit.minutes)}" }
  name = codebook.name_of(limit.owner)
  "{name}{if name.ends_with("s") { "’" } else { "’s" }} own limit of {length_text(limit.minutes)}"
}
