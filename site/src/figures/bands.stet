// Works out the colored bands that show a diary after each stage.
import ../diary { Coded }
import ../rules/convert { long_gap_at }
import ../rules/day { Doing, Rank, Span, day_minutes, slot_minutes }
import ../rules/habits { Limit }
import ./assumptions { Reason, assumptions }
import ./limits { gap_limit_at }

// An `opening` is a start with no end yet, and a `closing` is an end with no start.
pub type Look = solid | inferred | opening | closing

pub data Band { span: Span, activity: Rank?, look: Look = :solid, reasons: List<Reason> = [] }

// Bands that overlap go in separate lanes. There's always at least one main lane.
pub data Strip { main: List<List<Band>>, secondary: List<List<Band>> }

pub fn as_written(coded: Coded) -> Strip {
  of_entries(coded, entry => match (coded.timings[entry].start, coded.timings[entry].given_end()) {
    (some(from), some(to)) => [(Span { from, to }, Look.solid)]
    (some(from), none) => [(Span { from, to: from }, Look.opening)]
    (none, some(to)) => [(Span { from: to, to }, Look.closing)]
    (none, none) => []
  })
}

pub fn with_ends(coded: Coded) -> Strip {
  of_entries(
    coded,
    entry => match coded.day.placements[entry] {
      :stated(span) if coded.timings[entry].is_interruption => [(span, Look.inferred)]
      :stated(span) => [(span, Look.solid)]
      :inferred(share, _) => [(share, Look.inferred)]
      :stretched(whole, gap) => {
        look = if coded.timings[entry].start is none { Look.inferred } else { Look.solid }
        [(Span { from: whole.from, to: gap.from }, look), (gap, Look.inferred)]
      }
      :too_long(_) | :no_room => []
    },
    shows_reasons: true,
  )
}

pub fn of_minutes(minutes: [Doing]) -> Strip { of_times(minutes, 1) }

pub fn of_slots(slots: [Doing]) -> Strip { of_times(slots, slot_minutes) }

fn of_entries(
  coded: Coded,
  spans_of: fn(Int) -> List<(Span, Look)>,
  shows_reasons: Bool = false,
) -> Strip {
  var main = List<Band>(), secondary = List<Band>()
  for at, entry in coded.entries {
    reasons: List<Reason> = if shows_reasons {
      assumptions(coded, at).map(it => it.reason)
    } else {
      []
    }

    for (span, look) in spans_of(at) {
      if span.length() == 0 and look == :solid { continue }
      if entry.main is some(mention) {
        main.push(Band { span, activity: mention.found?.activity, look, reasons })
      }

      for aside in entry.asides {
        secondary.push(Band { span, activity: aside.found?.activity, look, reasons })
      }
    }
  }

  Strip {
    main: if main.is_empty() { [[]] } else { in_lanes(main) },
    secondary: in_lanes(secondary),
  }
}

// `times` are the day's minutes or its slots, and `step` is how long each is.
fn of_times(times: [Doing], step: Int) -> Strip {
  var main = List<Band>(), secondary = List<Band>()
  for at, doing in times {
    span = Span { from: at * step, to: (at + 1) * step }
    if doing.main is some(activity) { extend(edit main, activity, span) }
    for activity in doing.secondary { extend(edit secondary, activity, span) }
  }

  Strip { main: [main], secondary: in_lanes(secondary) }
}

fn extend(edit bands: List<Band>, activity: Rank, span: Span) {
  if edit bands.last_where(band => band.activity == activity) is some(band)
      and band.span.to == span.from {
    band.span = Span { from: band.span.from, to: span.to }
  } else {
    bands.push(Band { span, activity })
  }
}

fn in_lanes(bands: [Band]) -> List<List<Band>> {
  var lanes = List<List<Band>>()
  for band in bands.sorted_by(band => band.span.from) {
    if edit lanes.first_where(lane => lane.all(other => are_apart(band, other))) is some(lane) {
      lane.push(band)
    } else {
      lanes.push([band])
    }
  }

  lanes
}

fn are_apart(one: Band, other: Band) -> Bool {
  (one.span.to <= other.span.from or other.span.to <= one.span.from)
    and (one.span, one.look) != (other.span, other.look)
}

pub data LongGap { span: Span, limit: Limit }

// The gaps that were too long to fill, in order.
pub fn long_gaps(coded: Coded) -> List<LongGap> {
  var gaps = List<LongGap>(), minute = 0
  while minute < day_minutes {
    gap = long_gap_at(coded.timings, coded.day.windows, minute, coded.settings.gap_limit)
    if gap is some(span) {
      gaps.push(LongGap { span, limit: gap_limit_at(coded, minute) })
    }

    minute = gap?.to else (minute + 1)
  }

  gaps
}

// The minutes whose main activity was changed by rounding, each with the one that it had before.
pub fn changed_by_rounding(coded: Coded) -> List<Band> {
  var changes = List<Band>()
  for minute, doing in coded.day.minutes {
    if doing.main == coded.day.slots[minute / slot_minutes].main { continue }
    if edit changes.last() is some(last)
        and last.span.to == minute
        and last.activity == doing.main {
      last.span = Span { from: last.span.from, to: minute + 1 }
    } else {
      changes.push(Band { span: Span { from: minute, to: minute + 1 }, activity: doing.main })
    }
  }

  changes
}
