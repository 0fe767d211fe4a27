// Fits the times that were said to the diary day, choosing between a.m. and p.m. by their order.
// An offset counts minutes from the day's start. Unlike a Minute, it can be outside the day.
import ../rules/day { Minute, day_minutes }
import ../rules/timing { Timing }
import ./bedtimes { earliest_bedtime, earliest_night_before, earliest_waking, first_bedtime }
import ./clock { Clock, half_day, shows, slack, small_hours_end }
import ./events { Event }
import ./said { Said }

// An end that's told again may be this much earlier than it was the first time.
const retelling_slack = 120

// How many of the entries that follow a time have a say in whether it is a.m. or p.m.
const lookahead = 5

// A waking this soon after the last one, with no sleep written between them, ends no sleep.
const longest_time_awake = 120

// An aside that's told before its entry may have begun up to this long before it.
const longest_head_start = 6 * 60

pub data Fitted {
  timing: Timing,
  is_clipped: Bool = false,
  // The times before they were cut to the day.
  offsets: Offsets = Offsets {},
  // The hour of the day that it starts in, if no words said a.m. or p.m.
  guessed_hour: Int? = none,
}

pub data Offsets {
  start: Int? = none,
  end: Int? = none,
  length: Int? = none,
  repeats_waking: Bool = false,
  // It's an aside whose start was found from its entry, and not from the story's order.
  is_put_in_entry: Bool = false,
}

fn Offsets.both_ends(self) -> (Int, Int)? {
  end = try @end
  (@start else (end - try @length), end)
}

// `day_start` counts from midnight. A diary that `begins_asleep` may begin on the night before.
pub fn fit(events: [Event], day_start: Int, begins_asleep: Bool) -> List<Fitted> {
  claim result.size == events.size
  spec fitted_offsets = result.map(fitted => fitted.offsets)
  claim every at, event in events {
    is_as_said(result[at].offsets, event, day_start, last_entry(events[..at], fitted_offsets))
  }

  claim every fitted in result { is_cut_from(fitted.timing, fitted.offsets) }
  claim every at, event in events {
    every before in 0..at {
      spares_morning(event, result[at].offsets, result[before].offsets, day_start)
    }
  }

  var story = Story { day_start }, all = List<Offsets>()
  for at, event in events {
    invariant story.entry == last_entry(events[..at], all)
    invariant every done in 0..at {
      is_as_said(all[done], events[done], day_start, last_entry(events[..done], all))
    }

    invariant every done in all {
      (done.end else done.start else story.furthest) <= story.furthest
    }

    invariant every done in 0..at {
      every before in 0..done {
        spares_morning(events[done], all[done], all[before], day_start)
      }
    }

    offsets = if at == 0 {
      story.first(event, begins_asleep, events[1..].any(later => later.aside_place is none))
    } else {
      story.next(event, events[at + 1..])
    }

    if at == 0 and (offsets.start else 0) >= 0 { story.tomorrow = story.midnight() }
    story.advance(event, offsets)
    all.push(offsets)
  }

  List.filled_by(all.size, at => Fitted {
    ..clipped(all[at], all.get(at + 1)?.start),
    guessed_hour: guessed_hour(events[at].said, all[at], day_start),
  })
}

fn guessed_hour(said: Said, offsets: Offsets, day_start: Int) -> Int? {
  if (try said.start).is_exact { return none }
  (day_start + try offsets.start).floor_mod(day_minutes) / 60
}

// The start and end of the last of these that isn't an aside, if it has both.
spec fn last_entry(events: [Event], all: [Offsets]) -> (Int, Int)? {
  at = try events.find_last_where(event => event.aside_place is none)
  (try all.get(at)).both_ends()
}

// Whether these times are all ones that were said, whichever half of the day they were put in. A
// waking that ends no sleep starts as it ends, and a first entry "all night" starts with the day.
// An aside with no start takes its entry's.
pub spec fn is_as_said(offsets: Offsets, event: Event, day_start: Int, entry: (Int, Int)?) -> Bool {
  is_start_said = if event.aside_place is not none
      and event.said.start is none
      and event.waking is none
      and entry is some((from, _)) {
    offsets.start == from
  } else if offsets.start is some(start) {
    (event.said.start is some(clock) and shows(clock, start, day_start))
      or (event.waking is not none and offsets.end == start)
      or (event.said.overnight is not none and start == 0)
      or (event.aside_place is not none
        and event.said.start is none
        and entry is some((from, _))
        and start == from)
  } else {
    event.said.start is none
  }

  is_end_said = if event.said.end is some(clock) {
    offsets.end is some(end) and shows(clock, end, day_start)
  } else if offsets.end is some(end) {
    (offsets.start is some(start) and event.said.length == end - start)
      or (event.said.overnight is not none and end >= 1440)
  } else {
    true
  }

  is_start_said and is_end_said and (offsets.length is none or offsets.length == event.said.length)
}

// Whether a bedtime with no a.m. or p.m. starts at noon or later, if an entry that was written
// `before` it lasted until then. An aside, or a waking that no entry leads up to, has no bedtime.
spec fn spares_morning(event: Event, offsets: Offsets, before: Offsets, day_start: Int) -> Bool {
  if event.is_night_sleep
      and event.aside_place is none
      and event.waking?.is_alone != true
      and event.said.start?.is_exact == false
      and (before.end else before.start) is some(time)
      and day_start + time >= 12 * 60 {
    offsets.start is some(start) and day_start + start >= 12 * 60
  } else {
    true
  }
}

// Whether a timing has these offsets, cut to the day. It may gain a start by its length, or its
// other end if it's outside the day, where it takes no time.
pub spec fn is_cut_from(timing: Timing, offsets: Offsets) -> Bool {
  is_outside = timing.start == timing.end and (timing.start == 0 or timing.start == 1440)
  start = if offsets.start is none and offsets.end is some(end) and offsets.length is some(length) {
    some(end - length)
  } else {
    offsets.start
  }

  timing.length == offsets.length.map(length => min(max(length, 0), 1440))
    and (if start is some(from) {
      timing.start == min(max(from, 0), 1440)
    } else {
      timing.start is none or is_outside
    })
    and (if offsets.end is some(to) {
      timing.end == min(max(to, 0), 1440)
    } else {
      timing.end is none or is_outside
    })
}

// How far the account has got. `begun` is when the last entry began or the respondent woke, and
// `reached` is the last time that was mentioned, which `is_counted` if it came from a length.
data Story {
  day_start: Int,
  begun: Int = 0,
  reached: Int = 0,
  is_counted: Bool = false,
  // The latest time that was mentioned, wherever the account went after it.
  furthest: Int = 0,
  woke: Int? = none,
  // The last bedtime in the coming night.
  bedtime: Int? = none,
  // When "the next day" begins. That's left open if the account began on the night before.
  tomorrow: Int? = none,
  // The start and end of the last entry that wasn't an aside, and how long its asides outlast it.
  entry: (Int, Int)? = none,
  overrun: Int = 0,
}

fn Story.noon(self) -> Int { half_day - @day_start }

fn Story.midnight(self) -> Int { day_minutes - @day_start }

fn Story.advance(edit self, event: Event, offsets: Offsets) {
  time = offsets.end else offsets.start else (@reached + (offsets.length else 0))
  @furthest = max(@furthest, time)
  if event.aside_place is none { (@entry, @overrun) = (offsets.both_ends(), 0) }
  if offsets.is_put_in_entry {
    @overrun = max(@overrun, (offsets.end else @reached) - @reached)
    return
  }

  waking = if event.waking is none { none } else { offsets.end }
  @woke = waking else @woke
  if event.is_night_sleep and offsets.start is some(start) and start >= @midnight() {
    @bedtime = start
  }

  @begun = waking else offsets.start else offsets.end else @begun
  @reached = time
  @is_counted = event.said.length is not none and event.said.end is none
}

// The first offset after `time` at which a clock shows this.
fn Story.after(self, time: Int, clock: Clock) -> Int {
  claim shows(clock, result, @day_start) and time < result <= time + day_minutes

  clock.first_after(@day_start + time) - @day_start
}

// The offsets that a start could mean, earliest first.
fn Story.readings(self, clock: Clock, is_night_sleep: Bool) -> List<Int> {
  claim not result.is_empty() and every offset in result { shows(clock, offset, @day_start) }
  spec is_after_noon = is_night_sleep and not clock.is_exact and @furthest >= @noon()
  claim if is_after_noon {
    every offset in result { offset >= @noon() }
  }

  first = (if is_night_sleep { @bedtime_floor(clock) } else { none })
    else @after(min(@reached, 0) - 1, clock)
  var readings: List<Int> = [first], offset = @after(first, clock)
  while offset < max(day_minutes, @reached + 2 * slack) {
    invariant shows(clock, offset, @day_start) and offset >= first
    invariant every it in readings { shows(clock, it, @day_start) and it >= first }

    readings.push(offset)
    offset = @after(offset, clock)
  }

  readings
}

// The earliest offset that the rules for a bedtime allow, if they have a say.
fn Story.bedtime_floor(self, clock: Clock) -> Int? {
  (try earliest_bedtime(clock, @day_start + @furthest, @bedtime is not none)) - @day_start
}

fn Story.is_step_back(self, start: Int) -> Bool { start < @begun - slack }

// Takes the reading that keeps the story in order, and of two that do, the nearer to where it has
// got. So after "work 9 to 5", a start at 12:30 is lunchtime, and one at 8 is in the evening.
fn Story.next(self, event: Event, later: [Event]) -> Offsets {
  claim is_as_said(result, event, @day_start, @entry)
  claim spares_morning(event, result, Offsets { end: @furthest }, @day_start)

  clock = event.said.start else return @finish_in_entry(event, none)
  latest = @reached + @overrun
  start = @readings(clock, event.is_night_sleep)
    .min_by(it => (@steps_back(event, it, later), (it - latest).abs(), -it))
  @finish_in_entry(event, start)
}

// `by_order` is the start that the story's order gives, which an aside's entry may overrule.
fn Story.finish_in_entry(self, event: Event, by_order: Int?) -> Offsets {
  start = @start_in_entry(event, by_order) else return @finish(event, by_order)
  Offsets { ..@finish(event, start), is_put_in_entry: true }
}

fn Story.start_in_entry(self, event: Event, by_order: Int?) -> Int? {
  place = try event.aside_place
  (from, to) = try @entry
  clock = event.said.start else return from
  first = @after(from - 1, clock)

  // One that was told before its entry has no place in the order, and may have begun a bit sooner.
  if place == :before_entry {
    return if first < to { first } else { @after(from - longest_head_start, clock) }
  }

  is_inside = by_order is some(start) and from <= start < to
  if clock.is_exact or is_inside or first >= to { none } else { first }
}

// How often the story would have to go back in time, if this entry began at `start`.
fn Story.steps_back(self, event: Event, start: Int, later: [Event]) -> Int {
  var story = copy self, count = if @is_step_back(start) { 1 } else { 0 }
  story.advance(event, story.finish(event, start))
  for following in later.first_items(lookahead) {
    readings =
      following.said.start.map(clock => story.readings(clock, following.is_night_sleep)) else []
    in_order = readings.first_where(it => not story.is_step_back(it))
    if in_order is none and not readings.is_empty() { count += 1 }
    story.advance(following, story.finish_in_entry(following, in_order else readings.last()))
  }

  count
}

fn Story.finish(self, event: Event, start: Int?) -> Offsets {
  if start is none and @waking_after_bedtime(event) is some(time) {
    return Offsets { start: time, end: time }
  }

  repeat = @repeated_waking(event)
  if event.waking?.is_alone == true and (repeat else @end_of_length(event)) is some(time) {
    // It ends no sleep, and so takes no time.
    return Offsets { start: time, end: time, repeats_waking: repeat is not none }
  }

  end = if event.said.end is some(clock) {
    from = start else @not_before_its_day(event, @before_end_of(event))
    @after(
      if event.said.overnight?.passes_midnight == true and not clock.is_exact {
        @into_night(from)
      } else {
        from
      },
      clock,
    )
  } else if event.said.length is some(length) {
    start.map(offset => offset + length)
  } else if event.said.overnight is not none {
    max(day_minutes, start else 0)
  } else {
    none
  }

  Offsets {
    start,
    end,
    length: event.said.length,
    repeats_waking: repeat is not none and end == repeat,
  }
}

// The time after which an end with no start is looked for.
fn Story.before_end_of(self, event: Event) -> Int {
  match event.end_order {
    :later => @reached
    :retold => @reached - retelling_slack - 1
    :lunchtime => max(@reached - half_day, 0)
  }
}

// The last minute before the next midnight, unless this time is in the small hours already.
fn Story.into_night(self, time: Int) -> Int {
  of_day = (@day_start + time).floor_mod(day_minutes)
  if of_day < small_hours_end { time } else { time + day_minutes - of_day - 1 }
}

fn Story.not_before_its_day(self, event: Event, time: Int) -> Int {
  if event.waking?.is_next_day == true { max(time, @tomorrow else time) } else { time }
}

// The time of the first waking after a bedtime in the coming night, if it has no sleep to add: the
// day was over by then, or an afterthought has since taken the account back to before midnight.
fn Story.waking_after_bedtime(self, event: Event) -> Int? {
  bedtime = try @bedtime
  if event.waking is none or not event.is_night_sleep or (@woke else 0) > bedtime { return none }
  if bedtime < day_minutes and @reached >= @midnight() { return none }
  @after(max(bedtime, @reached), try event.said.end)
}

// The time of a waking such as the second in "woke at 6, got up at 7".
fn Story.repeated_waking(self, event: Event) -> Int? {
  if event.waking?.follows_waking != true { return none }
  last = try @woke
  time = @after(@not_before_its_day(event, last - 1), try event.said.end)
  if time - last <= longest_time_awake and time >= @reached - slack { time } else { none }
}

// In "read at 5 for 3 hours, got up at 8", the waking comes as the reading ends.
fn Story.end_of_length(self, event: Event) -> Int? {
  if @is_counted and @after(@reached - 1, try event.said.end) == @reached { @reached } else { none }
}

// A first entry such as "slept 11pm to 7am" is about the night that ends as the diary day begins.
fn Story.first(self, event: Event, is_asleep: Bool, has_more: Bool) -> Offsets {
  claim is_as_said(result, event, @day_start, none)

  clock = event.said.start else return @first_without_start(event, is_asleep)
  bedtime = if is_asleep { first_bedtime(clock) } else { none }
  start = if bedtime is some(time) { time - @day_start } else { @after(-1, clock) }
  offsets = @finish(event, start)

  evening = if is_asleep { earliest_night_before - @day_start } else { @midnight() }
  is_night_before = (offsets.end else 0) > day_minutes or (has_more and start >= evening)
  if not is_night_before { return offsets }

  // That night doesn't last to this day's end, but a bare hour that ends it is still after
  // midnight.
  @finish(
    if event.said.end is none { event.without_overnight() } else { event },
    start - day_minutes,
  )
}

fn Story.first_without_start(self, event: Event, is_asleep: Bool) -> Offsets {
  if event.said.overnight is not none { return @finish(event.without_overnight(), 0) }

  // "Up at 3:30" is before a day that starts at four, though "up at 1" is in the afternoon.
  earliest = if event.said.end?.is_exact == true { 0 } else { earliest_waking }
  reached = if is_asleep { min(earliest - @day_start, 0) } else { 0 }
  Story { ..self, reached }.finish(event, none)
}

fn clipped(offsets: Offsets, next_start: Int?) -> Fitted {
  var start = offsets.start, end = offsets.end
  if start is none and end is some(to) and offsets.length is some(length) { start = to - length }

  // What's over before the day begins, or begins after it, takes up none of it.
  if start is some(from) and end is none {
    if from >= day_minutes or (from < 0 and next_start is some(next) and next <= 0) { end = from }
  }

  if start is none and end is some(to) and to <= 0 { start = to }

  timing = Timing {
    start: start.map(inside),
    end: end.map(inside),
    length: offsets.length.map(inside),
  }

  Fitted { timing, is_clipped: (start else 0) < 0 or (end else 0) > day_minutes, offsets }
}

fn inside(offset: Int) -> Minute { offset.clamp(0, day_minutes) }
