// Reads the phrases that say when something happened, such as "from 9 to 5" or "for an hour".
import ./clock { Clock, Read, half_day, is_same_time, read_clock, read_figures_to_hour }
import ./lengths { read_length, unit_minutes }
import ./words { is_until }

// The times as the respondent put them, before they're fitted to the diary day.
pub data Said {
  start: Clock? = none,
  end: Clock? = none,
  length: Int? = none,
  overnight: Overnight? = none,
  // These words may settle a bedtime even where they give no end, or other words give it too.
  says_for_the_night: Bool = false,
  // Its end was told as in "before 9".
  says_before: Bool = false,
}

// The ways to say that something lasted until the diary day's end. "For the night" holds of nothing
// but a sleep. One that `passes_midnight` puts a bare hour that ends it after midnight.
pub table Overnight | passes_midnight: Bool {
  all_night         | true
  for_the_night     | true
  rest_of_day       | false
}

pub fn Said.is_empty(self) -> Bool { self == Said {} }

pub fn Said.has_end(self) -> Bool {
  @end is not none or @overnight is not none or (@start is not none and @length is not none)
}

// It gives one clock time, as a start. Its words may yet show that to be an end, as in "up at 7".
pub fn Said.is_moment(self) -> Bool { @start is not none and @end is none and @length is none }

pub fn Said.is_range(self) -> Bool { @start is not none and @has_end() }

pub fn Said.has_both_ends(self) -> Bool {
  @is_range() or (@end is not none and @length is not none)
}

// "8-8" and "08:00-08:00" do, but "22:00-10:00" doesn't.
pub fn Said.ends_as_it_starts(self) -> Bool {
  is_same_time(@start, @end) and (@start?.on_24_hours is none or @start?.minutes == @end?.minutes)
}

// Both sets of times together, or none if they can't belong to one entry.
pub fn Said.combined_with(self, other: Said) -> Said? {
  if @start is not none and other.start is not none { return none }
  if @end is not none and other.end is not none { return none }
  if @length is not none and other.length is not none { return none }
  Said {
    start: @start else other.start,
    end: @end else other.end,
    length: @length else other.length,
    overnight: overnight_of_both(@overnight, other.overnight),
    says_for_the_night: @says_for_the_night or other.says_for_the_night,
    says_before: @says_before or other.says_before,
  }
}

// Of two different ways, one passes midnight and one holds of any activity, as "all night" does.
fn overnight_of_both(one: Overnight?, other: Overnight?) -> Overnight? {
  if one is none or one == other { other } else if other is none { one } else { :all_night }
}

pub fn read_said(words: [Text]) -> Read<Said>? {
  if read_overnight(words) is some(night) {
    said = Said { overnight: night.value, says_for_the_night: night.value == :for_the_night }
    return Read { value: said, used: night.used }
  }

  if words is ["just", "before", ..] {
    return read_said(words[1..]).map(found => Read { ..found, used: found.used + 1 })
  }

  lead = try words.first()
  is_lead = is_until(lead)
    or lead is "for" | "spent" | "took" | "to" | "from" | "between" | "at" | "by" | "since"
      | "after" | "before"
  var at = if is_lead { 1 } else { 0 }
  while words.get(at)
      is some("about" | "around" | "roughly" | "approx" | "maybe" | "just" | "after") {
    at += 1
  }

  rest = words[at..]
  found = try match lead {
    "for" => read_duration(rest, follows_for: true)
    "spent" | "took" => read_duration(rest)
    _ if is_until(lead) => read_end(rest, follows_until: true)
    "before" => read_before(rest)
    "to" => read_end(rest, follows_until: false)
    "from" => read_start(rest, may_be_range: true, allows_plain: true)
    "between" => read_between(rest)
    "at" | "by" => read_start(rest, may_be_range: false, allows_plain: true, is_one_time: true)
    "since" | "after" => read_start(rest, may_be_range: false, allows_plain: true)
    else => read_duration(rest) else read_start(rest, may_be_range: at == 0, allows_plain: at > 0)
  }

  Read { value: found.value, used: at + found.used }
}

fn read_overnight(words: [Text]) -> Read<Overnight>? {
  (value, used): (Overnight, Int) = match words {
    ["overnight", ..] => (:all_night, 1)
    ["all", "night", ..] => (:all_night, 2)
    ["through", "the", "night", ..] => (:all_night, 3)
    [lead, "morning", ..] if is_until(lead) => (:all_night, 2)
    [lead, "the", "morning", ..] if is_until(lead) => (:all_night, 3)
    ["for", "the", "rest", "of", "the", "night", ..] => (:all_night, 6)
    ["for", "the", "rest", "of", "the", "day", ..] => (:rest_of_day, 6)
    ["for", "the", "night", ..] => (:for_the_night, 3)
    else => return none
  }

  Read { value, used }
}

fn read_duration(words: [Text], follows_for: Bool = false) -> Read<Said>? {
  length = try read_length(words, follows_for)
  Read { value: Said { length: length.value }, used: length.used }
}

fn read_end(words: [Text], follows_until: Bool) -> Read<Said>? {
  end = try read_time(words, may_be_range: false, is_one_time: follows_until)
  if end.value.is_plain and not follows_until { return none }
  Read { value: Said { end: end.value }, used: end.used }
}

// "Before 9" is read as "until 9" is, but "worked as before 9-5" has a range.
fn read_before(words: [Text]) -> Read<Said>? {
  end = try read_end(words, follows_until: true)
  if words.get(end.used) == "-" and read_said(words)?.value.is_range() == true { return none }
  Read { ..end, value: Said { ..end.value, says_before: true } }
}

// A start, or a range that begins with one.
fn read_start(
  words: [Text],
  may_be_range: Bool,
  allows_plain: Bool,
  is_one_time: Bool = false,
) -> Read<Said>? {
  start = try read_time(words, may_be_range, is_one_time)
  if words.get(start.used) is some(link) and (link is "-" | "to" or is_until(link)) {
    after_link = start.used + 1
    if read_time(words[after_link..], may_be_range: false, is_one_time: is_until(link))
        is some(end) {
      said = Said { start: sharing_half_of_day(start.value, end.value), end: end.value }
      return Read { value: said, used: after_link + end.used }
    }
  }

  if start.value.is_plain and not allows_plain { return none }
  Read { value: Said { start: start.value }, used: start.used }
}

fn read_between(words: [Text]) -> Read<Said>? {
  linked: List<Text> = words.map(word => if word == "and" { "-" } else { word })
  read_start(linked, may_be_range: true, allows_plain: false)
}

// A number that a unit follows, as in "2-3 hours", is an amount. But "0730 hrs" is a time.
fn read_time(words: [Text], may_be_range: Bool, is_one_time: Bool) -> Read<Clock>? {
  in_figures = if is_one_time { read_figures_to_hour(words) } else { none }
  clock = in_figures else try read_clock(words, may_be_range)
  unit = words.get(clock.used).map(word => unit_minutes(word) else 0) else 0
  if unit == 60 and not clock.value.is_plain { return Read { ..clock, used: clock.used + 1 } }
  if unit == 0 { clock } else { none }
}

// In "7-8pm" the start is the seven o'clock that comes last before 8 pm.
pub fn sharing_half_of_day(start: Clock, end: Clock) -> Clock {
  if start.is_exact or not end.is_exact { return start }

  // The start of "9:00-22:00" could be either, so the entries around it decide.
  if end.on_24_hours is not none and start.minutes + half_day < end.minutes { return start }
  length = (end.minutes - start.minutes - 1).floor_mod(half_day) + 1
  Clock { ..start, minutes: (end.minutes - length).floor_mod(2 * half_day), is_exact: true }
}
