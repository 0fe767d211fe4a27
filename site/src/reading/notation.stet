// Reads a time by how the rest of the diary writes its times.
import ./clauses { Clause }
import ./clock { Clock }
import ./fragments { Fragment }
import ./said { read_said }

// "2 coffees" isn't a time, but in a diary that runs "7 tea, 8 bus, 9 work" such numbers are.
pub fn with_hours_marked(take parts: List<Fragment>) -> List<Fragment> {
  if parts.count(opens_with_hour) < 3 { return parts }
  for edit part in parts {
    if opens_with_hour(part) { part.tokens[0].text.add(":00") }
  }

  parts
}

fn opens_with_hour(fragment: Fragment) -> Bool {
  texts = fragment.tokens.map(token => token.text)
  texts.size > 1
    and texts[0].to_int() is some(0..=24)
    and texts[1] != "m"
    and read_said(texts) is none
}

// Where every time is written like 09:00 or 17:30, the hours from ten to twelve are exact too.
pub fn with_24_hours_settled(take all: List<Clause>) -> List<Clause> {
  times = all
    .flat_map(it => [it.said.start, it.said.end].filter_map(clock => clock))
    .map(clock => clock.on_24_hours)
  if times.has(none) or not times.any(time => time is some(minutes) and minutes >= 13 * 60) {
    return all
  }

  for edit clause in all {
    clause.said.start = clause.said.start.map(on_24_hour_clock)
    clause.said.end = clause.said.end.map(on_24_hour_clock)
  }

  all
}

fn on_24_hour_clock(clock: Clock) -> Clock {
  Clock { minutes: clock.on_24_hours else panic("every time is written that way"), is_exact: true }
}
