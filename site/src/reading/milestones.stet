// Some clauses give the time at which something stopped: "up at seven" is when sleep ended. This
// rewrites them as clauses about what was going on before.
import ../coding/phrases { Phrasebook }
import ./clauses { Clause }
import ./clock { Clock, half_day }
import ./said { Said, Waking }

type Milestone = waking | homecoming | finishing

fn milestone_in(clause: Clause) -> Milestone? {
  if clause.said.start is none or clause.said.end is not none or clause.said.length is not none {
    return none
  }

  match clause.main.lower_ascii().trim_prefix("was ") {
    "up" | "got up" | "get up" | "woke" | "woke up" | "wake" | "wake up" | "awake" | "alarm" =>
      :waking
    "home" | "got home" | "back home" | "arrived home" | "got back" | "got in" => :homecoming
    "left work" | "left school" => :finishing
    words if words.starts_with("finished ") => :finishing
    else => none
  }
}

// A clause as it was rewritten. If it ends in a waking, `waking` is the clause that told of that.
pub data Part { clause: Clause, waking: Clause? = none }

pub fn with_milestones_read(clauses: [Clause], phrases: Phrasebook) -> List<Part> {
  var parts = List<Part>()
  for clause in clauses {
    milestone = milestone_in(clause) else {
      parts.push(Part { clause })
      continue
    }

    main: Text = match milestone {
      :waking => "slept"
      :homecoming => "went home"
      :finishing => clause.main.cut(' ').1 else ""
    }

    ending = Clause { ..copy clause, main, said: Said { end: clause.said.start } }
    is_alone = not end_last(edit parts, ending, milestone, phrases)
    waking = Waking { is_alone, follows_waking: milestone == :waking and is_awake(parts, phrases) }
    if is_alone { parts.push(Part { clause: ending }) }
    if milestone == :waking {
      edit ended = parts[parts.size - 1]
      ended.clause.said.waking = ended.clause.said.waking else waking
      ended.waking = clause
    }
  }

  parts
}

// Whether there's been a waking, and no sleep has been written since.
fn is_awake(parts: [Part], phrases: Phrasebook) -> Bool {
  latest = parts.last_where(
    part => part.waking is not none or have_same_code(part.clause.main, "slept", phrases)
  )
  latest?.waking is not none
}

fn have_same_code(one: Str, other: Str, phrases: Phrasebook) -> Bool {
  phrases.find(one) is some(found) and phrases.find(other)?.activity == found.activity
}

// "Bed at 11, up at 7" is one night's sleep with both of its ends stated. A journey isn't joined
// like that, since "bus at 8, home at 6" wasn't one ride. Returns whether the last part now has
// this ending.
fn end_last(
  edit parts: List<Part>,
  ending: Clause,
  milestone: Milestone,
  phrases: Phrasebook,
) -> Bool {
  edit part = parts.last() else return false
  edit last = part.clause
  if is_same_time(last.said.end, ending.said.end) { return true }
  if last.said.end is not none or milestone == :homecoming { return false }
  if not have_same_code(last.main, ending.main, phrases) { return false }

  last.said.end = ending.said.end
  last.asides.extend(ending.asides)
  last.to = ending.to
  true
}

fn is_same_time(one: Clock?, other: Clock?) -> Bool {
  (some(a), some(b)) = (one, other) else return false
  if a.is_exact and b.is_exact {
    a.minutes == b.minutes
  } else {
    (a.minutes - b.minutes) % half_day == 0
  }
}
