// Some clauses give the time at which something stopped: "up at seven" is when sleep ended. This
// rewrites them as clauses about what was going on before.
import ../coding/phrases { Phrasebook }
import ./clauses { Clause }
import ./clock { Clock, half_day }
import ./said { Said }

type Milestone = waking | homecoming | finishing

fn milestone_in(clause: Clause) -> Milestone? {
  if clause.said.start is none or clause.said.end is not none or clause.said.length is not none {
    return none
  }

  match clause.main.lower_ascii().trim_prefix("was ") {
    "up" | "got up" | "get up" | "woke" | "woke up" | "wake" | "wake up" | "awake" | "alarm" =>
      :waking
    "home" | "got home" | "back home" | "arrived home" | "got back" | "got in" => :homecoming
    "left work" | "left school" => :finishing
    words if words.starts_with("finished ") => :finishing
    else => none
  }
}

pub fn with_milestones_read(clauses: [Clause], phrases: Phrasebook) -> List<Clause> {
  var rewritten = List<Clause>()
  for at, clause in clauses {
    milestone = milestone_in(clause) else {
      rewritten.push(clause)
      continue
    }

    time = clause.said.start
    main: Text = match milestone {
      :waking => "slept"
      :homecoming => "went home"
      :finishing => clause.main.cut(' ').1 else ""
    }

    add_ending(
      edit rewritten,
      Clause { ..copy clause, main, said: Said { end: time } },
      milestone,
      phrases,
    )

    // In "up at 7, breakfast at 7:30", the half hour between is spent getting up.
    next_start = clauses.get(at + 1)?.said.start
    if milestone == :waking and next_start is not none and not is_same_time(next_start, time) {
      rewritten.push(Clause { ..clause, main: "got up", asides: [] })
    }
  }

  rewritten
}

// "Bed at 11, up at 7" is one night's sleep with both of its ends stated. A journey isn't joined
// like that, since "bus at 8, home at 6" wasn't one ride.
fn add_ending(
  edit rewritten: List<Clause>,
  ending: Clause,
  milestone: Milestone,
  phrases: Phrasebook,
) {
  if edit rewritten.last() is some(last) {
    if is_same_time(last.said.end, ending.said.end) { return }
    is_same_activity = phrases.find(last.main)?.activity == phrases.find(ending.main)?.activity
      and phrases.find(ending.main) is not none
    if last.said.end is none and is_same_activity and milestone != :homecoming {
      last.said.end = ending.said.end
      last.asides.extend(ending.asides)
      last.to = ending.to
      return
    }
  }

  rewritten.push(ending)
}

fn is_same_time(one: Clock?, other: Clock?) -> Bool {
  (some(a), some(b)) = (one, other) else return false
  if a.is_exact and b.is_exact {
    a.minutes == b.minutes
  } else {
    (a.minutes - b.minutes) % half_day == 0
  }
}
