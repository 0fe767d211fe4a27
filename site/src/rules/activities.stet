// Lays the activities of a diary's placed entries over its minutes.
import ./day { Doing, Rank, Span, day_minutes }
import ./ends { Placement }
import ./overlaps { Piece, resolve }

// What one entry says was done. Its `main` is none if those words have no code yet, or if it has no
// such words, as an aside with times of its own doesn't.
pub data Activities { main: Rank? = none, asides: List<Rank> = [], has_main_words: Bool = true }

pub fn Activities.has_no_code(self) -> Bool {
  @main is none and (@has_main_words or @asides.is_empty())
}

// Whether some entry has this as its main activity, or else as an aside, during this minute.
pub spec fn is_going_on(
  placements: [Placement],
  activities: [Activities],
  activity: Rank,
  minute: Int,
  is_aside: Bool,
) -> Bool {
  any entry in 0..placements.size {
    placements[entry].covers(minute) and activities[entry].has(activity, is_aside)
  }
}

pub spec fn Activities.has(self, activity: Rank, is_aside: Bool) -> Bool {
  if is_aside { @asides.has(activity) } else { @main == activity }
}

// The rule for one minute. Its main activity is the highest in priority of the entries' main
// activities, and everything else that's going on is secondary.
pub spec fn is_resolved(
  doing: Doing,
  placements: [Placement],
  activities: [Activities],
  minute: Int,
) -> Bool {
  every activity: Rank {
    is_main = is_going_on(placements, activities, activity, minute, false)
    is_aside = is_going_on(placements, activities, activity, minute, true)
    (if is_main { doing.main is some(main) and main <= activity } else { doing.main != activity })
      and doing.secondary.has(activity) == ((is_main or is_aside) and doing.main != activity)
  }
}

pub proof fn empty_unless_covered(
  doing: Doing,
  placements: [Placement],
  activities: [Activities],
  minute: Int,
) {
  require activities.size == placements.size and is_resolved(doing, placements, activities, minute)
  claim if not placements.any(placement => placement.covers(minute)) {
    doing.main is none and doing.secondary.is_empty()
  }

  if doing.main is some(main) {
    prove is_going_on(placements, activities, main, minute, false)
  }
}

pub fn minutes_from(placements: [Placement], activities: [Activities]) -> List<Doing> {
  require activities.size == placements.size
  claim result.size == day_minutes
  claim every minute in 0..day_minutes {
    is_resolved(result[minute], placements, activities, minute)
  }

  resolve(pieces_of(placements, activities))
}

fn pieces_of(placements: [Placement], activities: [Activities]) -> List<Piece> {
  require activities.size == placements.size
  claim every activity: Rank {
    every minute: Int {
      every is_aside: Bool {
        is_going_on(placements, activities, activity, minute, is_aside) == any piece in result {
          piece.activity == activity and piece.is_aside == is_aside and piece.span.has(minute)
        }
      }
    }
  }

  var pieces = List<Piece>()
  for entry, placement in placements {
    span = placement.span() else continue
    pieces.append(activities[entry].pieces(span))
  }

  pieces
}

fn Activities.pieces(self, span: Span) -> List<Piece> {
  claim every piece in result { piece.span == span and @has(piece.activity, piece.is_aside) }
  claim every activity: Rank {
    every is_aside: Bool {
      if @has(activity, is_aside) { result.has(Piece { activity, span, is_aside }) }
    }
  }

  var pieces = @asides.map(activity => Piece { activity, span, is_aside: true })
  if @main is some(activity) { pieces.push(Piece { activity, span }) }
  pieces
}
