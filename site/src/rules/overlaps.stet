// Settles which activity is the main one when several cover the same minute.
import ./day { Doing, Rank, Span, day_minutes }

// One activity over one span. An aside is what the respondent put after "while". They have said
// that it wasn't the main thing, so the priority list never promotes it.
pub data Piece { activity: Rank, span: Span, is_aside: Bool = false }

pub fn doing_at(pieces: [Piece], minute: Int) -> Doing {
  // The main activity is the highest in priority of those that could be main.
  claim every piece in pieces {
    if piece.span.has(minute) and not piece.is_aside {
      result.main is some(main) and main <= piece.activity
    }
  }

  claim if result.main is some(main) {
    any piece in pieces {
      piece.span.has(minute) and not piece.is_aside and piece.activity == main
    }
  }

  // Every other activity is kept as secondary, and none is made up.
  claim every piece in pieces {
    if piece.span.has(minute) {
      result.main == piece.activity or result.secondary.has(piece.activity)
    }
  }

  claim every other in result.secondary {
    result.main != other
      and any piece in pieces { piece.span.has(minute) and piece.activity == other }
  }

  main = main_at(pieces, minute)
  var secondary = List<Rank>()
  for piece in pieces {
    if piece.span.has(minute) and main != piece.activity and not secondary.has(piece.activity) {
      secondary.push(piece.activity)
    }
  }

  Doing { main, secondary: secondary.sorted() }
}

fn main_at(pieces: [Piece], minute: Int) -> Rank? {
  var best: Rank? = none
  for piece in pieces {
    if piece.span.has(minute) and not piece.is_aside {
      best = min(piece.activity, best else piece.activity)
    }
  }

  best
}

pub fn resolve(pieces: [Piece]) -> List<Doing> {
  claim result.size == day_minutes
  claim every minute in 0..day_minutes { result[minute] == doing_at(pieces, minute) }

  List.filled_by(day_minutes, minute => doing_at(pieces, minute))
}
