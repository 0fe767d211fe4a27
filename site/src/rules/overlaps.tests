import ./day { Minute }

const eating = 1
const cooking = 2
const work = 5

fn piece(activity: Rank, from: Minute, to: Minute, is_aside: Bool = false) -> Piece {
  Piece { activity, span: Span { from, to }, is_aside }
}

test "lunch interrupts work, which carries on as secondary" {
  minutes = resolve([piece(work, 300, 780), piece(eating, 480, 510)])
  expect minutes[299] == Doing {}
  expect minutes[479] == Doing { main: work }
  expect minutes[480] == Doing { main: eating, secondary: [work] }
  expect minutes[510] == Doing { main: work }
  expect minutes[780] == Doing {}
}

test "an aside stays secondary, whatever its priority" {
  aside = piece(eating, 0, 20, is_aside: true)
  expect doing_at([piece(work, 0, 10), aside], 5) == Doing { main: work, secondary: [eating] }
  expect doing_at([piece(work, 0, 10), aside], 15) == Doing { secondary: [eating] }
}

test "secondary activities are listed once each, in order of priority" {
  pieces = [work, cooking, work, eating, eating].map(activity => piece(activity, 0, 10))
  expect doing_at(pieces, 0) == Doing { main: eating, secondary: [cooking, work] }
}

test "the order in which things were written makes no difference" (
  pieces: List<Piece>,
  at: Minute,
) {
  expect doing_at(pieces, at) == doing_at(pieces.reversed(), at)
}
