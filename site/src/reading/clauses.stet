// A clause is one main thing, with its asides and its times.
import ./fragments { Break }
import ./said { Said }
import ./tokens { tokens }

// `from` and `to` are the clause's place in the diary, in bytes.
pub data Clause {
  main: Text = "",
  asides: List<Text> = [],
  said: Said = Said {},
  after: Break = :stop,
  seam: Seam = Seam {},
  // Its first aside was told before its main words, as in "while cooking I read".
  opens_with_aside: Bool = false,
  // Its start is the last clause's end, as in "worked until lunch at 12".
  ends_last: Bool = false,
  is_first_entry: Bool = false,
  // It's an aside with times of its own, and goes with an entry that has both ends.
  aside_place: AsidePlace? = none,
  from: Int,
  to: Int,
}

// Where a clause was put together from two things, as in "tea at 7 while reading until 1". Most
// have an empty one. seams.stet says what comes of each field.
pub data Seam {
  // The clauses on either side of it, in their written order, if it could come apart there.
  sides: List<Clause> = [],
  // The clause has both ends, and different words told of each.
  has_different_words: Bool = false,
}

pub type AsidePlace = before_entry | after_entry

pub fn Clause.has_words(self) -> Bool { @main != "" or not @asides.is_empty() }

// Its main words, or else its asides'.
pub fn Clause.words(self) -> Text {
  if @main == "" { @asides.join(" ") } else { @main }
}

pub fn Clause.is_timed_aside(self) -> Bool {
  @main == ""
    and not @asides.is_empty()
    and (@said.start is not none or @said.end is not none or @said.length is not none)
}

pub fn Clause.is_whole_entry(self) -> Bool { @main != "" and @said.has_both_ends() }

pub fn Clause.marked(self, aside_place: AsidePlace) -> Clause { Clause { ..self, aside_place } }

pub fn Clause.has_word(self, words: [Str]) -> Bool {
  tokens(@main).any(token => words.has(token.text))
}

pub fn with_first_entry_marked(take clauses: List<Clause>) -> List<Clause> {
  if edit clauses.first_where(it => it.aside_place is none) is some(first) {
    first.is_first_entry = true
  }

  clauses
}
