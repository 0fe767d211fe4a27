// Cuts a diary's text into words, numbers and marks.
import unicode

pub type Kind = word | number | mark

// `text` is in lower case, and `from` and `to` are the token's place in the diary, in bytes.
pub data Token { kind: Kind, text: Text, from: Int, to: Int }

pub fn tokens(text: Str) -> List<Token> {
  letters = text.char_list()
  var found = List<Token>(), at = 0, from = 0
  while at < letters.size {
    (kind, next) = scan(letters, at)
    written = letters[at..next].map(letter => "{letter}").join("")
    if kind is some(known) {
      found.push(Token { kind: known, text: plain_form(written), from, to: from + written.size })
    }

    at = next
    from += written.size
  }

  found
}

// What kind of token begins here, if any does, and where it stops.
fn scan(letters: [Char], at: Int) -> (Kind?, Int) {
  letter = letters[at]
  if dotted_meridiem_end(letters, at) is some(next) { return (:word, next) }
  if list_number_end(letters, at) is some(next) { return (none, next) }
  if title_end(letters, at) is some(next) { return (:word, next) }
  if fraction_end(letters, at) is some(next) { return (:number, next) }
  if letter.is_digit() { return (:number, number_end(letters, at)) }
  if is_letter(letter) { return (:word, word_end(letters, at)) }
  is_mark =
    letter is '\n' | ',' | ';' | '.' | '!' | '?' | '-' | '–' | '—' | '→' | '&' | '+' | '/' | '@'
  (if is_mark { :mark } else { none }, at + 1)
}

fn is_letter(letter: Char) -> Bool {
  unicode.is_letter(letter) or unicode.mark_category(letter) is not none
}

fn word_end(letters: [Char], from: Int) -> Int {
  var at = from
  while letters.get(at) is some(letter) {
    is_apostrophe = letter is '\'' | '’' and letters.get(at + 1) is some(next) and is_letter(next)
    if not is_letter(letter) and not is_apostrophe { break }
    at += 1
  }

  at
}

// A colon or a point between digits belongs to the number, as in 7:30, 7.30 and 1.5.
fn number_end(letters: [Char], from: Int) -> Int {
  var at = from
  while letters.get(at) is some(letter) {
    is_inner = letter is ':' | '.' and letters.get(at + 1) is some(next) and next.is_digit()
    if not letter.is_digit() and not is_inner { break }
    at += 1
  }

  at
}

// A half or a quarter is one number, but the same digits may be part of a date.
fn fraction_end(letters: [Char], at: Int) -> Int? {
  match letters[at..] {
    ['½' | '¼' | '¾', ..] => at + 1
    [_, _, _, '0'..='9' | '/', ..] => none
    ['1', '/', '2' | '4', ..] | ['3', '/', '4', ..] => at + 3
    else => none
  }
}

// The "1." or "12)" that numbers a line isn't part of the diary.
fn list_number_end(letters: [Char], at: Int) -> Int? {
  if at > 0 and letters[at - 1] != '\n' { return none }
  match letters[at..] {
    ['0'..='9', '.' | ')', ' ', ..] => at + 2
    ['0'..='9', '0'..='9', '.' | ')', ' ', ..] => at + 3
    else => none
  }
}

// The point in "Dr. Patel" doesn't end a sentence.
fn title_end(letters: [Char], at: Int) -> Int? {
  match letters[at..] {
    ['D' | 'M', 'r', '.', ..] | ['M', 's', '.', ..] | ['S', 't', '.', ..] => at + 3
    ['M', 'r', 's', '.', ..] => at + 4
    else => none
  }
}

// Reads "a.m." or "p.m." as one word. Its last point also ends the sentence if a capital follows.
fn dotted_meridiem_end(letters: [Char], at: Int) -> Int? {
  if letters[at..] is not ['a' | 'p' | 'A' | 'P', '.', 'm' | 'M', ..] { return none }
  match letters[at + 3..] {
    ['.', ' ', next, ..] if unicode.is_upper(next) => at + 3
    ['.', ..] => at + 4
    [next, ..] if is_letter(next) => none
    else => at + 3
  }
}

fn plain_form(written: Str) -> Text {
  lower = unicode.lower(written).replace("’", "'")
  match lower {
    "a.m" | "a.m." => "am"
    "p.m" | "p.m." => "pm"
    "–" | "—" | "→" => "-"
    "&" | "+" | "/" => "and"
    "@" => "at"
    "!" | "?" => "."
    else => lower
  }
}
