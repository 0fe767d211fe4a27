// An opening such as "after work" or "when I finished dinner" only says when its entry was. It's no
// entry itself, and its words give no code.
import ../coding/phrases { is_little_word }
import ./fragments { Fragment, subject_in }
import ./said { read_said }
import ./tokens { Token }
import ./words { is_filler, is_subject }

// How many of an entry's words its opening takes up, as in "after lunch I walked".
pub fn opening_size(words: [Token]) -> Int? {
  opener = try opener_size(words)
  thing = words[opener..]
  if words[opener - 1].text != "finished" {
    return if thing.size < 2 { none } else { opener + (subject_in(thing) else name_size(thing)) }
  }

  // "When I finished" may name nothing, and with no entry after it, it tells of an end.
  if subject_in(words[opener - 1..], opens_sentence: true) is some(at) { return opener - 1 + at }
  opener + try thing.find_where(is_past)
}

// Drops the openings that are set off from their entries, as in "after work, I swam".
pub fn without_openings(take parts: List<Fragment>) -> List<Fragment> {
  var kept = List<Fragment>()
  for at in 0..parts.size {
    var part = Fragment { ..copy parts[at], tokens: with_plain_openers(parts[at].tokens) }
    from = opening_in(part.tokens, parts.get(at + 1)) else {
      kept.push(part)
      continue
    }

    // In "cooked, while it rained, after that, I ate", the "I" mustn't take the aside.
    follows_aside = kept.last() is some(last) and last.is_aside and last.after == :comma
    if edit parts.get(at + 1) is some(next) {
      if part.after == :stop or from > 0 or (follows_aside and next.goes_on_with_subject()) {
        next.after = :stop
      }

      if next.while_at is not none { next.while_at = :after_pause }
    }

    part.tokens.truncate(from)
    if from > 0 { kept.push(part) }
  }

  kept
}

// Makes "straight after" one token, which reads as "after" and is still spelled as it was written.
fn with_plain_openers(words: [Token]) -> List<Token> {
  var found = List<Token>()
  for at, word in words {
    if edit found.last() is some(adverb) and follows_adverb(words, at) {
      adverb = Token { ..word, from: adverb.from }
    } else {
      found.push(word)
    }
  }

  found
}

fn follows_adverb(words: [Token], at: Int) -> Bool {
  if words[at].text is not "after" | "before" { return false }
  if words.get(at - 1)?.text is not some("just" | "straight" | "right" | "soon" | "shortly") {
    return false
  }

  // A time isn't spelled out again, and "turned right before 10" mustn't lose a word to it.
  is_inside = words.get(at - 2) is some(word) and word.kind == :word and not is_filler(word.text)
  not is_inside or read_said(words[at..].map(word => word.text)) is none
}

// Where an opening with no time begins, if a fragment ends in one. It's all of the fragment, or
// else follows "and".
fn opening_in(words: [Token], next: read Fragment?) -> Int? {
  first = try words.find_where(word => not is_filler(word.text))
  for from in first..words.size {
    if from > first and words[from - 1].text is not "and" | "but" { continue }
    opener = opener_size(words[from..]) else continue
    told = words[from..]
    if is_all_opening(told[opener..], next)
        and subject_in(told[1..], opens_sentence: true) is none
        and not has_time_phrase(told) {
      return if from == first { 0 } else { from }
    }
  }

  none
}

fn opener_size(words: [Token]) -> Int? {
  match words.first_items(4).map(word => word.text)[..] {
    ["after" | "before", ..] => 1
    ["but", "after" | "before", ..] => 2
    ["when", "i" | "we", "finished", ..] => 3
    ["but", "when", "i" | "we", "finished"] => 4
    else => none
  }
}

// Whether these words only name what the entry came after. With no "I" to show where they stop,
// they may run on into it, as in "after lunch walked the dog" and "after dinner TV".
fn is_all_opening(thing: [Token], next: read Fragment?) -> Bool {
  first = thing.first() else return true
  name = if is_little_word(first.text) { 2 } else { 1 }
  word = thing.get(name) else return true
  following = next else return false
  if following.after != :comma { return false }
  if is_subject(first.text) or (following.goes_on_with_subject() and not following.is_aside) {
    return true
  }

  is_longer_name = name > 1
    or first.text.ends_with("ing")
    or word.text is "with" | "at" | "in" | "on" | "of" | "for" | "and"
  is_longer_name and not is_past(word)
}

// One word, with its "the" or "my".
fn name_size(thing: [Token]) -> Int {
  if thing.size > 2 and is_little_word(thing[0].text) { 2 } else { 1 }
}

fn is_past(word: Token) -> Bool {
  (word.text.ends_with("ed") and word.text != "bed")
    or word.text is "went" | "had" | "did" | "got" | "took" | "made" | "ate" | "read" | "drove"
      | "ran" | "swam" | "sat" | "slept"
}

fn has_time_phrase(words: [Token]) -> Bool {
  texts = words.map(word => word.text)
  any from in 0..texts.size { read_said(texts[from..]) is not none }
}
