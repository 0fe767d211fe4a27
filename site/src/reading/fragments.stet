// Breaks a diary at its punctuation, and at words such as "then" and "while".
import ./said { read_said }
import ./tokens { Token }
import ./words { is_filler, is_subject, is_until, meanwhile_at_front }

// What came before a fragment. A `stop` is the end of a sentence or a line, or a word like "then".
pub type Break = stop | comma

// Where the "while" of an aside stands.
pub type While = after_pause | after_word

pub data Fragment {
  after: Break,
  is_aside: Bool = false,
  while_at: While? = none,
  tokens: List<Token> = [],
}

pub fn Fragment.goes_on_with_subject(self) -> Bool {
  @after == :comma and is_subject(@tokens[0].text)
}

pub fn fragments_from(written: [Token]) -> List<Fragment> {
  tokens = with_meanwhiles(written)
  var found = List<Fragment>(), current = Fragment { after: :stop }
  for at, token in tokens {
    next = break_at(token.text, tokens[at + 1..], current) else {
      current.tokens.push(token)
      continue
    }

    finished = replace(edit current, next)
    if not finished.tokens.is_empty() { found.push(finished) }
  }

  if not current.tokens.is_empty() { found.push(current) }
  found
}

// "At the same time" and "in the background" mean "meanwhile" where they open what they tell of.
fn with_meanwhiles(tokens: [Token]) -> List<Token> {
  texts = tokens.map(token => token.text)
  var found = List<Token>(), at = 0
  while at < tokens.size {
    size = meanwhile_size(texts[..at], texts[at..])
    found.push(if size is none { tokens[at] } else { Token { ..tokens[at], text: "meanwhile" } })
    at += size else 1
  }

  found
}

fn meanwhile_size(before: [Text], words: [Text]) -> Int? {
  size = (try meanwhile_at_front(words)).size
  next = try words.get(size)
  if next == "as" or is_stop(next) { return none }
  comes_first = match before {
    [] => true
    // Between commas they may close it instead, as in "read, at the same time, then ate".
    [.., word, ","] => is_filler(word) or next != ","
    [.., word] => is_filler(word) or is_stop(word)
  }

  if comes_first { size } else { none }
}

fn is_stop(word: Str) -> Bool { word is "\n" | "." | ";" | "then" | "afterwards" }

// The fragment that this word begins, if it begins one.
fn break_at(word: Str, later: [Token], current: Fragment) -> Fragment? {
  is_fresh = current.tokens.is_empty()
  pause = if is_fresh { current.after } else { Break.comma }
  match word {
    _ if is_stop(word) => Fragment { after: :stop }
    "," => Fragment { after: pause, is_aside: is_fresh and current.is_aside }
    "meanwhile" => Fragment { after: :comma, is_aside: true }
    // "For a while" is only a vague length.
    "while" if current.tokens.last()?.text == "a" => none
    "during" if names_earlier_time(later) => Fragment { after: pause, is_aside: true }
    "while" | "whilst" | "during" => Fragment {
      after: pause,
      is_aside: true,
      while_at: if is_fresh { :after_pause } else { :after_word },
    }
    else => none
  }
}

// In "during that time I read" and "during which I read", the reading is the aside.
fn names_earlier_time(words: [Token]) -> Bool {
  words.first_items(2).map(word => word.text)[..] is ["that", "time"] | ["which", ..]
}

// In "while the kettle boiled I read", the aside comes before its main activity. Wherever that can
// begin an entry, it's made a sentence of its own, with a comma between its halves.
pub fn with_leading_asides(parts: [Fragment]) -> List<Fragment> {
  var found = List<Fragment>()
  for at, part in parts {
    lead_in = lead_in_to(part, parts.get(at - 1))
    subject = subject_in(part.tokens, opens_sentence: part.after == :stop)
    is_leading = if subject is none {
      lead_in is :pause | :only_time
        and parts.get(at + 1) is some(next)
        and next.goes_on_with_subject()
    } else {
      lead_in != :other
    }

    if not is_leading {
      found.push(part)
      continue
    }

    // The time in "at 8 while it boiled I read" belongs to the new sentence.
    if lead_in == :only_time { found[found.size - 1].after = :stop }
    end = subject else part.tokens.size
    found.push(Fragment { after: :stop, is_aside: true, tokens: part.tokens[..end] })
    if subject is not none {
      found.push(Fragment { after: :comma, tokens: part.tokens[end..] })
    }
  }

  found
}

// What an aside comes straight after.
type LeadIn = pause | only_time | timed_words | other

fn lead_in_to(part: Fragment, previous: read Fragment?) -> LeadIn {
  if part.while_at == :after_pause or (part.is_aside and part.after == :stop) { return :pause }
  if part.while_at is none { return :other }

  all = previous?.tokens.map(token => token.text) else panic("a word came before it")
  words = all[..(all.find_last_where(word => not is_filler(word)) else -1) + 1]
  for from in 0..words.size {
    if read_said(words[from..])?.used != words.size - from { continue }
    return if words[..from].all(word => is_filler(word)) { :only_time } else { :timed_words }
  }

  if words.size < all.size { :pause } else { :other }
}

// Where an "I" or a "we" ends the words that lead up to it. It doesn't in "my wife and I" or "a
// film that we rented".
pub fn subject_in(words: [Token], opens_sentence: Bool = false) -> Int? {
  for at in 1..words.size {
    is_linked = match words[at - 1].text {
      "and" | "or" | "but" | "which" | "where" | "when" | "as" | "because" => true
      // A sentence may well open with "while doing that I".
      "that" => not opens_sentence
      else => is_until(words[at - 1].text)
    }

    if is_subject(words[at].text) and not is_linked { return at }
  }

  none
}
