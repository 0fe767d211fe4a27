// What the codebook makes of an entry's words.
import ../coding/phrases { Match, Phrasebook, denied }
import ./tokens { tokens }

// Some of the respondent's words, and what the codebook makes of them.
pub data Mention { words: Text, found: Match? }

pub fn mention_of(words: Str, phrases: Phrasebook) -> Mention {
  Mention { words, found: phrases.find(words) }
}

pub fn mentions_in(words: Str, phrases: Phrasebook) -> List<Mention> {
  whole = mention_of(words, phrases)
  [whole].list() + also_in(whole, phrases)
}

// "Cooked and ate" and "ate watching TV" name a second activity, which is kept as an aside. "Fish
// and chips" doesn't.
pub fn also_in(whole: Mention, phrases: Phrasebook) -> List<Mention> {
  first = whole.found else return []
  if split_activities(first.phrase).size > 1 { return [] }
  split_activities(whole.words)
    .map(part => mention_of(part, phrases))
    .filter(part => part.found is some(found) and found.activity != first.activity)
}

// Cuts the words wherever a second activity could begin.
pub fn split_activities(words: Str) -> List<Text> {
  all = tokens(words)
  var parts = List<Text>(), from = 0
  for at, is_denied in denied(all) {
    token = all[at]
    if is_denied { continue }
    if token.text is not "and" | "watching" | "listening" | "minding" | "chatting" { continue }
    parts.push(words.slice(from, token.from)?.trim() else "")
    from = if token.text == "and" { token.to } else { token.from }
  }

  parts.push(words.slice(from, words.size)?.trim() else "")
  parts.filter(part => part != "")
}

pub fn have_same_phrase(one: Str, other: Str, phrases: Phrasebook) -> Bool {
  phrases.find(one) == phrases.find(other)
}

pub fn have_same_code(one: Str, other: Str, phrases: Phrasebook) -> Bool {
  claim result
    == (phrases.find(one) is some(first)
      and phrases.find(other) is some(second)
      and first.activity == second.activity)

  phrases.find(one) is some(found) and phrases.find(other)?.activity == found.activity
}
