// Finds the codebook's phrases in a respondent's words.
import ../reading/tokens { Token, tokens }
import ../rules/day { Rank }
import ../rules/habits { Habit }

const little_words: List<Text> = [
  "a", "an", "the", "my", "our", "his", "her", "their", "some", "i", "we",
]

pub fn is_little_word(word: Str) -> Bool { little_words.has(word) }

// The parts of a phrase that are compared, so that "walked the dogs" matches "walking dog".
pub fn stems(phrase: Str) -> List<Text> { compared(phrase).map(token => stem(token.text)) }

fn compared(phrase: Str) -> List<Token> {
  tokens(phrase).filter(
    token => (token.kind != :mark or token.text == "and") and not is_little_word(token.text)
  )
}

pub fn is_denial(word: Str) -> Bool {
  word is "no" | "not" | "never" | "skipped" or word.ends_with("n't")
}

// Whether each word tells of what wasn't done, as those after "didn't" do. That word itself
// doesn't, so that a phrase can begin with it.
pub fn denied(words: [Token]) -> List<Bool> {
  var found = List<Bool>(), follows_denial = false
  for word in words {
    if word.text is "and" | "but" | "while" { follows_denial = false }
    found.push(follows_denial and not is_denial(word.text))
    if is_denial(word.text) { follows_denial = true }
  }

  found
}

fn stem(word: Str) -> Text {
  singular = without(without(word, "'s"), "s")
  root = without(without(singular, if singular.ends_with("ing") { "ing" } else { "ed" }), "e")

  // "Care", "cared" and "caring" keep their "e", since "car" would have doubled its "r".
  if root != singular and doubles_its_end(root) { return "{root}e" }

  // "Shopping" doubles the last letter of "shop", and "studied" changes that of "study".
  if root.bytes is [_, _, .., a, b] and a == b and a is 'a'..='z' {
    // "Shred" itself loses what looks like an ending, so "shredding" has to as well.
    return without(root.first_bytes(root.size - 1), "ed")
  }

  if root.ends_with("y") { "{root.trim_suffix("y")}i" } else { root }
}

const vowels = ascii_set("aeiou")

// A word with a single vowel and one letter after it does, but not "bus", "mow", "box" or "play".
fn doubles_its_end(word: Str) -> Bool {
  word.bytes.find_in(vowels) == word.size - 2
    and word.bytes.last() is some(last)
    and not vowels.has(last)
    and last is not 's' | 'w' | 'x' | 'y'
}

// A short word such as "bed", "bus" or "sing" only looks as if it had an ending.
fn without(word: Str, ending: Str) -> Str {
  if word.size - ending.size >= 3 { word.trim_suffix(ending) } else { word }
}

pub data Match { activity: Rank, phrase: Text }

pub type Phrasebook { matches: Map<Text, Match>, most_words: Int, habits: List<Habit> }

// Takes each activity's phrases and its habit, in order of priority.
pub fn Phrasebook.new(phrases: [List<Text>], habits: [Habit] = []) -> Phrasebook {
  var matches = Map<Text, Match>(), most_words = 0
  for activity, listed in phrases {
    for phrase in listed {
      words = stems(phrase)
      _ = matches.get_or_insert(words.join(" "), Match { activity, phrase })
      most_words = max(most_words, words.size)
    }
  }

  Phrasebook { matches, most_words, habits }
}

pub fn Phrasebook.habit_of(self, activity: Rank) -> Habit { @habits.get(activity) else Habit {} }

// The first phrase decides, so "bus to work" is travel. Of two that begin at the same word the
// longer one does, so "walked the dog" isn't just a walk.
pub fn Phrasebook.find(self, text: Str) -> Match? {
  words = compared(text)
  roots = words.map(word => stem(word.text))
  for from, is_denied in denied(words) {
    if not is_denied and @phrase_at(roots[from..]) is some(found) { return found }
  }

  none
}

// Whether these words hold any phrase, even of something that wasn't done.
pub fn Phrasebook.has_phrase_in(self, text: Str) -> Bool {
  roots = stems(text)
  any from in 0..roots.size { @phrase_at(roots[from..]) is not none }
}

fn Phrasebook.phrase_at(self, roots: [Text]) -> Match? {
  for size in reverse 1..=min(@most_words, roots.size) {
    if @matches.get(roots[..size].join(" ")) is some(found) { return found }
  }

  none
}

// Whether a phrase, once it was added, would be the one that's found in these words.
pub fn Phrasebook.would_find(self, phrase: Str, words: Str) -> Bool {
  rival: Text = @find(words)?.phrase else ""
  Phrasebook([[phrase], [rival]]).find(words)?.activity == 0
}
