// Finds where one entry lasts until the next one's time, as in "worked until lunch at 12".
import ./clock { is_same_time }
import ./said { Said, read_said }
import ./tokens { Token }
import ./words { is_until }

// "Worked until lunch at 12" is `ended`, which is "worked until 12", and then an entry that begins
// at the word `next`.
pub data Handover { ended: List<Token>, next: Int }

pub fn handover_in(words: [Token]) -> Handover? {
  if not words.any(word => is_until(word.text)) { return none }
  texts = words.map(word => word.text)
  var last_until: Int? = none
  for at in 1..texts.size {
    if is_until(texts[at]) { last_until = at }
    until = last_until else continue

    // The time in "worked until lunch and swam at 2" isn't the lunch's.
    if texts[at] is "and" | "but" { last_until = none }
    said = read_said(texts[at..])?.value else continue
    last_until = none
    if at > until + 1 and start_in(texts[at..], said) is some((from, to)) {
      ended = words[..=until].list() + words[at + from..at + to].list()
      return Handover { ended, next: until + 1 }
    }
  }

  none
}

// Which of these words are just the start that they tell of: the "12" of "at about 12" or "12-1".
fn start_in(words: [Text], said: Said) -> (Int, Int)? {
  from = try words.find_where(word => word is not "at" | "by" | "around" | "about" | "from")
  if from == 0 and not said.is_range() { return none }
  until: List<Text> = ["until"]
  end = try read_said(until + words[from..].list())
  if is_same_time(end.value.end, said.start) { (from, from + end.used - 1) } else { none }
}
