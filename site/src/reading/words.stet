// The small words that more than one pass looks for. Where two lists are nearly the same, they
// stand side by side, since making them one would change how some diary is read.

pub fn is_until(word: Str) -> Bool { word is "until" | "till" | "til" }

// A number that's left after one of these is listed as a time that couldn't be read. "Til" isn't
// among them, so "until 25" is listed and "til 25" isn't.
pub fn promises_time(word: Str) -> Bool {
  word is "at" | "from" or (is_until(word) and word != "til")
}

pub fn is_subject(word: Str) -> Bool { word is "i" | "we" }

// What's looked past, to tell whether an opening or an aside begins its entry.
pub fn is_filler(word: Str) -> Bool { is_bare_link(word) or word == "but" }

// What's dropped from the front of a phrase. Unlike a filler, "but" stays, and "next" and "I" go.
pub fn is_dropped_from_front(word: Str) -> Bool {
  is_bare_link(word) or word == "next" or is_subject(word)
}

pub fn is_dropped_from_back(word: Str) -> Bool { word is "and" | "-" or is_subject(word) }

fn is_bare_link(word: Str) -> Bool { word is "and" | "so" | "also" | "later" | "-" }

// The phrases that make an aside of what they come before or after. `size` counts their words.
pub table Meanwhile | size: Int {
  background        | 3
  same_time         | 4
}

pub fn meanwhile_at_front(words: [Text]) -> Meanwhile? {
  match words {
    ["in", "the", "background", ..] => :background
    ["at", "the", "same", "time", ..] => :same_time
    else => none
  }
}
