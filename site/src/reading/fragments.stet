// Breaks a diary at its punctuation, and at words such as "then" and "while".
import ./tokens { Token }

// What came before a fragment. A `stop` is the end of a sentence or a line, or a word like "then".
pub type Break = stop | comma

pub data Fragment { after: Break, is_aside: Bool = false, tokens: List<Token> = [] }

pub fn fragments(tokens: [Token]) -> List<Fragment> {
  var found = List<Fragment>(), current = Fragment { after: :stop }
  for token in tokens {
    next = break_at(token.text, current) else {
      current.tokens.push(token)
      continue
    }

    finished = replace(edit current, next)
    if not finished.tokens.is_empty() { found.push(finished) }
  }

  if not current.tokens.is_empty() { found.push(current) }
  found
}

// The fragment that this word begins, if it begins one.
fn break_at(word: Str, current: Fragment) -> Fragment? {
  is_fresh = current.tokens.is_empty()
  pause = if is_fresh { current.after } else { Break.comma }
  match word {
    "\n" | "." | ";" | "then" | "afterwards" => Fragment { after: :stop }
    "," => Fragment { after: pause, is_aside: is_fresh and current.is_aside }
    "meanwhile" => Fragment { after: :comma, is_aside: true }
    // "For a while" is only a vague length.
    "while" if current.tokens.last()?.text == "a" => none
    "while" | "whilst" | "during" => Fragment { after: pause, is_aside: true }
    // "While the kettle boiled I read" has no comma to end its aside.
    "i" | "we" if current.is_aside and current.after == :stop and not is_fresh => Fragment {
      after: :comma,
    }
    else => none
  }
}
