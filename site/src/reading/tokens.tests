fn cut(text: Str) -> Text { tokens(text).map(token => token.text).join("|") }

test "times stay whole, and marks stand alone" {
  expect cut("Up at 7.30, TV 8–9:15pm.") == "up|at|7.30|,|tv|8|-|9:15|pm|."
  expect cut("• café & Mum’s (1.5h)") == "café|and|mum's|1.5|h"
}

test "the point after p.m. ends a sentence only before a capital" {
  expect cut("at 7 p.m. with Jo") == "at|7|pm|with|jo"
  expect cut("at 7 P.M. Bed") == "at|7|pm|.|bed"
}

test "each token points at its own place in the text" (text: Text) {
  for token in tokens(text) {
    expect text.slice(token.from, token.to) is some(written) and plain_form(written) == token.text
  }
}
