fn found(text: Str) -> Text? {
  book = Phrasebook([
    ["work", "study"],
    ["bus", "walk to"],
    ["walk", "shop", "bed"],
    ["walk the dog", "?"],
  ])
  book.find(text).map(hit => hit.phrase)
}

test "the first phrase decides, and then the longest" {
  expect found("bus to work") == "bus"
  expect found("worked on the bus") == "work"
  expect found("walked to work") == "walk to"
  expect found("I was walking my dogs") == "walk the dog"
  expect found("a long walk") == "walk"
}

test "endings and capitals don't matter" {
  expect found("SHOPPING") == "shop"
  expect found("studied") == "study"
  expect found("two buses") == "bus"
}

test "only whole words match" {
  expect found("busy with a workshop") is none
  expect found("the b") is none
  expect found("?") is none
}

// Words of one syllable that differ only by a last "e", as "plan" and "plane" do.
test "each form of a short word finds its own phrase, and not the one that differs by an e" {
  (start, vowel) = (each("c", "pl", "scr"), each("a", "e", "i", "o", "u"))
  last = each("b", "d", "g", "k", "l", "m", "n", "p", "r", "t", "v", "z")
  short = "{start}{vowel}{last}"
  book = Phrasebook([[short], ["{short}e"]])
  for ending in ["", "s", "'s", "{last}ed", "{last}ing", "{last}ings"] {
    expect book.find("{short}{ending}")?.activity == 0
  }

  for ending in ["e", "es", "e's", "ed", "ing", "ings"] {
    expect book.find("{short}{ending}")?.activity == 1
  }
}

test "the forms of other words still find one another" {
  forms = each(
    "bus buses bused bussed",
    "box boxes boxed boxing",
    "mow mows mowed mowing",
    "play plays played playing",
    "iron irons ironed ironing",
    "visit visits visited visiting",
    "read reads reading",
    "weed weeds weeded weeding",
    "cycle cycles cycled cycling",
    "revise revises revised revising",
    "travel travels traveled travelled travelling",
    "shred shreds shredded shredding",
    "call calls called calling",
    "dress dresses dressed dressing",
    "type types typed typing",
  )
    .words()
    .list()

  for phrase in forms {
    for form in forms { expect Phrasebook([[phrase]]).find(form) is not none }
  }
}
