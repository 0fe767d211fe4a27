fn found(text: Str) -> Text? {
  book = Phrasebook([
    ["work", "study"],
    ["bus", "walk to"],
    ["walk", "shop", "bed"],
    ["walk the dog", "?"],
  ])
  book.find(text).map(hit => hit.phrase)
}

test "the first phrase decides, and then the longest" {
  expect found("bus to work") == "bus"
  expect found("worked on the bus") == "work"
  expect found("walked to work") == "walk to"
  expect found("I was walking my dogs") == "walk the dog"
  expect found("a long walk") == "walk"
}

test "endings and capitals don't matter" {
  expect found("SHOPPING") == "shop"
  expect found("studied") == "study"
  expect found("two buses") == "bus"
}

test "only whole words match" {
  expect found("busy with a workshop") is none
  expect found("the b") is none
  expect found("?") is none
}
