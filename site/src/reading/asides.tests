import ../diary { Settings, code_diary }
import ../diary_helpers { day_of, done_between, phrasebook, pick, to_check }

fn cooking_with(secondary: Str) -> List<Text> {
  [
    "04:00 Unknown",
    "08:00 Cooking + {secondary}",
    "09:00 Unknown",
    "12:00 Paid work",
    "18:00 Unknown",
  ]
}

test "what \"and\" adds at the same time, or in the background, is an aside of that entry" {
  added = each("minded the baby at the same time", "at the same time minded the baby")
  expect day_of("Cooked 8-9 and {added}, work 12-6") == cooking_with("Childcare")
  expect day_of("Cooked 8-9 and had the radio on in the background, work 12-6")
    == cooking_with("Radio & music")
}

test "\"while cooking I listened\" is an aside of the cooking just before it" {
  expect day_of("Cooked 8-9. While cooking I listened to the radio. Work 12-6")
    == cooking_with("Radio & music")
}

// Ways to go on from an entry about cooking with an aside, whose words go in place of the #.
const links: List<Text> = [
  " and # at the same time", " and # in the background", ", and I # at the same time",
  ". And # in the background", " and at the same time #", " and in the background #",
  " and, at the same time, I #", ". At the same time, we #", ", at the same time #",
  "\n# at the same time", ". While cooking I #", ", whilst I was baking, I #",
  "\nDuring the cooking we #",
]

test "an aside with no times is with the entry that it was told of, and nowhere else" (
  before: u8,
  entry: u8,
  after: u8,
  settings: Settings,
) {
  set_time_limit(2m)
  earlier = pick(["", "up at 7, ", "tea 7-7:30. "], before)
  cooking = pick(["cooked 8-9", "8-9 cooked", "cooked at 8", "cooked until 9", "cooked"], entry)
  later = pick([", ", ". ", "\n", ", then "], after)
    + pick(["work 10-6", "I worked 10-6", "swam, work 10-6"], after / 4)
  (words, name) = each(("minded the baby", "Childcare"), ("had the radio on", "Radio & music"))
  told = "{earlier}{cooking}{each(links).replace("#", words)}{later}"

  plain = code_diary(earlier + cooking + later, phrasebook, settings)
  expect done_between(code_diary(told, phrasebook, settings), 0, 2880)
    == done_between(plain, 0, 2880).map(it => it.replace("Cooking", "Cooking + {name}"))
  expect to_check(told, settings).size == to_check(earlier + cooking + later, settings).size
}

test "several things may be added at the same time" {
  expect day_of(
    each(
      "cooked 8-9 and minded the baby and listened to music at the same time, work 12-6",
      "cooked 8-9. While cooking and minding the baby I listened to music, work 12-6",
      "cooked 8-9 while minding the baby 8-9 and listening to music, work 12-6",
    )
  ) == cooking_with("Childcare + Radio & music")
}

test "what's added at the same time may have a \"with\", or go on with \"and\"" {
  expect day_of(
    each(
      "cooked 8-9 and played with the baby at the same time, work 12-6",
      "cooked 8-9 and minded the baby at the same time and worked 12-6",
    )
  ) == cooking_with("Childcare")
}

test "what's added at the same time keeps any times of its own" {
  added = each("minded the baby at the same time", "at the same time minded the baby")
  expect day_of("cooked 8-9 and {added} {each("until 8:30", "for 30 minutes")}, work 12-6")[1..3]
    == ["08:00 Cooking + Childcare", "08:30 Cooking"]
}

test "an entry after \"and\" can still have an aside of its own" {
  entry = each(
    "ate with the radio on in the background",
    "ate and listened to the radio at the same time 9-10",
  )
  expect day_of("cooked 8-9 and {entry}, work 10-6")[1..3]
    == ["08:00 Cooking", "09:00 Eating + Radio & music"]
}

test "\"while X I did Y\" is still an entry if it has a time, or X isn't the last entry's" {
  expect day_of("cooked 8-9. While cooking I read 9-10")[1..3]
    == ["08:00 Cooking", "09:00 Reading & hobbies + Cooking"]
  expect day_of(
    "cooked 7-8, swam 8-9. {each("While cooking I read", "Read while cooking")}. Work 10-6"
  )[3] == "09:00 Reading & hobbies + Cooking"
}

test "an aside that leads up to its entry stays with that" {
  aside = each("Minding the baby at the same time", "With the baby in the background")
  expect day_of("tea 7-8. {aside}, I cooked 8-9")[1..3]
    == ["07:00 Eating", "08:00 Cooking + Childcare"]
}
