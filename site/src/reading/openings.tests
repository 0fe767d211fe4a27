import ../diary { Settings, code_diary }
import ../diary_helpers { day_of, phrasebook, pick, to_check }

test "\"after work,\" and \"before bed,\" add no work and no sleep" {
  expect day_of(
    "Work 9-5. After work, I went to the gym until 8. Dinner 8-9. Before bed, I read until 10"
  )
    == [
      "04:00 Unknown",
      "09:00 Paid work",
      "17:00 Exercise",
      "20:00 Eating",
      "21:00 Reading & hobbies",
      "22:00 Unknown",
    ]
}

test "\"when I finished dinner\" adds no dinner" {
  expect day_of("Dinner 6-7. When I finished dinner{each("", ",")} I watched TV until 10")
    == ["04:00 Unknown", "18:00 Eating", "19:00 TV & screens", "22:00 Unknown"]
}

test "an opening with a time still gives a start" {
  expect day_of("Dinner 6-7. After 8, I watched TV until 10")[2..]
    == ["19:00 Unknown", "20:00 TV & screens", "22:00 Unknown"]
}

const things: List<Text> = [
  "work", "my lunch", "the school run", "eating dinner", "putting the kids to bed", "juggling",
  "a long day at the office", "dinner with friends", "that",
]

const events: List<Text> = ["I had showered", "the kids went to bed", "we got home"]

test "an opening changes neither the day nor the list, wherever it stands" (
  before: u8,
  joint: u8,
  word: u8,
  thing: u8,
) {
  earlier = pick(["up at 7", "tea 7-8", "tea at 7", "tea 7-8 while minding the baby"], before)
    + pick([". ", "\n", ", ", ", then ", ", and ", ". But "], joint)
  opener = pick(["after", "Before", "when I finished"], word)
  told_of = if opener == "when I finished" { things } else { things + events }
  (opening, entry) = each(
    (
      "{opener} {pick(told_of, thing)}{each("", ",")}",
      each("I swam", "we cooked until 9", "I read 9-10 while listening to music"),
    ),
    (
      "{opener} {pick(things, thing)},",
      each("swam", "gym until 9", "at 9, I swam", "while minding the baby I cooked"),
    ),
  )

  (told, plain) =
    ("{earlier}{opening} {entry}, bus 11-12", "{earlier.trim_suffix("But ")}{entry}, bus 11-12")
  expect day_of(told) == day_of(plain) and to_check(told).size == to_check(plain).size
}

test "an opening needs no comma before an aside, and may follow \"and\" or stand alone" {
  expect day_of(
    each(
      "tea 7-8. After work while minding the baby I cooked until 9",
      "tea 7-8 and after work, I cooked while minding the baby until 9",
      "tea 7-8\nAfter work:\ncooked while minding the baby until 9",
      "tea 7-8. When I finished I cooked while minding the baby until 9",
      "tea 7-8. When I finished work cooked while minding the baby until 9",
    )
  )[1..] == ["07:00 Eating", "08:00 Cooking + Childcare", "09:00 Unknown"]
}

test "an entry that follows its opening with no comma is kept" {
  entry =
    each("after tea I swam", "after tea swam", "after tea gym", "after the shopping went swimming")
  expect day_of("tea 7-8, {entry}, bus 9-10")[2] == "08:00 Exercise"
  expect day_of("tea 7-8, after tea I swam, I drove 9-10")[2] == "08:00 Exercise"
}

test "an opening doesn't move an aside to another entry" {
  expect day_of("cooked 8-9, while minding the baby, after that, I swam 9-10")[1..3]
    == ["08:00 Cooking + Childcare", "09:00 Exercise"]
  expect day_of("cooked 8-9. While minding the baby, after tea, I swam 9-10")[1..3]
    == ["08:00 Cooking", "09:00 Exercise + Childcare"]
}

test "\"straight after work\" adds no work, and \"just before bed\" no sleep" {
  opening = each("Straight after work", "Just after work,")
  expect day_of("Work 9-5. {opening} I went to the gym until 8")
    == ["04:00 Unknown", "09:00 Paid work", "17:00 Exercise", "20:00 Unknown"]
  expect day_of("Dinner 6-7. Just before bed I read until 10")
    == ["04:00 Unknown", "18:00 Eating", "19:00 Reading & hobbies", "22:00 Unknown"]
}

test "\"just after 8\" still gives a start" {
  expect day_of("Dinner 6-7. Just after 8, I watched TV until 10")
    == ["04:00 Unknown", "18:00 Eating", "19:00 Unknown", "20:00 TV & screens", "22:00 Unknown"]
}

const adverbs: List<Text> = ["just", "Straight", "right", "soon", "Shortly"]

test "an opening is read as it would be without \"just\" or the like in front" (
  adverb: u8,
  joint: u8,
  thing: u8,
  entry: u8,
) {
  set_time_limit(2m)
  earlier = "tea 7-8" + pick([". ", "\n", ", ", ", then ", " and ", ". But ", " "], joint)
  told_of = pick(things + events + [""], thing)
  opening = each(
    "#after {told_of}",
    "#before {told_of}",
    "at 9 #after {told_of}",
    "#after work and #before {told_of}",
    "#{each("after", "before")} 9",
  )
  rest = pick(["I swam", "we cooked until 10", "gym", "while minding the baby I cooked"], entry)
  day = "{earlier}{opening}{each("", ",")} {rest}, bus 11-12"
  (told, plain) = (day.replace("#", "{pick(adverbs, adverb)} "), day.replace("#", ""))
  expect day_of(told) == day_of(plain) and to_check(told).size == to_check(plain).size
}

test "those words stay in what's shown of an entry, and in a phrase that's no opening" {
  (written, words) = each(
    ("Straight after work I swam 9-10", "swam"),
    ("Shortly after 9, I swam", "swam"),
    ("turned right after the bank 9-10", "turned right after the bank"),
    ("juggled right before 10", "juggled right"),
  )

  entry = code_diary("tea 7-8. {written}", phrasebook, Settings {}).entries[1]
  expect entry.written == written and entry.main?.words == words
}
