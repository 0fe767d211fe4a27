import ../diary { Settings, code_diary }
import ../diary_helpers { day_of, done_between, exactly, loosely, phrasebook, pick, to_check }

test "what follows \"while X I\" is the main activity, after a comma too" {
  expect day_of("Breakfast 7-8, while minding the baby I cooked 8-9")
    == ["04:00 Unknown", "07:00 Eating", "08:00 Cooking + Childcare", "09:00 Unknown"]
  expect day_of("Up at 7, while cooking I listened to the radio, work 9-5")
    == ["04:00 Sleep", "07:00 Radio & music + Cooking", "09:00 Paid work", "17:00 Unknown"]
}

test "an \"I\" that's part of the aside doesn't end it" {
  expect day_of("Cooked 8-9 while my wife and I chatted")
    == ["04:00 Unknown", "08:00 Cooking + Social life", "09:00 Unknown"]
}

const aside_words: List<(Text, Text)> = [
  ("minding the baby", "Childcare"),
  ("I was listening to the radio", "Radio & music"),
  ("my wife and I chatted", "Social life"),
  ("watching a film that we rented", "TV & screens"),
]

test "\"while X I did Y\" means the same wherever an entry can begin" (
  aside: u8,
  link: u8,
  length: u8,
) {
  (words, name) = aside_words[Int(aside) % 3]
  (from, to) = (480, 481 + Int(length))
  (before, earlier) =
    each(("breakfast 7-8", "Eating"), ("up at 8", "Sleep"), ("slept until 8", "Sleep"))
  joint = pick([". ", "\n", ", then ", ", ", " ", " and ", ", and ", ". And ", " - "], link)
  both = "{pick(["while", "whilst"], aside / 3)} {words} {pick(["I", "we"], aside / 6)} cooked"
  times = "{exactly(from)}-{exactly(to)}"
  told = each(
    "{joint}{both} {times}",
    "{joint}{both}, bus at {exactly(to)}",
    ", {times} {both}",
    "\n{times}\n{both}",
  )

  coded = code_diary(before + told, phrasebook, Settings { gap_limit: 720 })
  expect done_between(coded, 420, from) == [earlier]
  expect done_between(coded, from, to) == ["Cooking + {name}"]
}

test "an aside with nothing after it stays with the entry before" {
  (words, name) = aside_words[each(0..aside_words.size)]
  told = "cooked{each(" 8-9 while {words}", " 8-9, while {words}", " while {words} 8-9", ", 8-9 while {words}")}"
  expect day_of("{told}{each(". I ate 9-10", ", ate 9-10", ", then I ate 9-10")}")
    == ["04:00 Unknown", "08:00 Cooking + {name}", "09:00 Eating", "10:00 Unknown"]
}

test "an aside that's set off by commas goes with the \"I\" after it" {
  expect day_of("up at 7, while cooking, I listened to the radio, work 9-5")[..2]
    == ["04:00 Sleep", "07:00 Radio & music + Cooking"]
  expect day_of("cooked 8-9 while minding the baby, I ate 9-10")[1..3]
    == ["08:00 Cooking + Childcare", "09:00 Eating"]
}

test "an \"I\" doesn't end an aside that follows plain words, or points back" {
  expect day_of(
    each(
      "cooked while listening to music I like 8-9",
      "cooked 8-9, during that time I listened to music",
      "cooked 8-9, during which I listened to music",
      "cooked 8-9, during which time I listened to music",
      "cooked 8-9, meanwhile I listened to music",
    )
  ) == ["04:00 Unknown", "08:00 Cooking + Radio & music", "09:00 Unknown"]
}

test "an aside that starts later doesn't end the activity that it goes with" {
  expect day_of("worked at 9 while minding the kids from 10 to 12, lunch 12-1")[1..4]
    == ["09:00 Paid work", "10:00 Paid work + Childcare", "12:00 Eating"]
}

test "a main activity goes on for as long as an aside that starts during it" (
  delay: u8,
  length: u8,
) {
  (from, to) = (541 + Int(delay), 542 + Int(delay) + Int(length))
  link = each(" while", ", whilst", ", meanwhile", ". Meanwhile,")
  times = each(
    "from {exactly(from)} to {exactly(to)}",
    "at {exactly(from)}",
    "at {exactly(from)} for {to - from} min",
  )
  main = each("worked at 9am", "worked 9am-{exactly(to)}")
  coded = code_diary(
    "{main}{link} minding the baby {times}, bus {exactly(to)}-11pm",
    phrasebook,
    Settings { gap_limit: 720 },
  )
  expect done_between(coded, 540, from) == ["Paid work"]
  expect done_between(coded, from, to) == ["Paid work + Childcare"]
}

test "an aside that began first doesn't lengthen the main activity" {
  expect day_of("lunch at 1pm while minding the baby 9am-5pm, work 2pm-5pm")[1..4]
    == ["09:00 Unknown + Childcare", "13:00 Eating + Childcare", "14:00 Paid work + Childcare"]
}

test "an aside's own times are within its entry" {
  expect day_of(
    "Worked 9-5 while minding the kids {each("for an hour", "from 9 to 10", "until 10")}"
  ) == ["04:00 Unknown", "09:00 Paid work + Childcare", "10:00 Paid work", "17:00 Unknown"]
  expect day_of("Worked 9-5 while minding the kids until 6") == [
    "04:00 Unknown",
    "09:00 Paid work + Childcare",
    "17:00 Unknown + Childcare",
    "18:00 Unknown",
  ]
}

test "an aside has just the minutes that it was given, however it and its entry are told" (
  begun: u8,
  delay: u8,
  length: u8,
) {
  set_time_limit(2m)
  (start, minutes) = (420 + Int(begun), 1 + Int(length))
  (later, end) = (start + Int(delay), start + 520)
  (times, from) = each(
    ("for {minutes} minutes", start),
    ("until {loosely(start + minutes)}", start),
    ("until {exactly(start + minutes)}", start),
    ("from {loosely(later)} until {loosely(later + minutes)}", later),
    ("at {loosely(later)} for {minutes} minutes", later),
  )

  work =
    each("worked {exactly(start)}-{exactly(end)}", "worked at {exactly(start)} for 520 minutes")
  told = each(
    "{work} while listening to music {times}",
    "{work}. Meanwhile, music {times}",
    "{work} with the radio on {times}",
    "{work} while juggling for 5 minutes while listening to music {times}",
    "while listening to music {times} I {work}",
  )

  coded = code_diary("tea 6-7, {told}, tv 11pm-12am", phrasebook, Settings {})
  expect done_between(coded, start, from).all(it => it == "Paid work")
  expect done_between(coded, from, from + minutes) == ["Paid work + Radio & music"]
  expect done_between(coded, from + minutes, 1440) == ["Paid work", "Unknown", "TV & screens"]
}

// The main activity of each minute.
fn mains_of(text: Str) -> List<Int?> {
  code_diary(text, phrasebook, Settings { gap_limit: 720 }).day.minutes.map(doing => doing.main)
}

test "an aside that's put within its entry moves nothing else" {
  (entry, rest) = each(
    (
      "worked 9-5",
      each("home at 5:40", "finished work at 5", "tv until 11", "bed at 10:30", "read"),
    ),
    (
      "slept 9pm-7am",
      each("up at 7, tea 7:30-8", "up at 7, cooked, tea 7:30-8", "woke at 6:50, tea 8-9"),
    ),
  )

  times = each("for an hour", "until 10", "from 9 to 10")
  expect mains_of("{entry} while listening to music {times}, {rest}") == mains_of("{entry}, {rest}")
}

test "an aside that outlasts its entry leaves the next entry its time" {
  rest = each("home at 5:40", "bus 5-6", "tv 8-10")
  expect mains_of("worked 9-5 while minding the kids {each("until 6", "for 9 hours")}, {rest}")
    == mains_of("worked 9-5, {rest}")
  expect day_of("worked 9-5 while minding the kids until 8, read 11:30-12")[4]
    == "23:30 Reading & hobbies"
}

test "an aside keeps its length when the entry's times come first" {
  expect day_of("9-5 while minding the kids for an hour I worked")[1..3]
    == ["09:00 Paid work + Childcare", "10:00 Paid work"]
}

test "one aside's length doesn't shorten the next" {
  expect day_of("worked 9-5 while minding the kids for an hour while listening to music")[1..3]
    == ["09:00 Paid work + Childcare + Radio & music", "10:00 Paid work + Radio & music"]
}

test "an aside's start falls within an entry that was joined from two" {
  expect day_of("started work at 9, worked until 5 while minding the kids from 9 to 10")[1..3]
    == ["09:00 Paid work + Childcare", "10:00 Paid work"]
}

test "what follows \"during X I\" is the main activity" {
  expect day_of("Breakfast 7-8, during the film I cooked 8-9")
    == ["04:00 Unknown", "07:00 Eating", "08:00 Cooking + TV & screens", "09:00 Unknown"]
}

test "\"during\" reads as \"while\" does, wherever an entry can begin" {
  before = each(
    "",
    "breakfast 7-8{each(", ", ". ", " ", " and ", ", then ")}",
    "up at 7, ",
    "tea 7-8, at 8 ",
  )
  rest =
    "{each("the film", "my lunch")}{each(" I", ", I", " we")} cooked{each(" 8-9", "")}, bus 9-10"
  expect day_of("{before}during {rest}") == day_of("{before}while {rest}")
}

fn cooking_with(secondary: Str) -> List<Text> {
  [
    "04:00 Unknown",
    "08:00 Cooking + {secondary}",
    "09:00 Unknown",
    "12:00 Paid work",
    "18:00 Unknown",
  ]
}

test "what \"and\" adds at the same time, or in the background, is an aside of that entry" {
  added = each("minded the baby at the same time", "at the same time minded the baby")
  expect day_of("Cooked 8-9 and {added}, work 12-6") == cooking_with("Childcare")
  expect day_of("Cooked 8-9 and had the radio on in the background, work 12-6")
    == cooking_with("Radio & music")
}

test "\"while cooking I listened\" is an aside of the cooking just before it" {
  expect day_of("Cooked 8-9. While cooking I listened to the radio. Work 12-6")
    == cooking_with("Radio & music")
}

// Ways to go on from an entry about cooking with an aside, whose words go in place of the #.
const links: List<Text> = [
  " and # at the same time", " and # in the background", ", and I # at the same time",
  ". And # in the background", " and at the same time #", " and in the background #",
  " and, at the same time, I #", ". At the same time, we #", ", at the same time #",
  "\n# at the same time", ". While cooking I #", ", whilst I was baking, I #",
  "\nDuring the cooking we #",
]

test "an aside with no times is with the entry that it was told of, and nowhere else" (
  before: u8,
  entry: u8,
  after: u8,
  settings: Settings,
) {
  set_time_limit(2m)
  earlier = pick(["", "up at 7, ", "tea 7-7:30. "], before)
  cooking = pick(["cooked 8-9", "8-9 cooked", "cooked at 8", "cooked until 9", "cooked"], entry)
  later = pick([", ", ". ", "\n", ", then "], after)
    + pick(["work 10-6", "I worked 10-6", "swam, work 10-6"], after / 4)
  (words, name) = each(("minded the baby", "Childcare"), ("had the radio on", "Radio & music"))
  told = "{earlier}{cooking}{each(links).replace("#", words)}{later}"

  plain = code_diary(earlier + cooking + later, phrasebook, settings)
  expect done_between(code_diary(told, phrasebook, settings), 0, 2880)
    == done_between(plain, 0, 2880).map(it => it.replace("Cooking", "Cooking + {name}"))
  expect to_check(told, settings).size == to_check(earlier + cooking + later, settings).size
}

test "several things may be added at the same time" {
  expect day_of(
    each(
      "cooked 8-9 and minded the baby and listened to music at the same time, work 12-6",
      "cooked 8-9. While cooking and minding the baby I listened to music, work 12-6",
      "cooked 8-9 while minding the baby 8-9 and listening to music, work 12-6",
    )
  ) == cooking_with("Childcare + Radio & music")
}

test "what's added at the same time may have a \"with\", or go on with \"and\"" {
  expect day_of(
    each(
      "cooked 8-9 and played with the baby at the same time, work 12-6",
      "cooked 8-9 and minded the baby at the same time and worked 12-6",
    )
  ) == cooking_with("Childcare")
}

test "what's added at the same time keeps any times of its own" {
  added = each("minded the baby at the same time", "at the same time minded the baby")
  expect day_of("cooked 8-9 and {added} {each("until 8:30", "for 30 minutes")}, work 12-6")[1..3]
    == ["08:00 Cooking + Childcare", "08:30 Cooking"]
}

test "an entry after \"and\" can still have an aside of its own" {
  entry = each(
    "ate with the radio on in the background",
    "ate and listened to the radio at the same time 9-10",
  )
  expect day_of("cooked 8-9 and {entry}, work 10-6")[1..3]
    == ["08:00 Cooking", "09:00 Eating + Radio & music"]
}

test "\"while X I did Y\" is still an entry if it has a time, or X isn't the last entry's" {
  expect day_of("cooked 8-9. While cooking I read 9-10")[1..3]
    == ["08:00 Cooking", "09:00 Reading & hobbies + Cooking"]
  expect day_of(
    "cooked 7-8, swam 8-9. {each("While cooking I read", "Read while cooking")}. Work 10-6"
  )[3] == "09:00 Reading & hobbies + Cooking"
}

test "an aside that leads up to its entry stays with that" {
  aside = each("Minding the baby at the same time", "With the baby in the background")
  expect day_of("tea 7-8. {aside}, I cooked 8-9")[1..3]
    == ["07:00 Eating", "08:00 Cooking + Childcare"]
}
