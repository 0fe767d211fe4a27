import ../diary { Settings, code_diary }
import ../diary_helpers { day_of, done_between, first_codebook, phrasebook, pick, to_check }
import ../reading/pasted { split_diaries }
import ./phrases { Phrasebook }

test "work that wasn't gone to has no code, and is listed" {
  text = "Breakfast 7-8, didn't go to work, lunch 12-1"
  expect day_of(text)
    == ["04:00 Unknown", "07:00 Eating", "08:00 Unknown", "12:00 Eating", "13:00 Unknown"]
  expect to_check(text) == [:uncoded("didn't go to work")]
}

test "no breakfast isn't eating, but work with no break is work" {
  text = "Up at 7, no breakfast, work 9-5 with no break"
  expect day_of(text) == ["04:00 Sleep", "07:00 Unknown", "09:00 Paid work", "17:00 Unknown"]
  expect to_check(text) == [:uncoded("no breakfast")]
}

test "what was done instead is coded" {
  expect day_of("Breakfast 7-8, didn't go to work and watched TV 9-12")
    == ["04:00 Unknown", "07:00 Eating", "08:00 Unknown", "09:00 TV & screens", "12:00 Unknown"]
}

const denials: List<Text> = ["no", "Not", "never", "skipped", "didn't", "couldn’t", "wasn't really"]

const every_phrase = first_codebook.activities.flat_map(it => it.phrases)

test "no phrase gives a code after a word that denies it, wherever that stands" (
  denial: u8,
  phrase: u8,
  other: u8,
) {
  set_time_limit(2m)
  (word, thing) = (pick(denials, denial), pick(every_phrase, phrase))
  denied = each(
    "{word} {thing}",
    "{word} {thing} or {pick(every_phrase, other)}",
    "{word} {thing} {each("watching TV", "listening to music", "with the radio on")}",
  )

  (told, done): (Text, Text) = each(
    ("{denied} 9-10", "Unknown"),
    ("swam 9-10 {denied}", "Exercise"),
    ("swam {each("and", "but", "while")} {denied} 9-10", "Exercise"),
    ("{denied} {each("and", "but")} swam 9-10", "Exercise"),
    ("{denied} 9-10 while swimming", "Unknown + Exercise"),
    ("9-10 {denied}, swam 9-10", "Exercise"),
  )

  coded = code_diary("tea 7-8, {told}", phrasebook, Settings {})
  expect done_between(coded, 540, 600) == [done]
  if done == "Unknown" { expect to_check("tea 7-8, {told}") == [:uncoded(denied)] }
}

test "an aside's own length doesn't bring it back" {
  expect day_of("didn't work 9-5 with the radio on for an hour") == ["04:00 Unknown"]
}

test "work that's not finished at 12 isn't ended then" {
  expect day_of("tea 7-8, work not finished at 12, bus 1-2")[2] == "08:00 Unknown"
}

test "a word that only looks like one denies nothing" {
  expect phrasebook.find("{each("notes", "noted", "skipping", "nose", "knot")} on the bus")
    is not none
}

test "a phrase that includes the word is found" (denial: u8) {
  word = pick(denials, denial)
  book = Phrasebook([["work"], [each("{word} work", "felt {word} work", word)]])
  expect book.find("felt {word} working")?.activity == 1 and book.find("work")?.activity == 0
}

test "what wasn't done isn't taken for a respondent's name" {
  text = each("No breakfast\nwork 9-5", "No breakfast: felt ill, work 9-5")
  expect split_diaries(text, phrasebook).map(it => (it.name, it.text)) == [("", text)]
}
