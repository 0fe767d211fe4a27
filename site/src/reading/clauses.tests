import ../diary_helpers { day_of, to_check }
import ./reader { read_clauses }

// Each clause as "main + aside @ start-end", with its times in whole hours.
fn outline(diary: Str) -> List<Text> {
  read_clauses(diary).map(clause => {
    words = ([clause.main] + clause.asides).join(" + ")
    start = clause.said.start.map(clock => "{clock.minutes / 60}") else ""
    end = clause.said.end.map(clock => "-{clock.minutes / 60}") else ""
    if clause.said.is_empty() { words } else { "{words} @ {start}{end}" }
  })
}

test "the brief's example" {
  expect outline("up at seven, cooked while minding the baby, then bus to work")
    == ["up @ 7", "cooked + minding the baby", "bus to work"]
}

test "the ways of saying that two things went on together" {
  expect outline(
    each(
      "ironed while radio",
      "ironed, whilst radio",
      "ironed\nwhile radio",
      "While radio, I ironed",
      "while radio I ironed",
      "ironed. Meanwhile, radio",
      "ironed, radio in the background",
      "ironed and radio at the same time",
    )
  ) == ["ironed + radio"]
  expect outline("ironed with the radio on until 9") == ["ironed + the radio on @ -9"]
}

test "company and vague lengths aren't asides" {
  expect outline("lunch with Jo, read for a while") == ["lunch with Jo", "read for a while"]
}

test "an aside with its own times stands alone" {
  expect outline("work 9-5 while minding Tom from 2 to 3") == ["work @ 9-5", " + minding Tom @ 2-3"]
  expect outline("cooked while minding Tom from 2 to 3") == ["cooked + minding Tom @ 2-3"]
}

test "a time that's set off by punctuation finds its words" {
  expect outline("At 7, I ate. Worked, until 5") == ["ate @ 7", "Worked @ -5"]
  expect outline("7:00, tea, 8:00, bus") == ["tea @ 7", "bus @ 8"]
  expect outline("7:00\ntea\n8:00\nbus") == ["tea @ 7", "bus @ 8"]
  expect outline("- 07:00: tea\n- 08:00 - bus") == ["tea @ 7", "bus @ 8"]
}

test "entries that are run together come apart at their times" {
  expect outline("7:00 tea 8:00 bus") == ["tea @ 7", "bus @ 8"]
  expect outline("tea at 7 bus at 8") == ["tea @ 7", "bus @ 8"]
  expect outline("up at 7 and showered") == ["up @ 7", "showered"]
  expect outline("fish and chips at 7") == ["fish and chips @ 7"]
  expect outline("at 9 began work and finished at 5") == ["began work @ 9", "finished @ 5"]
  expect outline("at 7 tea and toast at 8 bus") == ["tea and toast @ 7", "bus @ 8"]
}

test "linking words are dropped" {
  expect outline("and then after work I swam; after that, we ate") == ["swam", "ate"]
  expect outline(" , . then\n\n") == []
}

test "a number that opens an entry is an hour only in a diary that's written that way" {
  expect outline("7 tea\n8 bus\n9 work\n10 min break")
    == ["tea @ 7", "bus @ 8", "work @ 9", "break @ "]
  expect outline("2 coffees, bus at 8") == ["2 coffees", "bus @ 8"]
  expect outline("1. tea\n2) bus\n10) Dr. Patel at 9") == ["tea", "bus", "Dr. Patel @ 9"]
}

test "what an entry came after isn't its activity" {
  expect day_of("After my lunch I worked 1-5")[1] == "13:00 Paid work"
}

test "saying what an entry came after, or before, doesn't change how it's coded" {
  (short, long): (List<Text>, List<Text>) = (
    ["lunch", "my lunch", "the gym", "a nap"],
    ["eating dinner", "I had showered", "putting the kids to bed"],
  )
  lead_in = each("{each(short + long)} {each("I", "we")}", each(short))

  entry = each("worked 1-5", "cooked at 1 while minding the baby, bus 2-3")
  expect day_of("tea 7-8, {each("after", "and then before")} {lead_in} {entry}")
    == day_of("tea 7-8, {entry}")
}

test "an arrow, \"!\", \"@\" and \"+\" read as a dash, a full stop, \"at\" and \"and\"" {
  expect day_of("Gym 9→10! Coffee @ 10 + chatted, bus 11-11:30") == [
    "04:00 Unknown", "09:00 Exercise", "10:00 Eating", "10:30 Social life", "11:00 Travel",
    "11:30 Unknown",
  ]
}

test "a phrase loses \"next I\" from its front, but keeps \"but\"" {
  text = "Breakfast 7-8. Next I juggled 8-9. But hopped 9-10"
  expect day_of(text) == ["04:00 Unknown", "07:00 Eating", "08:00 Unknown"]
  expect to_check(text) == [:uncoded("juggled"), :uncoded("But hopped")]
}
