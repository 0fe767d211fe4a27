import ../diary { Settings, code_diary }
import ../diary_helpers { typical }

// The source of the slot at 13:00.
fn at_one(text: Str) -> Source? { source_of(code_diary(text, typical, Settings {}), 54) }

test "both ends, or one and a length, are stated" {
  expect at_one(
    each(
      "lunch 1-2",
      "lunch at 1 for 20 minutes",
      "lunch for an hour until 2",
      "started work at 9, finished at 5",
      "work 9-5, emails at 1pm, bus 5-6",
      "lunch 1:07pm-2pm, work 12pm-1:03pm, bus 1:03pm-1:05pm, read 1:05pm-1:07pm",
    )
  ) == :stated
}

test "all that the list to check counts as inferred is inferred" {
  expect at_one(
    each(
      "lunch at 1, bus 2-3",
      "bus 12-1, lunch until 1:30",
      "work 9-5, lunch at 1",
      "bus 12-1, read for an hour",
      "coffee at 12pm, lunch until 2",
      "worked at 12pm while minding the baby from 1pm to 2pm",
    )
  ) == :inferred
}

test "an unknown slot has no source, even if its time was stated" {
  expect at_one(each("bus 9-10", "juggled 1pm-2pm", "lunch 1:02pm-2pm")) is none
}

test "a closed slot is inferred, even if its activity has stated minutes in it" {
  text = "lunch 12:30pm-{each("1pm", "1:04pm")}, bus 1:20pm-2pm"
  expect source_of(code_diary(text, typical, Settings { closes_holes: true }), 54) == :inferred
}
