import ../diary_helpers { day_of }

test "getting out of bed is a waking, and so is one that goes on with an activity" {
  expect day_of("Got out of bed at 7, breakfast 7:30-8")
    == ["04:00 Sleep", "07:00 Washing & dressing", "07:30 Eating", "08:00 Unknown"]
  expect day_of("7am woke up and cooked, breakfast 7:30-8")
    == ["04:00 Sleep", "07:00 Cooking", "07:30 Eating", "08:00 Unknown"]
}

const day_with_night: List<Text> = [
  "04:00 Unknown", "07:00 Eating", "08:00 Unknown", "20:00 TV & screens", "22:00 Sleep",
]

test "a waking on the next morning ends the night" {
  expect day_of("Breakfast 7-8, TV 8pm-10pm, went to bed at 10, got up at 7 the next morning")
    == day_with_night
}

test "waking someone else isn't a waking" {
  expect day_of("Woke the kids at 7, breakfast 7:30-8")
    == ["04:00 Unknown", "07:00 Childcare", "07:30 Eating", "08:00 Unknown"]
}
