import ../diary_helpers { day_of }

test "\"after work,\" and \"before bed,\" add no work and no sleep" {
  expect day_of(
    "Work 9-5. After work, I went to the gym until 8. Dinner 8-9. Before bed, I read until 10"
  )
    == [
      "04:00 Unknown",
      "09:00 Paid work",
      "17:00 Exercise",
      "20:00 Eating",
      "21:00 Reading & hobbies",
      "22:00 Unknown",
    ]
}

test "\"when I finished dinner\" adds no dinner" {
  expect day_of("Dinner 6-7. When I finished dinner{each("", ",")} I watched TV until 10")
    == ["04:00 Unknown", "18:00 Eating", "19:00 TV & screens", "22:00 Unknown"]
}

test "an opening with a time still gives a start" {
  expect day_of("Dinner 6-7. After 8, I watched TV until 10")[2..]
    == ["19:00 Unknown", "20:00 TV & screens", "22:00 Unknown"]
}
