import ../diary_helpers { day_of }

fn cooking_with(secondary: Str) -> List<Text> {
  [
    "04:00 Unknown",
    "08:00 Cooking + {secondary}",
    "09:00 Unknown",
    "12:00 Paid work",
    "18:00 Unknown",
  ]
}

test "what \"and\" adds at the same time, or in the background, is an aside of that entry" {
  added = each("minded the baby at the same time", "at the same time minded the baby")
  expect day_of("Cooked 8-9 and {added}, work 12-6") == cooking_with("Childcare")
  expect day_of("Cooked 8-9 and had the radio on in the background, work 12-6")
    == cooking_with("Radio & music")
}

test "\"while cooking I listened\" is an aside of the cooking just before it" {
  expect day_of("Cooked 8-9. While cooking I listened to the radio. Work 12-6")
    == cooking_with("Radio & music")
}
