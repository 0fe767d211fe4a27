import ../diary_helpers { day_of }

test "what follows \"while X I\" is the main activity, after a comma too" {
  expect day_of("Breakfast 7-8, while minding the baby I cooked 8-9")
    == ["04:00 Unknown", "07:00 Eating", "08:00 Cooking + Childcare", "09:00 Unknown"]
  expect day_of("Up at 7, while cooking I listened to the radio, work 9-5")
    == ["04:00 Sleep", "07:00 Radio & music + Cooking", "09:00 Paid work", "17:00 Unknown"]
}

test "an \"I\" that's part of the aside doesn't end it" {
  expect day_of("Cooked 8-9 while my wife and I chatted")
    == ["04:00 Unknown", "08:00 Cooking + Social life", "09:00 Unknown"]
}
