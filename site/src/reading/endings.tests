import ../diary_helpers { day_of }

test "getting home from work at 6 is when the journey ended" {
  expect day_of("Work 9-5, got home from work at 6, dinner 7-8")[1..]
    == ["09:00 Paid work", "17:00 Travel", "18:00 Unknown", "19:00 Eating", "20:00 Unknown"]
}

test "work that finished or stopped at 12 ends then" {
  ending = each("but finished work", "stopped work", "work finished")
  expect day_of("Work at 9, {ending} at 12, lunch 2-3")
    == ["04:00 Unknown", "09:00 Paid work", "12:00 Unknown", "14:00 Eating", "15:00 Unknown"]
}

test "working until lunch at 12 ends the work and starts the lunch" {
  expect day_of("Breakfast 7:30-8, worked until lunch at 12, gym 1-2")[1..]
    == ["07:30 Eating", "08:00 Paid work", "12:00 Eating", "13:00 Exercise", "14:00 Unknown"]
}

test "\"before 9am\" is an end" {
  expect day_of("Breakfast 7:30-8, laundry before 9am, work 11-5")[1..]
    == ["07:30 Eating", "08:00 Housework", "09:00 Unknown", "11:00 Paid work", "17:00 Unknown"]
}
