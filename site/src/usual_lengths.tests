// Activities' usual lengths, from the text on.
import ./diary { Settings }
import ./diary_helpers { day_of, to_check, typical }
import ./figures/doubts { Doubt }
import ./rules/day { Span }

const ordinary_day = "Got up at 9, breakfast at 9:30, shopping at 12, lunch at 1:30, walked the dog at 5, cooked at 6, dinner at 6:40, bed at 10:40"

fn listed(text: Str) -> List<Doubt> { to_check(text, phrases: typical) }

test "an ordinary day has short meals and a night, and what the meals leave is listed" {
  expect day_of(ordinary_day, phrases: typical) == [
    "04:00 Sleep", "09:00 Washing & dressing", "09:30 Eating", "10:00 Unknown",
    "12:00 Shopping & errands", "13:30 Eating", "14:00 Unknown", "17:00 Garden & pets",
    "18:00 Cooking", "18:40 Eating", "19:10 Unknown", "22:40 Sleep",
  ]
  expect listed(ordinary_day) == [
    :left_over(Span { from: 360, to: 480 }, 120, ["breakfast at 9:30"]),
    :left_over(Span { from: 600, to: 780 }, 180, ["lunch at 1:30"]),
    :left_over(Span { from: 910, to: 1120 }, 210, ["dinner at 6:40"]),
  ]
}

test "what usual lengths free goes to the others, and a tight window is still shared evenly" {
  expect day_of("Shower at 7, breakfast, bus, work 9-5", phrases: typical)[1..5]
    == ["07:00 Washing & dressing", "07:30 Eating", "08:00 Travel", "09:00 Paid work"]
  expect day_of("Shower at 7, breakfast, bus, work 7:30-5", phrases: typical)[1..5]
    == ["07:00 Washing & dressing", "07:10 Eating", "07:20 Travel", "07:30 Paid work"]
}

test "freed time can bring another entry up to its usual length" {
  expect day_of("Cooked at 7am, breakfast, bus, work 9:50-5", phrases: typical)[1..5]
    == ["07:00 Cooking", "08:00 Eating", "08:30 Travel", "09:50 Paid work"]
}

test "an entry keeps its own end, and an hour that's left over isn't listed" {
  expect day_of("Shower at 7, breakfast until 9", phrases: typical)[1..]
    == ["07:00 Washing & dressing", "07:30 Unknown", "08:30 Eating", "09:00 Unknown"]
  expect listed("Shower at 7, breakfast until 9") == []
  expect listed("Shower at 7, breakfast until 9:01")
    == [:left_over(Span { from: 210, to: 271 }, 61, ["Shower at 7", "breakfast until 9:01"])]
}

test "only the unknown part of what's left over counts" {
  expect listed("Work 9-5, coffee at 10:30am, meeting 1pm-2pm") == []
  expect listed("Coffee at 9, shower until 12, bus 10am-11am") == []
  expect listed("Coffee at 9, shower until 12, bus 10am-10:50am")
    == [:left_over(Span { from: 330, to: 450 }, 70, ["Coffee at 9", "shower until 12"])]
}

test "an aside lasts as long as its entry, and a usual length's end isn't stretched" {
  text = "Breakfast 7-8, dinner at 6pm while watching TV, read 9pm-10pm"
  expect day_of(text, Settings { stretches_ends: each(false, true) }, typical)[3..]
    == ["18:00 Eating + TV & screens", "18:30 Unknown", "21:00 Reading & hobbies", "22:00 Unknown"]
}

test "nothing else is stretched over what's left either" {
  expect day_of(
    "Bus 5pm-6pm, dinner, read 9pm-4am",
    Settings { stretches_ends: true },
    typical,
  )[1..] == ["17:00 Travel", "18:00 Eating", "18:30 Unknown", "21:00 Reading & hobbies"]
}

test "an entry with both ends or a stated length is never shortened" {
  text = "Breakfast 7-8:30, lunch at 1 for 50 minutes"
  expect day_of(text, Settings { stretches_ends: each(false, true) }, typical)[1..]
    == ["07:00 Eating", "08:30 Unknown", "13:00 Eating", "13:50 Unknown"]
  expect day_of("Shower at 7, ate for 50 minutes, cooked, bus 10-11", phrases: typical)[1..5]
    == ["07:00 Washing & dressing", "07:30 Eating", "08:20 Cooking", "09:20 Unknown"]
}

test "an entry that's carried on through its aside lasts as long as the aside" {
  expect day_of("dinner at 6pm while watching TV 7pm-9pm", phrases: typical)[1..]
    == ["18:00 Eating", "18:30 Unknown", "19:00 Eating + TV & screens", "21:00 Unknown"]
}
