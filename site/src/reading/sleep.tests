import ../diary { Settings, code_diary }
import ../diary_helpers { Morning, day_of, done_between, exactly, loosely, phrasebook }

test "a sleep that lasts all night doesn't end the same evening" {
  expect day_of("dinner 5-6, bed at 6:30 for the night, up at 7").last() == "18:30 Sleep"
  expect day_of("work 9-5, slept all night, up at 7", Settings { gap_limit: 720 }).last()
    == "17:00 Sleep"
  expect day_of("bed at 6:30pm for the night, up at 7") == ["04:00 Sleep", "07:00 Unknown"]
}

test "the rest of the day, or a night that opens the diary, may end before midnight" {
  expect day_of("worked at 9 for the rest of the day, finished work at 5").last() == "17:00 Unknown"
  expect day_of("slept all night, up at 7") == ["04:00 Sleep", "07:00 Unknown"]
}

test "what lasts all night goes on past midnight, whatever bare hour ends it" (
  bedtime: Morning,
  woke: Morning,
  settings: Settings,
) {
  (from, to) = (bedtime + 720, woke + 1440)
  night = each(
    "bed at {exactly(from)} for the night, up at",
    "bed at {exactly(from)}, slept all night, woke at",
    "slept at {exactly(from)} overnight until",
  )

  coded = code_diary("tea 6am-6:05am, {night} {loosely(to)}", phrasebook, settings)
  expect done_between(coded, from, to) == ["Sleep"]
}

test "putting the kids to bed for the night doesn't take the night" {
  expect day_of("Dinner 6pm-7pm, put the kids to bed at 7pm for the night, TV 8-10")[1..]
    == ["18:00 Eating", "19:00 Childcare", "20:00 TV & screens", "22:00 Unknown"]
}

test "\"for the night\" leaves anything but a sleep as it is without those words" {
  doing = each("put the kids to bed", "let the cat out", "locked up", "got home", "finished work")
  told = each(
    "{doing} at 7pm #",
    "{doing} # at 7pm",
    "{doing} at 7pm, #",
    "{doing} #",
    "{doing} # 7pm-7:30",
    "{doing} at 7pm #, {doing} until 7:30",
    "{doing} at 7pm while the baby slept #",
  )

  day = "dinner 6pm-6:30pm, {told}, tv 8-10"
  expect day_of(day.replace("#", "for the night")) == day_of(day.replace("#", ""))
}

test "\"all night\" ends any activity" {
  night = each("all night", "overnight", "for the night, all night")
  expect day_of("tea 6pm-7pm, worked from 8pm {night}").last() == "20:00 Paid work"
}
