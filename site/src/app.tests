import test_tabs { css, open_tab }
import ./page_helpers { bands, download_rows, open_with, rounding_rows, titles }

with test_tabs

test "a new diary is coded as it's typed, and is there after a reload" {
  tab = open_tab("/")
  tab.click("New diary")
  expect tab.is_focused("Diary") and bands(tab, "slots") == []
  tab.type("Diary", "swam 9-10")
  tab.type("Diary name", "Gus")
  tab.reload()
  tab.click("Gus")
  expect bands(tab, "slots") == ["Exercise 09:00–10:00"]
  expect tab.is_visible("6 of 144 slots coded")
}

test "the gap limit decides what's filled" {
  tab = open_tab("/")
  tab.type("Diary", "swam at 9, lunch 12-1")
  tab.type("Gap limit", "180")
  expect bands(tab, "slots") == ["Exercise 09:00–12:00", "Eating 12:00–13:00"]
  tab.type("Gap limit", "170")
  expect bands(tab, "slots") == ["Eating 12:00–13:00"]
  expect tab.texts(css("output")) == ["2 h 50 min"]
}

test "the day's start moves the axis and the cut" {
  tab = open_tab("/")
  tab.type("Diary", "slept 11pm to 7am")
  tab.type("Days start at", "00:00")
  expect bands(tab, "slots") == ["Sleep 00:00–07:00"]
  expect tab.texts(css(".stages .axis span")).first() == "00:00"
}

test "a burst of typing is undone as one step, in the diary where it happened" {
  tab = open_tab("/")
  original = tab.value("Diary")
  tab.type("Diary", "swam")
  tab.type("Diary", "swam at 9")
  tab.click("Ben, Tuesday")
  tab.click("Undo")
  expect tab.value("Diary") == original and tab.is_disabled("Undo")
  tab.click("Redo")
  expect tab.value("Diary") == "swam at 9"
}

test "leaving a field ends its burst of typing" {
  tab = open_tab("/")
  for field in ["Diary name", "Diary"] {
    tab.type(field, "first")
    tab.focus("New diary")
    tab.type(field, "second")
    tab.click("Undo")
    expect tab.value(field) == "first"
  }
}

test "removed diaries can be brought back" {
  tab = open_tab("/")
  tab.click("Ben, Tuesday")
  tab.click("Remove this diary")
  expect titles(tab).size == 5 and not titles(tab).has("Ben, Tuesday")
  tab.click("Remove all diaries")
  expect tab.is_visible("No diaries yet")
  tab.click("Undo")
  tab.press("ctrl+z")
  expect titles(tab).size == 6 and tab.value("Diary name") == "Ben, Tuesday"
  tab.press("ctrl+shift+z")
  expect titles(tab).size == 5
}

test "Undo can't erase what another tab did" {
  (one, other) = (open_tab("/"), open_tab("/"))
  one.type("Diary name", "First")
  other.click("New diary")
  expect titles(one) == titles(other) and titles(one).has("First") and titles(one).size == 7
  expect one.is_disabled("Undo")
}

test "the page says so when what was saved can't be read" {
  tab = open_tab("/")
  expect tab.count(css(".alert")) == 0
  tab.store(:local, "project", "\{ not json")
  tab.reload()
  expect tab.has_text(css(".alert"), "couldn’t be read") and titles(tab).size == 6
}

test "typing carries on when the browser's storage is full" {
  tab = open_tab("/")
  tab.set_storage_full(true)
  tab.type("Diary", "swam 9-10")
  expect bands(tab, "slots") == ["Exercise 09:00–10:00"]
}

test "a gap after a stated end is filled only on request, and within the limit" {
  tab = open_tab("/")
  tab.type("Diary", "swam 9-10, lunch 12-1")
  expect bands(tab, "slots") == ["Exercise 09:00–10:00", "Eating 12:00–13:00"]
  tab.click("Stretch stated ends")
  expect bands(tab, "slots") == ["Exercise 09:00–12:00", "Eating 12:00–13:00"]
  expect bands(tab, "ends").has("Exercise 10:00–12:00, inferred")
  expect tab.texts(css(".entries .basis")) == ["stretched by 2 h", "as stated"]
}

test "a survey of three hundred diaries is coded and added up" {
  set_time_limit(2m)
  day = "slept 4am to 7:03, worked 7:03am-5pm, juggled 5-6, read 6pm-4am"
  tab = open_with(List.filled_by(300, at => "R{at}: {day}").join("\n"))
  tab.click("New diary")
  expect titles(tab).last() == "Diary 307" and titles(tab).size < 100
  tab.click("Report & export")
  expect tab.texts(css(".stats dd")) == ["301", "43,344", "1,944", "900"]
}

test "nothing spills sideways on a phone" {
  tab = open_with(
    "A respondent with a very long name indeed: up at 7, cooked while minding the baby, {"z".repeat(90)}"
  )
  tab.resize(360, 740)
  expect not tab.overflows_horizontally(css("html"))
  tab.click("Report & export")
  expect not tab.overflows_horizontally(css("html"))
}

test "clicking and typing at random breaks nothing" {
  set_time_limit(2m)
  open_with("Ana: up at 7, juggled, work 9-5 while listening to music\nBo: swam 9:03-10")
    .run_random_steps(120)
}

test "typical timings give an ordinary day its meals and its night, until they're undone" {
  tab = open_with(
    "Got up at 9, breakfast at 9:30, shopping at 12, lunch at 1:30, walked the dog at 5, cooked at 6, dinner at 6:40, bed at 10:40"
  )
  tab.click("Use typical timings")
  expect bands(tab, "slots") == [
    "Sleep 04:00–09:00", "Washing & dressing 09:00–09:30", "Eating 09:30–10:00",
    "Shopping & errands 12:00–13:30", "Eating 13:30–14:00", "Garden & pets 17:00–18:00",
    "Cooking 18:00–18:40", "Eating 18:40–19:10", "Sleep 22:40–04:00",
  ]
  expect tab.is_visible("3 to check")
  tab.click("Undo")
  expect bands(tab, "slots") == [
    "Washing & dressing 09:00–09:30", "Eating 09:30–12:00", "Shopping & errands 12:00–13:30",
    "Eating 13:30–17:00", "Garden & pets 17:00–18:00", "Cooking 18:00–18:40", "Eating 18:40–22:40",
  ]
}

test "README.md's example runs as shown" {
  tab = open_with("""
    # Gus
    Up at seven, cooked while minding the baby, then bus to work.
    Worked 9 to 5, lunch 12:33-1:08, home at 5:40.
    Pottered, dinner at 6:30, TV 7-10:30. Bed at 10:30 for the night.
    """)
  expect titles(tab) == ["Gus"] and tab.texts(css(".doubts li p")) == ["“Pottered” has no code."]
  tab.click("Code Pottered")
  tab.click("Housework")
  tab.click("Report & export")
  expect rounding_rows(tab).filter(row => not row.contains("|0|0|"))
    == ["Eating|65|5|0|70|+5|", "Paid work|445|0|5|440|−5|40 (+5)"]
  expect download_rows(tab, "Episodes").map(row => row.join(",")).join("\n") == """
    diary,name,start,end,minutes,main,main_name,secondary
    7,Gus,04:00,07:00,180,110,Sleep,
    7,Gus,07:00,08:00,60,310,Cooking,380
    7,Gus,08:00,09:00,60,900,Travel,
    7,Gus,09:00,12:30,210,210,Paid work,
    7,Gus,12:30,13:10,40,120,Eating,210
    7,Gus,13:10,17:00,230,210,Paid work,
    7,Gus,17:00,17:40,40,900,Travel,
    7,Gus,17:40,18:30,50,320,Housework,
    7,Gus,18:30,19:00,30,120,Eating,
    7,Gus,19:00,22:30,210,820,TV & screens,
    7,Gus,22:30,04:00,330,110,Sleep,
    """
}
