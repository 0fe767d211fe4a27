import test_tabs { BrowserTab, css, wait }
import ../page_helpers { bands, open_with }

with test_tabs

fn listed(tab: BrowserTab) -> List<Text> { tab.texts(css(".doubts li p")) }

test "a phrase that's coded once is coded in every diary" {
  tab = open_with(
    "Ana: pottered about from 4am for 24 hours\nBo: pottering in the shed from 4am for 24 hours"
  )
  expect listed(tab) == ["“pottered about” has no code."]
  expect tab.texts(css(".diary .badge")) == ["1", "1"]

  tab.click("Code pottered about")
  tab.type(css("dialog input"), "juggling")
  expect tab.is_disabled("Housework")
  tab.type(css("dialog input"), "pottered")
  tab.click("Housework")
  expect tab.is_visible("Every entry has a code and a place.")
    and tab.count(css(".diary .badge")) == 0
  tab.click("Bo")
  expect bands(tab, "slots") == ["Housework 04:00–04:00"]
}

test "what wasn't done can be coded, by a phrase that includes the word that says so" {
  tab = open_with("Breakfast 7-8, didn't go to work, lunch 12-1")
  tab.click("Code didn't go to work")
  tab.type(css("dialog input"), "go to work")
  expect tab.is_disabled("Resting") and tab.has_text(css("dialog small"), "include “didn't”")
  tab.type(css("dialog input"), "didn't go to work")
  tab.click("Resting")
  expect bands(tab, "slots") == ["Eating 07:00–08:00", "Resting 08:00–12:00", "Eating 12:00–13:00"]
}

test "a gap that's too long is explained, and the limit can be raised to fit it" {
  tab = open_with("slept 4am-9, swam at 9, showered, read 1:35pm-4am")
  expect listed(tab) == [
    "“swam at 9, showered” is in a gap of 4 h 35 min (09:00–13:35), which is over the limit of 4 h. Add when it ended.",
  ]
  tab.click("Raise the limit to 4 h 40 min")
  expect listed(tab) == [] and tab.texts(css("output")) == ["4 h 40 min"]
}

test "doing as the advice says fills the night" {
  tab = open_with("worked 4am-10pm, bed at 10")
  expect tab.has_text(css(".doubts"), "Add a later time, or “for the night”.")
  tab.type("Diary", "worked 4am-10pm, bed at 10 for the night")
  expect listed(tab) == [] and bands(tab, "slots").last() == "Sleep 22:00–04:00"
}

test "entries that couldn't be placed are all listed" {
  tab = open_with("slept until 3:30, ate 7-8, washed, bus 8-9, tea at 9:75, worked 10-5")
  expect listed(tab) == [
    "“slept until 3:30” is outside the diary day. Try adding am or pm.",
    "The entries around “washed” leave it no time.",
    "The time in “tea at 9:75” couldn’t be read.",
    "Nothing was written for 11 h (17:00–04:00), which is over the limit of 4 h.",
  ]
}

test "a time with no words is listed" {
  expect listed(open_with("worked 4am-12pm. 12pm-4am")) == ["“12pm-4am” doesn’t say what was done."]
}

test "a long time between two activities is a gap, until the limit is raised or an end is added" {
  tab = open_with("swam 4am-7:30, breakfast at 7:30, lunch until 1, read 1pm-4am")
  expect listed(tab) == [
    "“breakfast at 7:30, lunch until 1” is in a gap of 5 h 30 min (07:30–13:00), which is over the limit of 4 h. Add when it ended.",
  ]
  expect bands(tab, "slots") == ["Exercise 04:00–07:30", "Reading & hobbies 13:00–04:00"]
  tab.click("Raise the limit to 5 h 30 min")
  expect listed(tab) == [] and bands(tab, "slots")[1] == "Eating 07:30–13:00"
  tab.click("Undo")
  tab.type("Diary", "swam 4am-7:30, breakfast 7:30-8, lunch until 1, read 1pm-4am")
  expect bands(tab, "slots")[1] == "Eating 07:30–08:00"
}

test "a long time that's still pieced from two activities is listed" {
  expect listed(open_with("swam 4am-7:30, breakfast at 7:30, finished lunch at 1, read 1pm-4am"))
    == [
      "“breakfast at 7:30, finished lunch at 1” is read as one entry of 5 h 30 min (07:30–13:00), which is over the limit of 4 h. If it was two things, add when the first ended.",
    ]
}

test "inferred time that takes over an hour from stated time is listed, until it's given an end" {
  tab = open_with("work 4am-5pm, lunch at 1pm, bus 5pm-4am")
  expect listed(tab) == [
    "The time inferred for “lunch at 1pm” takes 4 h from entries with stated times. Give it both a start and an end.",
  ]
  tab.type("Diary", "work 4am-5pm, lunch 1pm-5pm, bus 5pm-4am")
  expect listed(tab) == []
}

test "a doubtful half of the day is listed, until it's given" {
  tab = open_with("worked 4-4, tv 4pm-11pm, read 12-1")
  expect listed(tab) == [
    "“worked 4-4” ends at the time that it starts. Check both times, and am or pm.",
    "“read 12-1” is read as starting between midnight and 04:00. Add am or pm.",
  ]
  tab.type("Diary", "worked 4am-4pm, tv 4pm-11pm, read 12am-1am")
  expect listed(tab) == []
}

test "a bedtime that's put in the daytime is listed, until it says am or pm" {
  tab = open_with("swam 4am-10am, bed at 10, up at 1, read 1pm-4am")
  expect bands(tab, "slots")[1] == "Sleep 10:00–13:00"
  expect listed(tab) == [
    "“bed at 10, up at 1” is read as a sleep that starts between 09:00 and 18:00. Add am or pm.",
  ]
  tab.type("Diary", "swam 4am-10am, bed at 10am, up at 1, read 1pm-4am")
  expect bands(tab, "slots")[1] == "Sleep 10:00–13:00" and listed(tab) == []
}

test "getting up from a chair keeps its sleep, and is listed" {
  tab = open_with(
    "Up at 7, breakfast 7:30-8, sat down at 9, got up at 10 and cleaned, lunch 12-1, read 1pm-4am"
  )
  expect bands(tab, "slots")[3..6]
    == ["Resting 09:00–09:30", "Sleep 09:30–10:00", "Housework 10:00–12:00"]
  expect listed(tab) == [
    "“got up at 10” is read as the end of a sleep in the daytime (09:30–10:00). Add when the sleep began, or reword it if there was none.",
  ]
}

test "a secondary activity with no main one is listed" {
  tab = open_with("worked 4am-5pm while minding the kids until 6pm, read 6pm-4am")
  expect bands(tab, "slots", "secondary") == ["Childcare 04:00–18:00"]
  expect listed(tab) == [
    "“minding the kids until 6pm” leaves a secondary activity with no main one. Add what else was done.",
  ]
}

test "the list says when there's more to check than is in sight" {
  tab = open_with("juggled 4am-8, hopped 8-9, swam at 9, showered, read 3pm-4am")
  tab.resize(1280, 800)
  expect tab.is_visible("3 to check") and tab.is_visible("1 more below")
  tab.click("1 more below")
  expect not tab.is_visible("1 more below")
}

// How many of the things to check are cut off at the bottom, or wholly below the list's box.
fn out_of_sight(tab: BrowserTab) -> Int {
  box = tab.bounding_box(css(".doubts"))
  List
    .filled_by(
      tab.count(css(".doubts li")),
      at => tab.bounding_box(css(".doubts li:nth-child({at + 1})")),
    )
    .count(item => item.y + item.height > box.y + box.height + 1.0)
}

fn expect_true_count(tab: BrowserTab) {
  wait(100ms)
  hidden = out_of_sight(tab)
  expected: List<Text> = if hidden == 0 { [] } else { ["{hidden} more below"] }
  expect tab.texts(css(".doubts .more")) == expected
}

test "whatever is out of sight is counted, as the diary, the window and the scrolling change" {
  set_time_limit(5m)
  tab = open_with("worked from 4am for 24 hours")
  for width in [1280, 800, 390] {
    tab.resize(width, 800)
    expect_true_count(tab)
    for count in [6, 2, 7] {
      words = List.filled_by(count, at => "zo{"x".repeat(at * at / 3)}{at}q")
      tab.type("Diary", "worked from 4am for 24 hours while {words.join(" while ")}")
      expect tab.is_visible("{count} to check")
      expect_true_count(tab)
    }

    // Each press brings more into sight, until nothing is left.
    for _ in 0..7 {
      if out_of_sight(tab) == 0 { break }
      tab.click(css(".doubts .more"))
      expect_true_count(tab)
    }

    expect out_of_sight(tab) == 0
    tab.scroll_by(css(".doubts ul"), 0.0, -60.0)
    expect_true_count(tab)
  }
}

test "what a usual length leaves is listed, and one Undo brings back the long meal" {
  tab = open_with("swam 4am-9:30, breakfast at 9:30, read 12pm-4am")
  tab.click("Use typical timings")
  expect bands(tab, "slots")[1] == "Eating 09:30–10:00"
  expect listed(tab) == [
    "After usual lengths, “breakfast at 9:30” leaves 2 h unknown in 10:00–12:00. Add what else was done.",
  ]
  tab.click("Undo")
  expect bands(tab, "slots")[1] == "Eating 09:30–12:00" and listed(tab) == []
}

test "a long gap's message names an own limit, and the slider is offered only if it would help" {
  tab = open_with("Up at 7, shower, breakfast, work until 5:10, read 5:10pm-4am")
  tab.click("Use typical timings")
  expect listed(tab) == [
    "“shower, breakfast, work until 5:10” is in a gap of 10 h 10 min (07:00–17:10), which is over Paid work’s own limit of 10 h. Add when it ended.",
  ]
  expect bands(tab, "ends")[0] == "Too long to fill 07:00–17:10, over Paid work’s own limit of 10 h"
  expect tab.count(css(".doubts li button")) == 0

  tab.type("Diary", "Up at 7, bus, work until 5:10, read 5:10pm-4am")
  expect listed(tab)[0].contains("over the limit of 4 h.")
    and tab.count(css(".doubts li button")) == 0

  tab.type("Diary", "Up at 7, bus, work until 5, read 5pm-4am")
  tab.click("Raise the limit to 10 h")
  expect listed(tab) == []
}

test "entries that wait on the same gap are listed apart if their limits differ" {
  tab = open_with("slept 4am-5am, worked at 5am, swam at 5am, read 4pm-4am")
  tab.click("Use typical timings")
  expect listed(tab).map(text => text.cut_text("which is ").1 else "") == [
    "over Paid work’s own limit of 10 h. Add when it ended.",
    "over the limit of 4 h. Add when it ended.",
  ]
  expect bands(tab, "ends")[0].ends_with("over Paid work’s own limit of 10 h")
}

test "a first waking that's over the limit is explained, and raising the limit adds its sleep" {
  tab = open_with("Up at 9, breakfast 9-10")
  expect bands(tab, "slots") == ["Eating 09:00–10:00"]
  expect listed(tab).first()
    == "“Up at 9” is in a gap of 5 h (04:00–09:00), which is over the limit of 4 h. Add when it began, as in “slept 11 to 7”."
  tab.click("Raise the limit to 5 h")
  expect bands(tab, "slots") == ["Sleep 04:00–09:00", "Eating 09:00–10:00"]
}
