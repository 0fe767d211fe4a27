import test_tabs { BrowserTab, css }
import ../page_helpers { open_with, rounding_rows }

with test_tabs

fn open_results() -> BrowserTab {
  tab = open_with("""
    Ana: slept 4am to 7:03, worked 7:03am-4am
    Bo: slept 4am to 7:16, worked 7:16am-5pm, juggled 5-6
    Cy: juggling 4-5am, sang 5-6am
    """)
  tab.click("Report & export")
  tab
}

test "the report adds up all the diaries" {
  tab = open_results()
  expect tab.texts(css(".stats dd")) == ["3", "432", "210", "7"]
  expect rounding_rows(tab)
    == ["Paid work|1,841|3|4|1,840|−1|", "Sleep|379|4|3|380|+1|", "Unknown|2,100|0|0|2,100|0|"]
}

test "the tempogram stacks the diaries, and counts them at the chosen time" {
  tab = open_results()
  expect tab.attribute(css(".tempogram path:nth-child(1)"), "d")
    == "M18 3H20v-1H18zM20 3H78v-2H20zM78 3H144v-1H78z"
  expect tab.attribute(css(".tempogram path:nth-child(2)"), "d") == "M0 3H18v-2H0zM18 2H20v-1H18z"
  expect tab.attribute(css(".tempogram path:nth-child(1)"), "fill") == "#3573c9"
  expect tab.texts(css(".census h3, .census li")) == ["At 16:00", "2 Paid work", "1 Unknown"]

  tab.point_at(css(".scrubber"), 1.0, 5.0)
  tab.pointer_down()
  expect tab.texts(css(".census h3, .census li")) == ["At 04:00", "2 Sleep", "1 Unknown"]
}

test "uncoded phrases from all the diaries are listed once, and can be coded here" {
  tab = open_results()
  expect tab.texts(css(".uncoded button")) == ["juggled", "sang"]
  tab.click("Code juggled")
  tab.click("Exercise")
  expect tab.texts(css(".uncoded button")) == ["sang"]
  expect rounding_rows(tab)[1] == "Exercise|120|0|0|120|0|"
}

test "a diary's row has its slots, and leads back to it" {
  tab = open_results()
  expect tab.attribute(css(".day:has(.band + .band) ~ .day .band + .band"), "data-tip")
    == "Paid work 07:20–17:00"
  tab.click("Bo")
  expect tab.value("Diary name") == "Bo"
}

test "with no diaries there's nothing to report" {
  tab = open_with("swam")
  tab.click("Remove all diaries")
  tab.click("Report & export")
  expect tab.is_visible("No diaries yet")
}
