import test_tabs { css }
import ../page_helpers { open_with, rounding_rows }

with test_tabs

test "the open diary's gains and losses balance" {
  tab = open_with("slept 4am to 7:03, cooked 7:03-7:24 while minding the baby, ate 7:24-7:48")
  expect rounding_rows(tab) == [
    "Eating|24|4|8|20|−4|",
    "Cooking|21|3|4|20|−1|",
    "Childcare|0|0|0|0|0|30 (+9)",
    "Sleep|183|0|3|180|−3|",
    "Unknown|1,212|8|0|1,220|+8|",
  ]
  expect tab.has_text(
    css(".balance"),
    "1,440 minutes before rounding, and 1,440 after. Of those, 15 changed",
  )
  expect tab.count(css(".bar.loss")) == 3
  expect tab.attribute(css("tr:has(.muted) ~ tr .bar.loss"), "style")?.contains("18%") == true

  tab.click("Net change")
  expect rounding_rows(tab).map(row => "{row.cut('|').0}")
    == ["Eating", "Sleep", "Cooking", "Childcare", "Unknown"]
}
