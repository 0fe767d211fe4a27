import random
import test_tabs { BrowserTab, css }
import ../diary { Settings }
import ../page_helpers { download_rows, open_with, rounding_rows }
import ../survey_model { Figures, drawn_day, figures_of, known, name_of, time_of, unknown }

with test_tabs

fn open_results() -> BrowserTab {
  tab = open_with("""
    Ana: slept 4am to 7:03, worked 7:03am-4am
    Bo: slept 4am to 7:16, worked 7:16am-5pm, juggled 5-6
    Cy: juggling 4-5am, sang 5-6am
    """)
  tab.click("Report & export")
  tab
}

test "the report adds up all the diaries" {
  tab = open_results()
  expect tab.texts(css(".stats dd")) == ["3", "432", "210", "7"]
  expect rounding_rows(tab)
    == ["Paid work|1,841|3|4|1,840|−1|", "Sleep|379|4|3|380|+1|", "Unknown|2,100|0|0|2,100|0|"]
}

test "the tempogram stacks the diaries, and counts them at the chosen time" {
  tab = open_results()
  expect tab.attribute(css(".tempogram path:nth-child(1)"), "d")
    == "M18 3H20v-1H18zM20 3H78v-2H20zM78 3H144v-1H78z"
  expect tab.attribute(css(".tempogram path:nth-child(2)"), "d") == "M0 3H18v-2H0zM18 2H20v-1H18z"
  expect tab.attribute(css(".tempogram path:nth-child(1)"), "fill") == "#3573c9"
  expect tab.texts(css(".census h3, .census li")) == ["At 16:00", "2 Paid work", "1 Unknown"]

  tab.point_at(css(".scrubber"), 1.0, 5.0)
  tab.pointer_down()
  expect tab.texts(css(".census h3, .census li")) == ["At 04:00", "2 Sleep", "1 Unknown"]
}

test "uncoded phrases from all the diaries are listed once, and can be coded here" {
  tab = open_results()
  expect tab.texts(css(".uncoded button")) == ["juggled", "sang"]
  tab.click("Code juggled")
  tab.click("Exercise")
  expect tab.texts(css(".uncoded button")) == ["sang"]
  expect rounding_rows(tab)[1] == "Exercise|120|0|0|120|0|"
}

test "a diary's row has its slots, and leads back to it" {
  tab = open_results()
  expect tab.attribute(css(".day:has(.band + .band) ~ .day .band + .band"), "data-tip")
    == "Paid work 07:20–17:00"
  tab.click("Bo")
  expect tab.value("Diary name") == "Bo"
}

test "with no diaries there's nothing to report" {
  tab = open_with("swam")
  tab.click("Remove all diaries")
  tab.click("Report & export")
  expect tab.is_visible("No diaries yet")
}

fn signed(number: Int) -> Text {
  if number > 0 { "+{number.with_commas()}" } else { number.with_commas().replace("-", "−") }
}

fn table_row(line: Figures) -> Text {
  main = [line.before, line.gained, line.lost, line.in_slots].map(it => it.with_commas()).join("|")
  change = signed(line.secondary_in_slots - line.secondary_before)
  secondary = if line.secondary_before + line.secondary_in_slots == 0 {
    ""
  } else {
    "{line.secondary_in_slots.with_commas()} ({change})"
  }

  "{name_of(line.code)}|{main}|{signed(line.in_slots - line.before)}|{secondary}"
}

// A page is slow to open, so this draws a few surveys. exports.tests and figures/ draw many more.
test "the page's totals and its download agree with a slow model, on drawn surveys" {
  set_time_limit(2m)
  seed = each(0..6)
  var rng = random.new(seed)
  settings = Settings {
    gap_limit: 10 * rng.below(40),
    stretches_ends: seed % 2 == 1,
    start_hour: seed,
    closes_holes: seed >= 3,
  }

  priority = known.map(it => it.code)
  days = List.filled_by(2 + seed, at => drawn_day(edit rng, "R{at}", priority, settings))

  tab = open_with(days.map(day => "# {day.account.name}\n{day.account.text}").join("\n"))
  tab.type("Gap limit", "{settings.gap_limit}")
  tab.type("Days start at", time_of(0, settings))
  if settings.stretches_ends { tab.click("Stretch stated ends") }
  if settings.closes_holes { tab.click("Close small holes") }
  expect tab.is_visible("{days[0].slots.count(it => it.main != unknown)} of 144 slots coded")
  expect rounding_rows(tab) == figures_of(days[..1], priority).map(table_row)

  tab.click("Report & export")
  lines = figures_of(days, priority)
  unknown_slots = days.sum(day => day.slots.count(it => it.main == unknown))
  moved = lines.sum(line => line.lost)
  expect tab.texts(css(".stats dd"))
    == [days.size, 144 * days.size, unknown_slots, moved].map(it => it.with_commas())
  expect rounding_rows(tab) == lines.map(table_row)
  total = (1440 * days.size).with_commas()
  expect tab.has_text(
    css(".balance"),
    "{total} minutes before rounding, and {total} after. Of those, {moved} changed",
  )

  halfway = days.map(day => name_of(day.slots[72].main))
  expect tab.texts(css(".census h3")) == ["At {time_of(72, settings)}"]
  expect tab.texts(css(".census li")).sorted()
    == Set.of(halfway.map(name => "{halfway.count(it => it == name)} {name}")).keys().sorted()

  expect download_rows(tab, "Sequences")[1..].map(row => row[1..146].list())
    == days.map(day => [day.account.name].list() + day.slots.map(it => it.main))
}
