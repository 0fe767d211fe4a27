import test_tabs { css }
import ../page_helpers { bands, open_with }

with test_tabs

test "each entry shows its codes, its time and where that came from" {
  tab = open_with(
    "up at 7, cooked while minding the baby, bus, work 9-5, swam for 40 min, juggled, ate at 6, read at 7, bed 11:30 to 7"
  )
  expect tab.texts(css(".entries .chip")) == [
    "Sleep", "Cooking", "Childcare", "Travel", "Paid work", "Exercise", "No code yet", "Eating",
    "Reading & hobbies", "Sleep",
  ]
  expect tab.texts(css(".entries .time")) == [
    "04:00–07:00", "07:00–08:00", "08:00–09:00", "09:00–17:00", "17:00–17:40", "17:40–18:00",
    "18:00–19:00", "Not placed", "23:30–04:00",
  ]
  expect tab.texts(css(".entries .basis")) == [
    "start inferred", "a share of 2 h", "a share of 2 h", "as stated", "length stated",
    "start and end inferred", "end inferred", "its gap is too long", "cut to the diary day",
  ]
}

test "a phrase that was coded wrongly can be recoded, without disturbing its neighbors" {
  tab = open_with("watched the oven 9-10, watched a film 10-11")
  tab.click("TV & screens: recode watched the oven")
  expect tab.is_visible("It’s TV & screens now, because of “watch”.")
  tab.type(css("dialog input"), "oven")
  expect tab.is_disabled("Cooking")
  tab.type(css("dialog input"), "watch oven")
  tab.click("Cooking")
  expect bands(tab, "slots") == ["Cooking 09:00–10:00", "TV & screens 10:00–11:00"]
}

test "a waking that ends no sleep shows its time, and is nothing to check" {
  tab = open_with("woke at 6, got up at 7, worked 8am-4am")
  expect tab.texts(css(".entries .chip")) == ["Sleep", "Paid work"]
  expect tab.texts(css(".entries .time")) == ["04:00–06:00", "07:00", "08:00–04:00"]
  expect tab.texts(css(".entries .basis")) == ["start inferred", "already awake", "as stated"]
  expect tab.is_visible("Every entry has a code and a place.")
}

test "an aside with its own length has a row, in its written place" {
  tab = open_with("worked 9-5 while minding the kids for an hour, home at 5:40")
  expect tab.texts(css(".entries .written"))
    == ["worked 9-5", "minding the kids for an hour", "home at 5:40"]
  expect tab.texts(css(".entries .time")) == ["09:00–17:00", "09:00–10:00", "17:00–17:40"]
}
