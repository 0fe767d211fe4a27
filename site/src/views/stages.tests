import test_tabs { BrowserTab, css, open_tab }
import ../page_helpers { bands, open_with }

with test_tabs

const account =
  "up at seven, cooked while minding the baby, then bus to work. Worked 8:44 to 5, lunch 12:33-1:10"

test "each strip shows what its stage did" {
  tab = open_tab("/")
  tab.type("Diary", account)
  expect bands(tab, "written")
    == ["Sleep until 07:00", "Paid work 08:44–17:00", "Eating 12:33–13:10"]
  expect bands(tab, "ends") == [
    "Too long to fill 17:00–04:00, over the limit of 4 h",
    "Sleep 04:00–07:00, inferred",
    "Cooking 07:00–07:52, inferred",
    "Travel 07:52–08:44, inferred",
    "Paid work 08:44–17:00",
    "Eating 12:33–13:10",
  ]
  expect bands(tab, "minutes") == [
    "Sleep 04:00–07:00", "Cooking 07:00–07:52", "Travel 07:52–08:44", "Paid work 08:44–12:33",
    "Eating 12:33–13:10", "Paid work 13:10–17:00",
  ]
  expect bands(tab, "minutes", "secondary") == ["Childcare 07:00–07:52", "Paid work 12:33–13:10"]
  expect bands(tab, "slots") == [
    "Sleep 04:00–07:00", "Cooking 07:00–07:50", "Travel 07:50–08:40", "Paid work 08:40–12:30",
    "Eating 12:30–13:10", "Paid work 13:10–17:00",
  ]
  expect bands(tab, "slots", "secondary") == ["Childcare 07:00–08:00", "Paid work 12:30–13:10"]
  expect tab.texts(css(".effect")) == [
    "5 entries, 2 with a start and an end",
    "3 inferred, 1 gap too long",
    "1 h 29 min with a secondary activity, shown as a thin bar",
    "9 min moved, at the ticks. Click a strip to zoom in.",
  ]
}

test "a band is drawn at its time of day" {
  tab = open_tab("/")
  tab.type("Diary", "worked 10am to 10pm")
  (strip, band) = (tab.bounding_box(css("#slots")), tab.bounding_box(css("#slots .band")))
  expect (band.x - strip.x - strip.width / 4.0).abs() < 1.0
  expect (band.width - strip.width / 2.0).abs() < 1.0
}

// Whether an element's inline style has all of these parts.
fn is_styled(tab: BrowserTab, selector: Str, parts: [Str]) -> Bool {
  style = tab.attribute(css(selector), "style") else ""
  parts.all(part => style.contains(part))
}

test "the bands, ticks, minutes and thumbnail have their activity's color and place" {
  // The browser rewrites a background color in decimal, and leaves the others as they were given.
  (work, eating) = ("rgb(53, 115, 201)", "rgb(242, 153, 58)")
  tab = open_with("worked 4am to 11:12, ate 11:12am to 4am")
  expect is_styled(tab, "#slots .band:last-child", ["#f2993a"])

  // Two minutes of work, from 11:10, were given to eating.
  expect tab.count(css(".changes span")) == 1
  expect is_styled(tab, ".changes span", [work, "left: 29.86", "width: 0.138"])
  expect is_styled(tab, ".scrubber:has(#slots) .cursor", ["left: 29.86"])
  expect is_styled(tab, ".slot:nth-child(4) .minutes span:nth-child(2)", [work])
  expect is_styled(tab, ".slot:nth-child(4) .minutes span:nth-child(3)", [eating])

  last = css(".diary rect:last-child")
  expect ["x", "width", "fill"].map(name => tab.attribute(last, name) else "")
    == ["430", "1010", "#f2993a"]
}

test "entries that overlap are drawn in lanes of their own, until they're resolved" {
  tab = open_with("worked 9-5, lunch 12-1, tv 5-6")
  expect tab.attribute(css("#ends .main:nth-child(2) .band"), "data-tip") == "Eating 12:00–13:00"
  expect ["written", "ends", "minutes"].map(id => tab.count(css("#{id} .lane.main"))) == [2, 2, 1]
}

test "an interruption is drawn as a start alone, and then with an inferred end" {
  tab = open_with("worked 4am-4am, lunch at 1pm")
  tab.click("Use typical timings")
  expect bands(tab, "written") == ["Paid work 04:00–04:00", "Eating from 13:00"]
  expect bands(tab, "ends")
    == ["Paid work 04:00–04:00", "Eating 13:00–13:30, inferred, given its usual length of 30 min"]
  expect tab.texts(css(".effect"))[..2] == [
    "2 entries, 1 with a start and an end",
    "1 inferred, 0 gaps too long, 1 decided by a usual length",
  ]
  expect tab.texts(css(".entries .basis"))
    == ["as stated", "end inferred, given its usual length of 30 min"]
}

test "the second strip, the table and a slot's story say what was assumed" {
  tab = open_with("up at 9, breakfast at 9, read 12pm-4am")
  tab.click("Use typical timings")
  (night, meal) = ("allowed by Sleep’s own limit of 10 h", "given its usual length of 30 min")
  expect bands(tab, "ends") == [
    "Sleep 04:00–09:00, inferred, {night}",
    "Eating 09:00–09:30, inferred, {meal}",
    "Reading & hobbies 12:00–04:00",
  ]
  expect tab.count(css(".assumed")) == 2 and tab.count(css("#ends .assumed")) == 2
  expect tab.texts(css(".effect"))[1]
    == "2 inferred, 0 gaps too long, 1 decided by a usual length, 1 decided by an own limit"
  expect tab.texts(css(".entries .basis"))
    == ["start inferred, {night}", "end inferred, {meal}", "as stated"]

  var stories = List<Text>()
  width = tab.bounding_box(css("#minutes")).width
  for slot in [29, 30, 33, 48] {
    tab.point_at(css("#minutes"), width * (F64(slot) + 0.5) / 144.0, 5.0)
    tab.pointer_down()
    tab.pointer_up()
    stories.append(tab.texts(css(".story")))
  }

  expect stories == [
    "Sleep for all ten minutes. “up at 9” is {night}.",
    "Eating for all ten minutes. “breakfast at 9” is {meal}.",
    "Unknown for all ten minutes. Usual lengths leave 09:30–12:00 over.",
    "Reading & hobbies for all ten minutes.",
  ]
}
