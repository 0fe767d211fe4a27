import test_tabs { BrowserTab, css }
import ../page_helpers { bands, download_rows, open_with, rounding_rows }

with test_tabs

const box = "Close small holes"
const morning = "Up at 6:30, shower, breakfast, drove to work at 7:50, work 8:20-5"

fn open_timed(pasted: Str) -> BrowserTab {
  tab = open_with(pasted)
  tab.click("Use typical timings")
  tab
}

// The first three strips, "How it was read" and the list to check.
fn before_rounding(tab: BrowserTab) -> List<Text> {
  ["written", "ends", "minutes"].flat_map(strip => bands(tab, strip))
    + tab.texts(css(".effect"))[..3].list()
    + tab.texts(css(".entries td, .doubts li"))
}

// A file's rows, without the diary's id and name.
fn unlabeled_rows(tab: BrowserTab, title: Str) -> List<Text> {
  download_rows(tab, title)[1..].map(row => row[2..].join(";"))
}

test "closing small holes changes the fourth strip and the counts, and nothing before them" {
  tab = open_timed(morning)
  earlier = before_rounding(tab)
  expect tab.is_visible("76 of 144 slots coded")
  tab.click(box)
  expect bands(tab, "slots") == [
    "Sleep 04:00–06:30", "Washing & dressing 06:30–07:00", "Eating 07:00–07:50",
    "Travel 07:50–08:20", "Paid work 08:20–17:00",
  ]
  expect tab.is_visible("78 of 144 slots coded")
  expect tab.texts(css(".effect"))[3].starts_with("20 min moved")
  expect rounding_rows(tab).first() == "Eating|30|20|0|50|+20|"
  expect rounding_rows(tab).last() == "Unknown|680|0|20|660|−20|"
  expect before_rounding(tab) == earlier and tab.texts(css(".entries .time"))[2] == "07:00–07:30"
}

test "the report's totals, its charts and all four exports have the closed slots" {
  tab = open_timed(morning)
  tab.click(box)
  tab.click("Report & export")
  expect tab.texts(css(".stats dd")) == ["1", "144", "66", "20"]
  expect tab.attribute(css(`.tempogram path[fill="#f2993a"]`), "d") == "M18 1H23v-1H18z"
  expect tab.attribute(css(".day .band:nth-child(3)"), "data-tip") == "Eating 07:00–07:50"
  expect unlabeled_rows(tab, "Sequences")[0].contains(";130;{"120;".repeat(5)}900;")
  expect unlabeled_rows(tab, "Slots")[22] == "23;07:40;120;Eating;;inferred"
  expect unlabeled_rows(tab, "Episodes").filter(row => row.contains("Eating"))
    == ["07:00;07:50;50;120;Eating;"]
  expect unlabeled_rows(tab, "Rounding report")[0] == "120;Eating;30;20;0;50;20;0;0"
}

test "a closed slot is inferred, and its explanation says that a small hole was closed" {
  tab = open_timed("Breakfast 7-7:30, bus 8-8:30, work 9:10-5")
  tab.click(box)
  tab.click("Next rounded slot")
  tab.click("Slot at 07:40")
  expect tab.texts(css(".story"))
    == ["Unknown 10 min. A small hole was closed, so Eating carries on and gains 10 min."]

  tab.click("Report & export")
  sources = unlabeled_rows(tab, "Slots")[18..31].map(row => "{row.cut_last(';').1 else ""}")
  expect sources.chunks_by(it => it).list().map(run => "{run.size} {run[0]}")
    == ["3 stated", "3 inferred", "3 stated", "4 "]
}

test "the box is off at first, applies to every diary, and is undone and saved" {
  tab = open_timed("Ana: swam 9-10\nBo: {morning}")
  expect not tab.is_checked(box)
  tab.click(box)
  tab.click("Bo")
  expect tab.is_checked(box) and bands(tab, "slots")[2] == "Eating 07:00–07:50"
  tab.click("Undo")
  expect not tab.is_checked(box)
  expect bands(tab, "slots")[2..4] == ["Eating 07:00–07:30", "Travel 07:50–08:20"]

  tab.click("Redo")
  tab.reload()
  tab.click("Bo")
  expect tab.is_checked(box) and bands(tab, "slots")[2] == "Eating 07:00–07:50"
}

test "the box is off in a project that was saved before there was one" {
  tab = open_with("swam 9-10")
  diaries = `"diaries":[{"id":1,"name":"Old","text":"swam 9-10"}],"next_id":2`
  settings = `"settings":{"gap_limit":60,"stretches_ends":true,"start_hour":4}`
  tab.store(:local, "project", `{"codebook":{"activities":[]},` + "{diaries},{settings}" + `}`)
  tab.reload()
  expect tab.value("Diary name") == "Old" and tab.is_checked("Stretch stated ends")
  expect not tab.is_checked(box)
}
