import test_tabs { BrowserTab, css }
import ../page_helpers { open_with }

with test_tabs

fn told(tab: BrowserTab) -> List<Text> { tab.texts(css(".telling h3, .story")) }

const account = "slept 4am to 7:03, cooked 7:03-7:25 while minding the baby, ate 7:25-7:48"

test "each rounded slot is explained in turn" {
  tab = open_with(account)
  expect tab.is_disabled("Previous rounded slot")
  expect told(tab) == [
    "Slot 19, 07:00–07:10",
    "Sleep 3 min, Cooking 7 min. Cooking has the most, and gains 3 min. Secondary: Childcare.",
  ]
  expect tab.texts(css(".slot .code")) == ["110", "110", "110", "310", "310", "310", "120"]

  tab.click("Next rounded slot")
  expect told(tab) == [
    "Slot 21, 07:20–07:30",
    "Cooking 5 min, Eating 5 min. Cooking came first, so it wins the tie and gains 5 min. Secondary: Childcare.",
  ]

  tab.click("Next rounded slot")
  expect told(tab) == [
    "Slot 23, 07:40–07:50",
    "Eating 8 min, Unknown 2 min. The slot reaches into a gap that’s over the limit of 4 h, so it stays unknown.",
  ]
  expect tab.is_disabled("Next rounded slot")

  tab.click("Slot at 07:30")
  expect told(tab) == ["Slot 22, 07:30–07:40", "Eating for all ten minutes."]
}

test "a slot is picked by pressing on a strip, even if the drag runs off its end" {
  tab = open_with(account)
  width = tab.bounding_box(css("#minutes")).width
  tab.point_at(css("#minutes"), width / 2.0 + 2.0, 5.0)
  expect told(tab)[0] == "Slot 19, 07:00–07:10"
  tab.pointer_down()
  expect told(tab)[0] == "Slot 73, 16:00–16:10"
  tab.point_at(css("#minutes"), width + 30.0, 5.0)
  tab.pointer_up()
  tab.point_at(css("#minutes"), 5.0, 5.0)
  expect told(tab) == ["Slot 144, 03:50–04:00", "Unknown for all ten minutes."]

  tab.press("right")
  tab.press("left")
  expect told(tab)[0] == "Slot 143, 03:40–03:50"
}
