import test_tabs { BrowserTab, css, open_tab }
import ../page_helpers { titles }

with test_tabs

fn open_emptied() -> BrowserTab {
  tab = open_tab("/")
  tab.click("Remove all diaries")
  tab
}

test "\"Load the samples\" brings back the six samples" {
  tab = open_emptied()
  expect titles(tab) == []
  tab.click("Load the samples")
  expect titles(tab)
    == ["Amara", "Ben", "Carmen", "Dev", "Eleni", "Farid"].map(name => "{name}, Tuesday").list()
}

test "\"Write one\" opens one empty diary, with its text in focus" {
  tab = open_emptied()
  tab.click("Write one")
  expect titles(tab).size == 1 and tab.value("Diary") == "" and tab.is_focused("Diary")
}

test "\"Paste some\" opens the paste dialog, which previews five diaries and counts the rest" {
  tab = open_emptied()
  tab.click("Paste some")
  tab.paste("Diaries to add", List.filled_by(7, at => "R{at + 1}: swam 9-10").join("\n"))
  expect tab.texts(css(".preview strong")) == ["R1", "R2", "R3", "R4", "R5"]
  expect tab.is_visible("and 2 more") and tab.is_visible("Add 7 diaries")
}
