import csv
import test_tabs { BrowserTab, css }
import ../page_helpers { bands, open_with }

with test_tabs

fn problem(tab: BrowserTab) -> List<Text> { tab.texts(css("dialog .alert")) }

test "moving an activity up changes which one wins an overlap" {
  tab = open_with("worked 9-11, read 10-12")
  expect bands(tab, "slots") == ["Paid work 09:00–11:00", "Reading & hobbies 11:00–12:00"]
  expect bands(tab, "slots", "secondary") == ["Reading & hobbies 10:00–11:00"]

  tab.drag("Edit Reading & hobbies", "Edit Travel")
  expect bands(tab, "slots") == ["Paid work 09:00–10:00", "Reading & hobbies 10:00–12:00"]
  expect bands(tab, "slots", "secondary") == ["Paid work 10:00–11:00"]
}

test "a new activity needs a name and a free code, and then its phrases are found" {
  tab = open_with("sang 9-10")
  tab.click("New activity")
  tab.click("Save")
  expect problem(tab) == ["Give the activity a name."]
  tab.type("Name", "Singing")
  expect problem(tab) == ["A code is one to eight digits, letters or points."]
  tab.type("Code", "999")
  expect problem(tab) == ["999 is kept for unknown slots."]
  tab.type("Code", "210")
  tab.click("Save")
  expect problem(tab) == ["Paid work already has the code 210."]

  // The phrase is still being typed when Save is pressed.
  tab.type("Code", " 070 ")
  tab.type("Phrases", "sang")
  tab.click("Save")
  expect bands(tab, "slots") == ["Singing 09:00–10:00"]
  expect tab.texts(css(".ranks .code")).last() == "070"
}

test "an edit counts only once it's saved" {
  tab = open_with("swam 9-10")
  tab.click("Edit Exercise")
  tab.type("Name", "Sport")
  tab.click("Cancel")
  tab.click("Edit Exercise")
  expect tab.value("Name") == "Exercise"
  tab.type("Name", "Sport")
  tab.click("Save")
  expect bands(tab, "slots") == ["Sport 09:00–10:00"]
}

test "deleting an activity leaves its time unknown, and the others as they were" {
  tab = open_with("lunch 12-1, swam 1-2")
  tab.click("Edit Eating")
  tab.click("Delete activity")
  expect bands(tab, "slots") == ["Exercise 13:00–14:00"]
  tab.click("Undo")
  expect bands(tab, "slots") == ["Eating 12:00–13:00", "Exercise 13:00–14:00"]
}

test "a loaded codebook takes over, and a bad one changes nothing" {
  tab = open_with("swam 9-10")
  tab.add_file("bad.csv", "text/csv", "code,name\n1,a\n1,b".bytes)
  tab.type(css(".file input"), "bad.csv")
  expect tab.is_visible("The codebook wasn’t loaded. The code 1 is used twice.")
  expect bands(tab, "slots") == ["Exercise 09:00–10:00"]

  tab.add_file("ours.csv", "text/csv", "code,name,phrases\n06,Water sports,swam;rowed".bytes)
  tab.type(css(".file input"), "ours.csv")
  expect bands(tab, "slots") == ["Water sports 09:00–10:00"]
  tab.click("Download codebook")
  expect csv.rows(tab.downloads()[0].text(), ',')[1]
    == ["06", "Water sports", "midnight", "swam; rowed", "", ""]
}
