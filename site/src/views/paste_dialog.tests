import test_tabs { css, open_tab, role }
import ../page_helpers { bands, open_with, titles }

with test_tabs

test "pasted diaries take the samples' place, and Undo brings those back" {
  tab = open_with("Ana: swam 9-10\nBo: ran 7-8")
  expect titles(tab) == ["Ana", "Bo"] and bands(tab, "slots") == ["Exercise 09:00–10:00"]
  tab.click("Undo")
  expect titles(tab).size == 6
}

test "an edited sample is kept, and so are the others if the box is cleared" {
  tab = open_tab("/")
  tab.type("Diary name", "Mine")
  tab.click("Paste diaries")
  tab.type("Diaries to add", "swam 9-10, ate")
  expect tab.texts(css(".preview strong")) == ["No name"]
    and tab.texts(css(".preview small")) == ["2 entries"]
  tab.click("Remove the 5 samples")
  tab.click("Add 1 diary")
  expect titles(tab).size == 7 and tab.value("Diary") == "swam 9-10, ate"

  tab.click("Paste diaries")
  expect tab.is_disabled("Add 0 diaries")
  tab.type("Diaries to add", "Cy: ran")
  tab.click("Add 1 diary")
  expect titles(tab) == ["Mine", "Diary 7", "Cy"]
}

test "closing the dialog adds nothing and loses nothing" {
  tab = open_tab("/")
  tab.click("Paste diaries")
  tab.type("Diaries to add", "swam 9-10")
  tab.press("escape")
  expect titles(tab).size == 6
  tab.click("Paste diaries")
  expect tab.value("Diaries to add") == "swam 9-10"
}

test "text files are read in, and others are refused" {
  tab = open_tab("/")
  tab.click("Paste diaries")
  tab.add_file("ana.txt", "text/plain", "\u{feff}# Ana\nswam".bytes)
  tab.add_file("photo.jpg", "image/jpeg", [255, 216, 255])
  tab.drop_files("Diaries to add", ["ana.txt", "photo.jpg"])
  expect tab.value("Diaries to add") == "# Ana\nswam"
  expect tab.has_text(css("dialog .alert"), "photo.jpg isn’t a plain text file.")
}

test "a file with no heading isn't added to the diary in the file before it" {
  tab = open_tab("/")
  tab.click("Paste diaries")
  tab.add_file("ana.txt", "text/plain", "# Ana\nswam 9-10".bytes)
  tab.add_file("bo.txt", "text/plain", "ran 7-8".bytes)
  tab.drop_files("Diaries to add", ["ana.txt", "bo.txt"])
  expect tab.texts(css(".preview strong")) == ["Ana", "No name"]
}

const labels_box = "Every label before a colon is a name"
const header_box = "Skip the header row"

test "with the first box ticked, any label begins a diary" {
  tab = open_tab("/")
  tab.click("Paste diaries")
  tab.paste(
    "Diaries to add",
    "1001: up at 7, breakfast 7:30-8\n1002: work 9-5\nMrs Cook: TV 8pm-10pm",
  )
  expect tab.is_visible("Add 1 diary")
  tab.click(labels_box)
  expect tab.texts(css(".preview strong")) == ["1001", "1002", "Mrs Cook"]
  tab.click("Add 3 diaries")
  expect bands(tab, "slots")
    == ["Sleep 04:00–07:00", "Washing & dressing 07:00–07:30", "Eating 07:30–08:00"]
  tab.click("1002")
  expect bands(tab, "slots") == ["Paid work 09:00–17:00"]
  tab.click("Mrs Cook")
  expect bands(tab, "slots") == ["TV & screens 20:00–22:00"]
}

test "with the second box ticked, a header row isn't a diary" {
  tab = open_tab("/")
  tab.click("Paste diaries")
  tab.paste("Diaries to add", "id\tdiary\nR1\twork 9-5\nR2\tTV 8pm-10pm")
  expect tab.texts(css(".preview strong")) == ["id", "R1", "R2"]
  tab.click(header_box)
  expect tab.texts(css(".preview strong")) == ["R1", "R2"]
  tab.click("Add 2 diaries")
  expect titles(tab) == ["R1", "R2"] and bands(tab, "slots") == ["Paid work 09:00–17:00"]
}

test "opened files follow the boxes, whether those are ticked before or after" {
  tab = open_tab("/")
  tab.click("Paste diaries")
  tab.add_file("rows.tsv", "text/plain", "id\tdiary\nR1\twork 9-5".bytes)
  tab.add_file("lines.txt", "text/plain", "\nWave 3\n1001: swam 9-10\n1002: ran 7-8".bytes)
  (before, after) = each((labels_box, header_box), (header_box, labels_box))
  tab.click(before)
  tab.drop_files("Diaries to add", ["rows.tsv", "lines.txt"])
  tab.click(after)
  expect tab.texts(css(".preview strong")) == ["R1", "1001", "1002"]

  tab.type("Diaries to add", tab.value("Diaries to add") + "\n1003: read 8-9")
  tab.click("Add 4 diaries")
  expect titles(tab) == ["R1", "1001", "1002", "1003"]
}

test "both boxes are off each time that the dialog opens" {
  tab = open_tab("/")
  tab.click("Paste diaries")
  tab.type("Diaries to add", "Wave 3\n1001: swam 9-10")
  for box in [labels_box, header_box] { tab.click(box) }
  tab.click(each("Cancel", "Add 1 diary"))
  tab.click("Paste diaries")
  expect not tab.is_checked(labels_box) and not tab.is_checked(header_box)
}
