import csv
import test_tabs { BrowserTab, css, wait }
import ../page_helpers { bands, download_rows, download_text, open_with }

with test_tabs

fn problem(tab: BrowserTab) -> List<Text> { tab.texts(css("dialog .alert")) }

test "moving an activity up changes which one wins an overlap" {
  tab = open_with("worked 9-11, read 10-12")
  expect bands(tab, "slots") == ["Paid work 09:00–11:00", "Reading & hobbies 11:00–12:00"]
  expect bands(tab, "slots", "secondary") == ["Reading & hobbies 10:00–11:00"]

  tab.drag("Edit Reading & hobbies", "Edit Travel")
  expect bands(tab, "slots") == ["Paid work 09:00–10:00", "Reading & hobbies 10:00–12:00"]
  expect bands(tab, "slots", "secondary") == ["Paid work 10:00–11:00"]
}

test "a new activity needs a name and a free code, and then its phrases are found" {
  tab = open_with("sang 9-10")
  tab.click("New activity")
  tab.click("Save")
  expect problem(tab) == ["Give the activity a name."]
  tab.type("Name", "Singing")
  expect problem(tab) == ["A code is one to eight digits, letters or points."]
  tab.type("Code", "999")
  expect problem(tab) == ["999 is kept for unknown slots."]
  tab.type("Code", "210")
  tab.click("Save")
  expect problem(tab) == ["Paid work already has the code 210."]

  // The phrase is still being typed when Save is pressed.
  tab.type("Code", " 070 ")
  tab.type("Phrases", "sang")
  tab.click("Save")
  expect bands(tab, "slots") == ["Singing 09:00–10:00"]
  expect tab.texts(css(".ranks .code")).last() == "070"
}

test "an edit counts only once it's saved" {
  tab = open_with("swam 9-10")
  tab.click("Edit Exercise")
  tab.type("Name", "Sport")
  tab.click("Cancel")
  tab.click("Edit Exercise")
  expect tab.value("Name") == "Exercise"
  tab.type("Name", "Sport")
  tab.click("Save")
  expect bands(tab, "slots") == ["Sport 09:00–10:00"]
}

test "deleting an activity leaves its time unknown, and the others as they were" {
  tab = open_with("lunch 12-1, swam 1-2")
  tab.click("Edit Eating")
  tab.click("Delete activity")
  expect bands(tab, "slots") == ["Exercise 13:00–14:00"]
  tab.click("Undo")
  expect bands(tab, "slots") == ["Eating 12:00–13:00", "Exercise 13:00–14:00"]
}

test "a loaded codebook takes over, and a bad one changes nothing" {
  tab = open_with("swam 9-10")
  tab.add_file("bad.csv", "text/csv", "code,name\n1,a\n1,b".bytes)
  tab.type(css(".file input"), "bad.csv")
  expect tab.is_visible("The codebook wasn’t loaded. The code 1 is used twice.")
  expect bands(tab, "slots") == ["Exercise 09:00–10:00"]

  tab.add_file("ours.csv", "text/csv", "code,name,phrases\n06,Water sports,swam;rowed".bytes)
  tab.type(css(".file input"), "ours.csv")
  expect bands(tab, "slots") == ["Water sports 09:00–10:00"]
  expect download_rows(tab, "codebook")[1]
    == ["06", "Water sports", "midnight", "swam; rowed", "", ""]
}

test "a codebook that isn't in UTF-8 is refused, and changes nothing" {
  tab = open_with("swam 9-10")
  tab.add_file("utf16.csv", "text/csv", [0xFF, 0xFE, 0x63, 0x00])
  tab.type(css(".file input"), "utf16.csv")
  expect tab.is_visible("The codebook wasn’t loaded. Save it as CSV in UTF-8.")
  expect bands(tab, "slots") == ["Exercise 09:00–10:00"]
}

fn load_rows(tab: BrowserTab, rows: Str) {
  tab.add_file("ours.csv", "text/csv", "code,name,phrases\n{rows}".bytes)
  tab.type(css(".file input"), "ours.csv")
}

test "a codebook keeps both \"car\" and \"care\"" {
  tab = open_with("Car to work 8-9, took care of the baby 9-10, cared for Mum 10-11, baking 11-12")
  load_rows(tab, "1,Driving,car\n2,Caring,care")
  expect bands(tab, "slots") == ["Driving 08:00–09:00", "Caring 09:00–11:00"]
  expect not tab.screen().contains("dropped")
}

test "a phrase that's dropped from a codebook as a double is named, until that's dismissed" {
  tab = open_with("shopped 9-10")
  load_rows(tab, "1,Errands,shop;bank\n2,Leisure,shopping")
  expect bands(tab, "slots") == ["Leisure 09:00–10:00"]
  wait(1m)
  expect tab.screen().contains("“shop” was dropped from Errands, since Leisure has “shopping”.")
}

test "each phrase of a codebook is either kept where it was, or named as dropped" {
  set_time_limit(2m)
  tab = open_with("swam 9-10")
  listed: List<List<Text>> = each(
    [["plan", "Shop", "shops"], ["plane", "the shop"], ["shopping", "planned"]],
    [["walk the dog", "tea"], ["tea"], ["walked my dogs", "walk"]],
  )

  load_rows(tab, List.filled_by(3, at => "{at},A{at},{listed[at].join(";")}").join("\n"))
  rows = download_rows(tab, "codebook")
  for at, phrases in listed {
    for phrase in phrases {
      is_kept = rows[at + 1][3].split_text("; ").has(phrase)
      expect is_kept != tab.screen().contains("“{phrase}” was dropped from A{at}")
    }
  }
}

// The names and timings of the activities that have any.
fn timings(tab: BrowserTab) -> List<Text> {
  tab.texts(css(".ranks .words:has(.timings) > *")).chunks(2).list().map(it => it.join(": "))
}

const typical: List<Text> = [
  "Eating: usually 30 min", "Washing & dressing: usually 30 min", "Cooking: usually 1 h",
  "Paid work: gap limit 10 h", "Sleep: gap limit 10 h",
]

test "typical timings are filled in as one step" {
  tab = open_with("swam 9-10")
  expect timings(tab) == []
  tab.click("Use typical timings")
  tab.click("Use typical timings")
  expect timings(tab) == typical
  tab.click("Undo")
  expect timings(tab) == [] and tab.value("Diary") == "swam 9-10"
}

test "typical timings leave what the coder set, and all are there after a reload" {
  tab = open_with("swam 9-10")
  tab.click("Edit Eating")
  tab.type("Usual length", "45")
  tab.click("Save")
  tab.click("Use typical timings")
  tab.reload()
  expect timings(tab) == ["Eating: usually 45 min"] + typical[1..]
}

test "the dialog refuses a bad timing with its reason, and an empty one is none" {
  tab = open_with("swam 9-10")
  tab.click("Edit Exercise")
  tab.type("Own gap limit", "0")
  for bad in ["0", "721", "1.5", "half"] {
    tab.type("Usual length", bad)
    tab.click("Save")
    expect problem(tab)
      == ["The usual length must be a whole number of minutes from 1 to 720, or empty."]
  }

  tab.type("Usual length", "90")
  for bad in ["-1", "721"] {
    tab.type("Own gap limit", bad)
    tab.click("Save")
    expect problem(tab)
      == ["The own gap limit must be a whole number of minutes from 0 to 720, or empty."]
  }

  expect timings(tab) == []
  tab.type("Own gap limit", "0")
  tab.click("Save")
  expect timings(tab) == ["Exercise: usually 1 h 30 min, gap limit 0 min"]

  tab.click("Edit Exercise")
  expect tab.value("Usual length") == "90" and tab.value("Own gap limit") == "0"
  tab.type("Usual length", "")
  tab.click("Save")
  expect timings(tab) == ["Exercise: gap limit 0 min"]
}

test "the codebook's file carries the timings, and one with a bad timing changes nothing" {
  tab = open_with("swam 9-10")
  tab.click("Use typical timings")
  text = download_text(tab, "codebook")
  rows = csv.rows(text, ',').map(row => "{row[0]}|{row[4]}|{row[5]}")
  expect rows[0] == "code|usual_minutes|gap_limit" and rows.has("120|30|") and rows.has("110||600")

  tab.click("Undo")
  tab.add_file("ours.csv", "text/csv", text.bytes)
  tab.type(css(".file input"), "ours.csv")
  expect timings(tab) == typical

  tab.add_file("bad.csv", "text/csv", "code,name,gap_limit\n120,Eating,721".bytes)
  tab.type(css(".file input"), "bad.csv")
  expect tab.screen().contains("The gap_limit of code 120 must be") and timings(tab) == typical
}
