import test_tabs
import ../page_helpers { download_rows, open_with }

with test_tabs

fn exported(title: Str) -> List<List<Text>> {
  tab = open_with("""
    # Ana, "Tue"
    slept 4am to 7:03, cooked 7:03-7:24 while minding the baby and listening to music, worked 7:24am-4am
    # =Bo
    swam 3:40am-4am
    """)
  tab.click("Report & export")
  download_rows(tab, title)
}

fn as_lines(rows: [List<Text>]) -> List<Text> { rows.map(row => row.join(";")) }

test "a sequence has 144 main codes and 144 secondary ones" {
  rows = exported("Sequences")
  expect rows.map(row => row.size) == [290, 290, 290]
  expect [0, 1, 2, 145, 146, 289].map(column => rows[0][column])
    == ["diary", "name", "main_0400", "main_0350", "secondary_0400", "secondary_0350"]
  expect rows[1][..2] == ["7", `Ana, "Tue"`]
  expect rows[1][2..146].join("") == "110".repeat(18) + "310".repeat(2) + "210".repeat(124)
  expect rows[1][146..].join(";") == ";".repeat(18) + "380|830;".repeat(3) + ";".repeat(122)
  expect rows[2][1..146].join("") == "'=Bo" + "999".repeat(142) + "610610"
}

test "there's a row for each slot" {
  rows = as_lines(exported("Slots"))
  expect rows.size == 1 + 288 and rows[0] == "diary;name;slot;start;main;main_name;secondary;source"
  expect rows[19] == `7;Ana, "Tue";19;07:00;310;Cooking;380|830;stated`
  expect rows[288] == "8;'=Bo;144;03:50;610;Exercise;;stated"
}

test "an episode ends when the main or the secondary activity changes" {
  expect as_lines(exported("Episodes")) == [
    "diary;name;start;end;minutes;main;main_name;secondary",
    `7;Ana, "Tue";04:00;07:00;180;110;Sleep;`,
    `7;Ana, "Tue";07:00;07:20;20;310;Cooking;380|830`,
    `7;Ana, "Tue";07:20;07:30;10;210;Paid work;380|830`,
    `7;Ana, "Tue";07:30;04:00;1230;210;Paid work;`,
    "8;'=Bo;04:00;03:40;1420;999;Unknown;",
    "8;'=Bo;03:40;04:00;20;610;Exercise;",
  ]
}

test "the rounding report has the totals, and then each diary" {
  rows = as_lines(exported("Rounding report"))
  expect rows.size == 1 + 7 + 5 + 2
  expect rows[..4] == [
    "diary;name;code;activity;before;gained;lost;in_slots;net_change;secondary_before;secondary_in_slots",
    "all;All diaries;310;Cooking;21;3;4;20;-1;0;0",
    "all;All diaries;380;Childcare;0;0;0;0;0;21;30",
    "all;All diaries;210;Paid work;1236;4;0;1240;4;0;0",
  ]
  expect rows.last() == "8;'=Bo;999;Unknown;1420;0;0;1420;0;0;0"
}

test "an export's times follow the day's start" {
  tab = open_with("swam 9-10")
  tab.type("Days start at", "00:00")
  tab.click("Report & export")
  rows = as_lines(download_rows(tab, "Slots"))
  expect rows[55] == "7;Diary 7;55;09:00;610;Exercise;;stated"
}

test "a slot is stated if at least half of its main activity's minutes were" {
  (end, stated) = each(("7:35", 4), ("7:34", 3))
  tab = open_with("Breakfast 7-{end}, bus at 8, work 9-5")
  tab.click("Use typical timings")
  tab.click("Stretch stated ends")
  tab.click("Report & export")
  sources = download_rows(tab, "Slots")[1..].map(row => row[7])
  expect sources.chunks_by(it => it).list().map(run => "{run.size} {run[0]}")
    == ["18 ", "{stated} stated", "{12 - stated} inferred", "48 stated", "66 "]
}
