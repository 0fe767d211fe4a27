import ../coding/starter { starter_codebook }

const phrasebook = starter_codebook().phrasebook()

fn split(pasted: Str) -> List<Text> {
  split_diaries(pasted, phrasebook).map(account => "{account.name} = {account.text}")
}

test "blank lines separate diaries, and a short first line names one" {
  expect split("up at 7\nbus at 8\n\n\nRespondent 1042\r\nswam 9-10\r\n")
    == [" = up at 7\nbus at 8", "Respondent 1042 = swam 9-10"]
}

test "under headings, a diary can have paragraphs" {
  expect split("# Ana\nup at 7\n\nbed at 11\n## Bo\nswam")
    == ["Ana = up at 7\nbed at 11", "Bo = swam"]
  expect split("Ana: up at 7\nBo:\nEvening: swam") == ["Ana = up at 7", "Bo = Evening: swam"]
}

test "times and activities before a colon aren't names" {
  expect split("07:00: tea\nLunch: 1pm\n3pm: nap") == [" = 07:00: tea\nLunch: 1pm\n3pm: nap"]
}

test "a spreadsheet's rows are grouped by their first column" {
  expect split("1001\tup at 7\n1002\t\"swam,\nran\"\n1001\tbus at 8\n")
    == ["1001 = up at 7\nbus at 8", "1002 = swam,\nran"]
  expect split("Ana\t07:00\t07:30\ttea") == ["Ana = 07:00-07:30 tea"]
  expect split("07:00\ttea\n08:00\tbus") == [" = 07:00\ttea\n08:00\tbus"]
}

test "blank text has no diaries" { expect split(each("", " \n\n", "\t")) == [] }

test "any text can be split" (pasted: Text) { expect split(pasted).size <= pasted.size }
