import ../coding/phrases { Phrasebook }
import ../diary { Settings, code_diary }
import ../diary_helpers { first_codebook, typical, typical_but }

// What's said of each entry.
fn said(text: Str, phrases: Phrasebook = typical, stretches_ends: Bool = false) -> List<Text> {
  coded = code_diary(text, phrases, Settings { stretches_ends })
  List.filled_by(coded.entries.size, entry => {
    assumptions(coded, entry).map(it => it.reason.words(first_codebook)).join("; ")
  })
}

const held = "given its usual length of 30 min"
const fitted = "fitted around another’s usual length"

test "a usual length is named only where it shortened an entry" {
  expect said("Shower at 7, breakfast, bus, work 9-5") == [held, held, fitted, ""]
  expect said("Shower at 7, breakfast, bus, work 8:30-5") == ["", "", "", ""]
}

test "an interruption's usual length is named, even if it was cut" {
  expect said("Worked 9-5, tea at 4, home at 5:40") == ["", held, fitted]
  expect said("Worked 9-5, tea at 4:50, bus 6-7") == ["", "{held}, cut at the next time", ""]
}

test "an own limit is named where it allowed more than the slider's, or ruled an entry out" {
  expect said("Up at 8, read 8-9") == ["", ""]
  expect said("Up at 9, read 9-10") == ["allowed by Sleep’s own limit of 10 h", ""]
  expect said("TV at 6pm, read 8pm-9pm", typical_but("820", limit: 60))
    == ["ruled out by TV & screens’ own limit of 1 h", ""]
  expect said("Dinner at 6pm, TV, bed") == ["", "", ""]
}

test "an own limit is named where it joined or parted a start and an end" {
  expect said("Went to the office at 8:40, worked until 5")
    == ["allowed by Paid work’s own limit of 10 h"]
  expect said("Went to the office at 8:40, worked until 12") == [""]
  expect said("At 7 had breakfast and read until 9", typical_but("120", usual: 30, limit: 60))[1]
    == "parted from its other half by Eating’s own limit of 1 h; {fitted}"
}

test "an own limit is named where it alone kept an end from stretching" {
  (text, phrases) = ("TV 6pm-7pm, read 9pm-4am", typical_but("820", limit: 60))
  expect said(text, phrases, stretches_ends: true)[0]
    == "kept from stretching by TV & screens’ own limit of 1 h"
  expect said(text, phrases) == ["", ""]
  expect said("TV 9am-10am, read 9pm-4am", phrases, stretches_ends: true) == ["", ""]
}
