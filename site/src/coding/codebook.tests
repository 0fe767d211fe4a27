fn sample() -> Codebook {
  var codebook = Codebook()
  codebook.save(Activity { code: "1", name: "Eating", color: :orange, phrases: ["tea"] })
  codebook.save(Activity { code: "2", name: "Work", color: :blue, phrases: ["meetings", "work"] })
  codebook.save(Activity { code: "3", name: "Friends", color: :teal })
  codebook
}

fn codes(codebook: Codebook) -> Text { codebook.activities.map(it => "{it.code}").join("") }

test "a code that's in use is refused" {
  var codebook = sample()
  expect not codebook.save(Activity { code: "2", name: "Other", color: :red })
  expect not codebook.save(Activity { code: "2", name: "Eating", color: :red }, replacing: "1")
  expect codebook == sample()
}

test "an activity keeps its priority when its code changes" {
  var codebook = sample()
  expect codebook.save(Activity { code: "7", name: "Work", color: :blue }, replacing: "2")
  expect codes(codebook) == "173"
}

test "an activity moves up, down and out" {
  var codebook = sample()
  codebook.move("3", "1")
  expect codes(codebook) == "312"
  codebook.move("3", "2")
  expect codes(codebook) == "132"
  codebook.move("1", none)
  expect codes(codebook) == "321"
  codebook.remove("2")
  expect codes(codebook) == "31"
}

test "mapping a phrase takes it from the activity that had it" {
  var codebook = sample()
  codebook.map_phrase("Meeting", "3")
  expect codebook.activities.map(it => it.phrases) == [["tea"], ["work"], ["Meeting"]]
}

test "the code for unknown can't be given to an activity" {
  expect Code.of("999") is none and Code.of("") is none and Code.of("1,2") is none
  expect Code.of("010101") is not none
}

test "typical timings go to whichever codes have their phrases, and replace nothing" {
  var codebook = Codebook()
  codebook.save(Activity { code: "1", name: "Food", color: :red, phrases: ["cook", "ate"] })
  codebook.save(Activity { code: "2", name: "Job", color: :red, phrases: ["work"], gap_limit: 0 })
  codebook.save(Activity { code: "110", name: "Sleep", color: :red, phrases: ["bed"] })
  codebook.use_typical_timings()
  expect codebook.activities.map(it => (it.usual_minutes, it.gap_limit))
    == [(30, none), (none, 0), (none, none)]
}
