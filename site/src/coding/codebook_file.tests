import ../diary_helpers { first_codebook }

test "a codebook reads back as it was written" {
  var codebook = copy first_codebook
  codebook.save(Activity { code: "007", name: "=Spying, \"mostly\"", color: :slate })
  codebook.save(Activity { code: "8", name: "A", color: :red, usual_minutes: 720, gap_limit: 0 })
  expect read_codebook(write_codebook(codebook)) == Loaded { codebook }
}

test "a bare list of codes and names is enough" {
  activities = read_codebook("Name;Code\nSleep;011\n;\nEating;021\n").codebook.activities
  expect activities.map(it => "{it.code} {it.name}") == ["011 Sleep", "021 Eating"]
}

test "a file that isn't a codebook is refused" {
  expect read_codebook(
    each("", "code,name\n", "a,b\n1,2", "code,name\n999,x", "code,name\n1,\"x")
  ) fails Unreadable { .. }
  expect read_codebook("code,name\n1,a\n1,b") fails Unreadable {
    reason: "The code 1 is used twice.",
  }
}

test "a missing or empty usual length or gap limit means none" {
  text = each("code,name\n1,a", "code,name,usual_minutes,gap_limit\n1,a{each("", ",,", ", , ")}")
  expect read_codebook(text).codebook.activities.map(it => (it.usual_minutes, it.gap_limit))
    == [(none, none)]
}

test "a bad usual length or gap limit is refused, with its code" {
  start = "code,name,usual_minutes,gap_limit\n110,Sleep,,600\n120,Eating"
  expect read_codebook("{start},{each("0", "721", "1.5", "half")},") fails Unreadable {
    reason: "The usual_minutes of code 120 must be a whole number of minutes from 1 to 720, or empty.",
  }

  expect read_codebook("{start},30,{each("-1", "721")}") fails Unreadable {
    reason: "The gap_limit of code 120 must be a whole number of minutes from 0 to 720, or empty.",
  }
}
