import ./starter { starter_codebook }

test "a codebook reads back as it was written" {
  var codebook = starter_codebook()
  codebook.save(Activity { code: "007", name: "=Spying, \"mostly\"", color: :slate })
  expect read_codebook(write_codebook(codebook)) == codebook
}

test "a bare list of codes and names is enough" {
  activities = read_codebook("Name;Code\nSleep;011\n;\nEating;021\n").activities
  expect activities.map(it => "{it.code} {it.name}") == ["011 Sleep", "021 Eating"]
}

test "a file that isn't a codebook is refused" {
  expect read_codebook(
    each("", "code,name\n", "a,b\n1,2", "code,name\n999,x", "code,name\n1,\"x")
  ) fails Unreadable { .. }
  expect read_codebook("code,name\n1,a\n1,b") fails Unreadable {
    reason: "The code 1 is used twice.",
  }
}
