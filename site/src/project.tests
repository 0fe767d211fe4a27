test "a project reads back as it was saved, after any changes" (changes: List<Change>) {
  var project = sample_project()
  for change in changes { project.apply(change) }
  expect json.decode<Project>(json.encode(project)) == project
}

test "a saved project in which two activities share a code is refused" {
  saved = json.encode(sample_project())
  expect json.try_decode<Project>(saved.replace(`"310"`, `"311"`)) is not none
  expect json.try_decode<Project>(saved.replace(`"310"`, `"120"`)) is none
}

test "a project that was saved before activities had timings opens with none" {
  saved = `{"codebook":{"activities":[{"code":"120","name":"Eating","color":"red","phrases":[]}]}}`
  expect json.decode<Project>(saved).codebook.activities
    == [Activity { code: "120", name: "Eating", color: :red, usual_minutes: none, gap_limit: none }]
}

test "small holes are left open in a new project, and in one saved before they could be closed" {
  expect not sample_project().settings.closes_holes
  settings = `{"gap_limit":60,"stretches_ends":true,"start_hour":5}`
  saved = `{"codebook":{"activities":[]},"settings":` + settings + `}`
  expect json.decode<Project>(saved).settings
    == Settings { gap_limit: 60, stretches_ends: true, start_hour: 5, closes_holes: false }
}
