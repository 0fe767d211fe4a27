test "no phrase or code in the starter's list is shadowed by another" {
  codebook = starter_codebook()
  expect codebook.activities == activities

  book = codebook.phrasebook()
  for rank, listed in activities {
    for phrase in listed.phrases { expect book.find(phrase)?.activity == rank }
  }
}
