import ../diary_helpers { day_of }

test "no phrase or code in the starter's list is shadowed by another" {
  codebook = starter_codebook()
  expect codebook.activities == activities

  book = codebook.phrasebook()
  for rank, listed in activities {
    for phrase in listed.phrases { expect book.find(phrase)?.activity == rank }
  }
}

test "taking care of someone isn't going by car" {
  expect day_of("Car to work 8-9, took care of the baby 9-10, cared for Mum 10-11, baking 11-12")
    == [
      "04:00 Unknown",
      "08:00 Travel",
      "09:00 Childcare",
      "10:00 Caring for adults",
      "11:00 Cooking",
      "12:00 Unknown",
    ]
}
