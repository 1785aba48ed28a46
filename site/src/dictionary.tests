import ./helpers { word }

test "the list is in order, and has no word twice" {
  expect all.size > 2500
  for index in 1..all.size { expect all[index - 1].text() < all[index].text() }
}

test "the list has ordinary words, and no abbreviations" {
  expect all.has(word(each("ABED", "CAKE", "TOES", "ZOOS")))
  expect not all.has(word(each("BLVD", "HTML", "XXIV")))
}
