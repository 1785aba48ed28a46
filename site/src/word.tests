import ./helpers { word }

test "a word is four letters, in either case" {
  expect Word.parse("cAkE")?.text() == "CAKE"
  expect Word.parse(each("", "cak", "cakes", "ca e", "c4ke", "caé", "ca[e", "ca@e")) is none
}

test "a word carries one whose letters are all the same or later" {
  expect word("CAKE").carries(word("LAKE"))
  expect word("CAKE").carries(word("DOLL"))
  expect not word("CAKE").carries(word("CAKE"))
}

test "one earlier letter is too many, in any column" {
  expect not word("MMMM").carries(word(each("LZZZ", "ZLZZ", "ZZLZ", "ZZZL")))
}
