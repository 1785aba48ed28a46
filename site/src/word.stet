// Four-letter words, and the rule for which of them may stand on which.

import json { Json }

pub const width = 4

pub type Letter = u8 where 'A' <= it <= 'Z'
pub data Word { letters: [Letter; 4] }
Word is Json

// Reads four letters in either case. The word needn't be in the dictionary.
pub fn Word.parse(text: Str) -> Word? {
  capitals = text.upper_ascii()
  [a, b, c, d] = capitals.bytes else return none
  Word { letters: [try Letter.of(a), try Letter.of(b), try Letter.of(c), try Letter.of(d)] }
}

pub fn Word.text(self) -> Text {
  var text = ""
  for letter in @letters { text.push(letter) }
  text
}

// Whether `above` may be built on this word.
pub fn Word.carries(self, above: Word) -> Bool {
  claim result
    == (self != above and every column in 0..width { @letters[column] <= above.letters[column] })

  @letters[0] <= above.letters[0]
    and @letters[1] <= above.letters[1]
    and @letters[2] <= above.letters[2]
    and @letters[3] <= above.letters[3]
    and @weight() < above.weight()
}

// A word weighs more than any word that carries it, so sorting by weight puts lower floors first.
pub fn Word.weight(self) -> Int { Int(@letters[0]) + @letters[1] + @letters[2] + @letters[3] }
