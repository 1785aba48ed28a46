// The built-in list of words.
import ./word { Word }

const listing: Str = embed "words.txt"

pub const all: List<Word> = listing.words().list().map(text => {
  Word.parse(text) else panic("words.txt may only have words of four letters")
})
