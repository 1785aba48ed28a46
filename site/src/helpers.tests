import ./town { Town }
import ./word { Word }

pub fn word(text: Str) -> Word { Word.parse(text) else panic("that isn't four letters") }

pub fn words(text: Str) -> List<Word> { text.words().list().map(each_word => word(each_word)) }

pub fn spelled(words: [Word]) -> Text { words.map(word => word.text()).join(" ") }

// The first two words are the ground floors, and each of the rest is built by whoever's turn it is.
pub fn town_after(text: Str) -> Town {
  played = words(text)
  var town = Town(played[0], played[1])
  for next in played[2..] { town.build(town.turn else panic("the game is over"), next) }
  town
}
