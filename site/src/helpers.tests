import ./game { Game, Move }
import ./town { Town }
import ./word { Word }

// Both towers have 13 floors, with PATS on the player's and MOPS on the rival's.
pub const race_to_pats = """
  CAMP HALL CAMS HELL CANS HELM CAPS HELP CARS HEMP CATS HEMS EATS HENS FATS KENS HATS KINS LATS
  KIPS MATS LIPS OATS LOPS PATS MOPS
  """

pub fn word(text: Str) -> Word { Word.parse(text) else panic("that isn't four letters") }

pub fn words(text: Str) -> List<Word> { text.words().list().map(each_word => word(each_word)) }

pub fn spelled(words: [Word]) -> Text { words.map(word => word.text()).join(" ") }

// The first two words are the ground floors, and each of the rest is built by whoever's turn it is.
pub fn town_after(text: Str) -> Town {
  played = words(text)
  var town = Town(played[0], played[1])
  for next in played[2..] { town.build(town.turn else panic("the game is over"), next) }
  town
}

// The next move of a game in which the player has a pick for each floor, and tops out when they've
// run out. Most picks are among the lightest words, so that the towers grow tall and compete.
pub fn any_move(game: Game, picks: [u16]) -> Move? {
  side = try game.town.turn
  if side == :rival { return :rival_builds }
  pick = Int(picks.get(game.town.player.height() - 1) else return :top_out)
  choices = game.town.choices(:player).sorted_by(choice => choice.weight())
  :build(choices[(if pick % 4 == 0 { pick / 4 } else { pick % 7 }) % choices.size])
}
