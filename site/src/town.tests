import json
import ./helpers { spelled, town_after, word, words }

test "the sides build in turn, starting with the player" {
  var town = town_after("CAKE BALD")
  expect town.build(:rival, word("BALL")) fails Refusal.out_of_turn
  town.build(:player, word("LAKE"))
  expect town.build(:player, word("MAKE")) fails Refusal.out_of_turn
  town.build(:rival, word("BALL"))
  expect spelled(town.player.floors) == "CAKE LAKE" and spelled(town.rival.floors) == "BALD BALL"
  expect town.turn == :player
}

test "a refusal says what's wrong with the word" {
  town = town_after("CAKE BALD LAKE MALL")
  expect town.refusal(:player, word("FAKE")) == :dips(0)
  expect town.refusal(:player, word("LAND")) == :dips(3)
  expect town.refusal(:player, word("LAKE")) == :taken(:player)
  expect town.refusal(:player, word("MALL")) == :taken(:rival)
  expect town.refusal(:player, word("ZZZZ")) == :unlisted
  expect town.refusal(:player, word("LAME")) is none
}

test "a tower on which nothing fits tops out, and the other builds on alone" {
  var town = town_after("CAKE BALD FUZZ")
  expect town.player.is_topped_out and not town.rival.is_topped_out
  town.build(:rival, word("BALL"))
  expect town.turn == :rival
  town.build(:rival, word("LYNX"))
  expect town.is_finished() and town.leader() == :rival
}

test "taking the last word that fits on the other tower finishes both" {
  var town = town_after("CAKE BALD JAZZ BALL")
  expect spelled(town.choices(:player)) == "RAZZ"
  town = town_after("CAKE BALD JAZZ RAZZ")
  expect town.is_finished() and town.leader() is none
}

test "the player can top out once, on their own turn" {
  var town = town_after("CAKE BALD LAKE")
  expect town.top_out() fails Refusal.out_of_turn
  town.build(:rival, word("BALL"))
  town.top_out()
  expect town.turn == :rival
  expect town.top_out() fails Refusal.out_of_turn
}

fn building(text: Str) -> Tower { Tower { floors: words(text) } }

fn topped(text: Str) -> Tower { Tower { floors: words(text), is_topped_out: true } }

// A saved town with none of a Town's rules, as someone might write it by hand.
data Forgery { player: Tower, rival: Tower, turn: Side? }
Forgery is Json

fn is_read(player: Tower, rival: Tower, turn: Side?) -> Bool {
  json.try_decode<Town>(json.encode(Forgery { player, rival, turn })) is not none
}

test "a saved town is read if a game could have led to it" {
  expect is_read(building("CAMP DAMP"), building("HALL HALT"), :player)
  expect is_read(building("CAMP DAMP"), building("HALL"), :rival)
  expect is_read(building("CAMP DAMP LAMP"), topped("HALL LYNX"), :player)
  expect is_read(topped("CAMP"), building("HALL HALT"), :rival)
  expect is_read(topped("CAMP DAMP"), topped("HALL LYNX"), none)
}

test "a saved town is refused if a tower is still building though no word fits on it" {
  expect not is_read(building("CAMP DAMP"), building("HALL LYNX"), each(Side.player, :rival))
  expect not is_read(building("CAMP FUZZ"), building("HALL"), each(Side.player, :rival))
  expect not is_read(topped("CAMP"), building("HALL LYNX"), :rival)

  // Only RAZZ fits on JAZZ, and the other tower has it.
  expect not is_read(building("CAKE JAZZ"), topped("BALD RAZZ"), :player)
}

test "a saved town is refused if the rival gave up, or a turn was skipped" {
  expect not is_read(building("CAMP DAMP"), topped("HALL HALT"), :player)
  expect not is_read(building("CAMP DAMP"), building("HALL"), :player)
  expect not is_read(building("CAMP DAMP"), building("HALL HALT"), :rival)
  expect not is_read(building("CAMP DAMP"), building("HALL HALT"), none)
  expect not is_read(topped("CAMP"), building("HALL"), :player)
}

test "a saved town is refused if a word dips, repeats or isn't listed" {
  floors = each("CAMP DAME", "CAMP CAMP", "CAMP HAMS", "CAMP DAMQ")
  expect not is_read(building(floors), building("HALL HAMS"), :player)
  expect not is_read(building("HALL HAMS"), building(floors), :player)
}

test "each move can be taken back, down to the ground floors" {
  // These end with the player stuck, with the rival stuck, and with one word that stops both.
  played =
    words(each("CAKE BALD FUZZ BALL LYNX", "CAMP HALL DAMP LYNX DAMS FUZZ", "CAKE BALD JAZZ RAZZ"))
  expect town_after(spelled(played[..2])).previous() is none
  for count in 2..played.size {
    expect town_after(spelled(played[..count + 1])).previous()
      == town_after(spelled(played[..count]))
  }
}

test "topping out can be taken back, even once the rival has taken the last word that fit" {
  before = town_after("CAKE BALD JAZZ BALL")
  var town = copy before
  town.top_out()
  expect town.previous() == before
  town.build(:rival, word("RAZZ"))
  expect town.previous()?.previous() == before
}

test "there's no going back from a saved town that no move could lead to" {
  forgery = each(
    Forgery { player: building("CAMP"), rival: topped("HALL HALT LYNX"), turn: :player },
    Forgery { player: topped("CAMP DAMP DAMS FUZZ"), rival: building("HALL"), turn: :rival },
  )
  expect json.decode<Town>(json.encode(forgery)).previous() is none
}
