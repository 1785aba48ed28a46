import ./helpers { spelled, town_after, word }

test "the sides build in turn, starting with the player" {
  var town = town_after("CAKE BALD")
  expect town.build(:rival, word("BALL")) fails Refusal.out_of_turn
  town.build(:player, word("LAKE"))
  expect town.build(:player, word("MAKE")) fails Refusal.out_of_turn
  town.build(:rival, word("BALL"))
  expect spelled(town.player.floors) == "CAKE LAKE" and spelled(town.rival.floors) == "BALD BALL"
  expect town.turn == :player
}

test "a refusal says what's wrong with the word" {
  town = town_after("CAKE BALD LAKE MALL")
  expect town.refusal(:player, word("FAKE")) == :dips(0)
  expect town.refusal(:player, word("LAND")) == :dips(3)
  expect town.refusal(:player, word("LAKE")) == :taken(:player)
  expect town.refusal(:player, word("MALL")) == :taken(:rival)
  expect town.refusal(:player, word("ZZZZ")) == :unlisted
  expect town.refusal(:player, word("LAME")) is none
}

test "a tower on which nothing fits tops out, and the other builds on alone" {
  var town = town_after("CAKE BALD FUZZ")
  expect town.player.is_topped_out and not town.rival.is_topped_out
  town.build(:rival, word("BALL"))
  expect town.turn == :rival
  town.build(:rival, word("LYNX"))
  expect town.is_finished() and town.leader() == :rival
}

test "taking the last word that fits on the other tower finishes both" {
  var town = town_after("CAKE BALD JAZZ BALL")
  expect spelled(town.choices(:player)) == "RAZZ"
  town = town_after("CAKE BALD JAZZ RAZZ")
  expect town.is_finished() and town.leader() is none
}

test "the player can top out once, on their own turn" {
  var town = town_after("CAKE BALD LAKE")
  expect town.top_out() fails Refusal.out_of_turn
  town.build(:rival, word("BALL"))
  town.top_out()
  expect town.turn == :rival
  expect town.top_out() fails Refusal.out_of_turn
}
