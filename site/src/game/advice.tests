import ../helpers { town_after, word }

test "a word's waste is the room that it throws away" {
  var game = Game { rival: :dovecote, seed: 0, town: town_after("ACES BALD") }
  expect game.waste(word("BEES")) == 0
  expect game.room_after(word("FOES")) == 18 and game.waste(word("FOES")) == 5
  game.build(word("FOES"))
  expect game.wasted == 5 and game.room(:player) == 18
}
