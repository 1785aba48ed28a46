import ../dictionary

test "every ground floor has the same room" {
  expect grounds.size == 53 and Set.of(grounds).size == 53
  for ground in grounds {
    expect dictionary.all.has(ground)
    expect 1 + chain.room(ground, dictionary.all) == dream_height
  }
}

test "both sides start with the same room" (seed: u32) {
  game = Game(:belfry, seed)
  expect game.room(:player) == 22 and game.room(:rival) == 22
  expect game.town.turn == :player
}

// So whichever two are dealt, neither has taken a word that the other could use.
test "no ground floor fits on another" {
  for lower in grounds { expect not grounds.any(upper => lower.carries(upper)) }
}

test "any ground floor may be dealt to either side" {
  var yours = Set<Word>(), theirs = Set<Word>()
  for seed in 0..500 {
    town = Game(:dovecote, u32(seed)).town
    yours.add(town.player.top())
    theirs.add(town.rival.top())
  }

  expect yours.size == grounds.size and theirs.size == grounds.size
}
