import ./helpers { town_after, word }

fn idea(text: Str, room: Int, denied: Int) -> Idea { Idea { word: word(text), room, denied } }

test "between words with the same room, every rival takes the one that hurts" {
  ideas = [idea("LAKE", 9, 0), idea("MAKE", 9, 1), idea("RAKE", 9, 0)]
  for rival in Rival.all { expect rival.favorite(ideas) == ideas[1] }
}

test "a spiteful rival gives up one floor to deny you one, but never two" {
  (tall, mean, rash) = (idea("LAKE", 9, 0), idea("MAKE", 8, 1), idea("RAKE", 7, 1))
  expect Rival.dovecote.favorite([mean, tall]) == tall
  expect Rival.belfry.favorite([tall, mean]) == mean
  expect Rival.spire.favorite([tall, mean]) == mean
  expect Rival.spire.favorite([rash, tall]) == tall
}

test "each idea has the room and the denial that building it would really bring" {
  town = town_after(each("CAKE BALD HOOP", "CAKE BALD FOOT FOOL GOUT", "CAKE BALD LIPS KIPS LOPS"))
  top = town.player.top()
  ideas = Rival.spire.think(town, 1)
  expect ideas.size == town.choices(:rival).size and ideas.any(idea => idea.denied > 0)
  for idea in ideas {
    var next = copy town
    next.build(:rival, idea.word)
    expect idea.room == chain.room(idea.word, next.choices(:rival))
    expect idea.denied
      == chain.room(top, town.choices(:player)) - chain.room(top, next.choices(:player))
  }
}

test "even the gentlest rival notices every word that would hurt" (seed: Int) {
  town = town_after("CAKE BALD JAZZ")
  expect Rival.dovecote.think(town, seed).has(idea("RAZZ", 0, 1))
}

test "there's nothing to deny a tower that has topped out" {
  var town = town_after("CAKE BALD LIPS KIPS")
  town.top_out()
  expect Rival.spire.think(town, 1).all(idea => idea.denied == 0)
}

test "left alone, the Grand Spire builds as high as can be built" {
  var town = town_after("FUZZ ACES")
  while Rival.spire.choose(town, 7) is some(idea) { town.build(:rival, idea.word) }
  expect town.is_finished() and town.rival.height() == 25
}
