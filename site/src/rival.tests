import ./helpers { town_after, word }

fn idea(text: Str, room: Int, cost_to_player: Int) -> Idea {
  Idea { word: word(text), room, cost_to_player }
}

test "between words with the same room, every rival takes the one that hurts" {
  ideas = [idea("LAKE", 9, 0), idea("MAKE", 9, 1), idea("RAKE", 9, 0)]
  for rival in Rival.all { expect rival.favorite(ideas) == ideas[1] }
}

test "a spiteful rival gives up one floor to deny you one, but never two" {
  (tall, mean, rash) = (idea("LAKE", 9, 0), idea("MAKE", 8, 1), idea("RAKE", 7, 1))
  expect Rival.dovecote.favorite([mean, tall]) == tall
  expect Rival.belfry.favorite([tall, mean]) == mean
  expect Rival.spire.favorite([tall, mean]) == mean
  expect Rival.spire.favorite([rash, tall]) == tall
}

test "each idea has the room and the cost to the player that building it would really bring" {
  town = town_after(each("CAKE BALD HOOP", "CAKE BALD FOOT FOOL GOUT", "CAKE BALD LIPS KIPS LOPS"))
  top = town.player.top()
  ideas = Rival.spire.think(town, 1)
  expect ideas.size == town.choices(:rival).size and ideas.any(idea => idea.cost_to_player > 0)
  for idea in ideas {
    var next = copy town
    next.build(:rival, idea.word)
    expect idea.room == chain.room(idea.word, next.choices(:rival))
    expect idea.cost_to_player
      == chain.room(top, town.choices(:player)) - chain.room(top, next.choices(:player))
  }
}

test "even the gentlest rival notices every word that would hurt" (seed: Int) {
  town = town_after("CAKE BALD JAZZ")
  expect Rival.dovecote.think(town, seed).has(idea("RAZZ", 0, 1))
}

test "there's nothing to deny a tower that has topped out" {
  var town = town_after("CAKE BALD LIPS KIPS")
  town.top_out()
  expect Rival.spire.think(town, 1).all(idea => idea.cost_to_player == 0)
}

test "left alone, the Grand Spire builds as high as can be built" {
  var town = town_after("FUZZ ACES")
  while Rival.spire.choose(town, 7) is some(idea) { town.build(:rival, idea.word) }
  expect town.is_finished() and town.rival.height() == 25
}

test "each rival thinks of its own number of different words" (seed: Int) {
  // The player has topped out, so no word is noticed for the harm that it does.
  town = town_after("FUZZ CAMP")
  (rival, count) =
    each((Rival.dovecote, 9), (Rival.belfry, 45), (Rival.spire, town.choices(:rival).size))
  words = rival.think(town, seed).map(idea => idea.word)
  expect words.size == count and Set.of(words).size == count
}

test "when only a few words fit, every rival thinks of them all" (rival: Rival, seed: Int) {
  words = rival.think(town_after("FUZZ ROWS"), seed).map(idea => idea.word.text())
  expect words.sorted().join(" ") == "SOWS TOWS TOYS VOWS WOWS"
}

test "every word is about as likely as any other to come to mind" {
  town = town_after("FUZZ POPS")
  choices = town.choices(:rival)
  var times = Map<Word, Int>()
  for seed in 0..400 {
    for idea in Rival.dovecote.think(town, seed) { times.get_or_insert(idea.word, 0) += 1 }
  }

  fair_share = 400 * 9 / choices.size
  expect choices.size > 2 * 9 and times.size == choices.size
  for _, count in times { expect fair_share * 2 / 3 < count < fair_share * 4 / 3 }
}

test "a rival that thinks of more words builds higher" {
  heights = Rival.all.map(rival => {
    var total = 0
    for seed in 0..10 {
      var town = town_after("FUZZ CAMP")
      while rival.choose(town, seed * 100 + town.rival.height()) is some(idea) {
        town.build(:rival, idea.word)
      }

      total += town.rival.height()
    }

    total
  })

  expect heights[0] < heights[1] < heights[2]
}
