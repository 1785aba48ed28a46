import ./helpers { spelled, town_after, words }

test "a ghost branches off just below the greedy jump" {
  ghost = tallest(Tower { floors: words("BAKE CAKE WAKE WAVY") }, words("FAKE LAME MATE"))
  expect ghost.kept == 2 and spelled(ghost.floors) == "FAKE LAME MATE"
  expect ghost.height() == 5
}

test "a ghost keeps as many real floors as it can" {
  ghost = tallest(Tower { floors: words("BAKE LAKE ZZZZ") }, words("CAKE LAME MATE"))
  expect ghost.kept == 2 and spelled(ghost.floors) == "LAME MATE"
}

test "a tower that stopped early has its ghost on top" {
  ghost = tallest(Tower { floors: words("BAKE CAKE") }, words("LAKE"))
  expect ghost.kept == 2 and spelled(ghost.floors) == "LAKE"
}

test "a tower that couldn't have gone higher has no ghost floors" {
  ghost = tallest(Tower { floors: words("BAKE CAKE LAKE") }, words("BANE"))
  expect ghost == Ghost { kept: 3, floors: [] }
}

test "the two ghosts share no word, even on much the same ground" {
  ghosts = haunt(town_after("BALD BALE FUZZ LYNX"))
  expect ghosts.player.height() == 30 and ghosts.rival.height() > 20
  expect not ghosts.player.floors.any(word => ghosts.rival.floors.has(word))
}

test "where both ghosts need the same words, yours keeps its full height" {
  town = town_after(
    "GLOB FOOD NOOB NOPE ROSE POPE TOSH ROTE TUTS SOUL TUTU SOUP SOUR SOUS SOWS TOWS VOWS WOWS"
  )
  ghosts = haunt(town)
  expect tallest(town.rival, town.open_words()).height() == 20
  expect ghosts.player.height() == 20 and ghosts.rival.height() == 16
}
