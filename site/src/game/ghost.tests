import ../ghosts
import ../helpers { any_move, spelled, town_after, words }

// What a player would do by hand: go back, and then wait for their turn and try each word.
fn with_ghost_typed(ended: Game, ghost: Ghost) -> Game {
  var game = ended
  game.go_back(Logbook(game.town).entries.filter(entry => entry.side == :player)[ghost.kept - 1])
  for listed in ghost.floors {
    while game.town.turn == :rival {
      if game.town.player.is_topped_out { return game }
      game.make(:rival_builds)
    }

    game.make(:build(listed)) catch Refusal(_) { continue }
  }

  game
}

test "building the ghost gives the game that going back and typing its words would" (
  rival: Rival,
  seed: u32,
  picks: List<u16>,
) {
  set_time_limit(120s)
  var game = Game(rival, seed)
  while any_move(game, picks) is some(move) { game.make(move) }
  (ended, ghost) = (copy game, ghosts.haunt(game.town).player)
  if ghost.floors.is_empty() { return }

  game.build_ghost(ghost)
  expect game == with_ghost_typed(ended, ghost) and keeps_the_rules(game.town)
  left = ghost.floors.filter(listed => not game.town.rival.floors.has(listed))
  expect game.town.player.floors == ended.town.player.floors[..ghost.kept] + left
}

test "no ghost is built in a game that's still going on, or from a floor that no move followed" {
  (played, kept) = each(("CAMP HALL DAMP LYNX", 1), ("CAMP HALL DAMP LYNX FUZZ", 3))
  var game = Game { rival: :belfry, seed: 1, town: town_after(played) }
  expect game.build_ghost(Ghost { kept, floors: words("LAMP") }) fails NoSuchMove {}
  expect game == Game { rival: :belfry, seed: 1, town: town_after(played) }
}

test "a word of the ghost that the rival takes first is skipped, and the rest are built" {
  var game = Game { rival: :spire, seed: 1, town: town_after("POTS LOTS") }
  while any_move(game, []) is some(move) { game.make(move) }
  ghost = ghosts.haunt(game.town).player
  expect spelled(ghost.floors) == "ROTS SOTS TOTS TUTS TUTU"
  game.build_ghost(ghost)
  expect spelled(game.town.player.floors) == "POTS ROTS TOTS TUTS TUTU"
  expect spelled(game.town.rival.floors) == "LOTS SOTS SOUS SOWS" and game.town.turn == :rival
}
