import ./dictionary
import ./ghosts
import ./helpers { any_move, spelled, town_after, word, words }

// Each floor is checked against the one beneath it, in the brief's own terms.
fn keeps_the_rules(town: Town) -> Bool {
  floors = town.player.floors + town.rival.floors
  is_in_order = [town.player, town.rival].all(tower => {
    every i in 1..tower.height() {
      every column in 0..4 {
        tower.floors[i - 1].text()[column] <= tower.floors[i].text()[column]
      }
    }
  })

  is_in_order and Set.of(floors).size == floors.size
}

test "every ground floor has the same room" {
  expect grounds.size == 53 and Set.of(grounds).size == 53
  for ground in grounds {
    expect dictionary.all.has(ground)
    expect 1 + chain.room(ground, dictionary.all) == dream_height
  }
}

test "both sides start with the same room" (seed: u32) {
  game = Game(:belfry, seed)
  expect game.room(:player) == 22 and game.room(:rival) == 22
  expect game.town.turn == :player
}

// So whichever two are dealt, neither has taken a word that the other could use.
test "no ground floor fits on another" {
  for lower in grounds { expect not grounds.any(upper => lower.carries(upper)) }
}

test "any ground floor may be dealt to either side" {
  var yours = Set<Word>(), theirs = Set<Word>()
  for seed in 0..500 {
    town = Game(:dovecote, u32(seed)).town
    yours.add(town.player.top())
    theirs.add(town.rival.top())
  }

  expect yours.size == grounds.size and theirs.size == grounds.size
}

test "a word's waste is the room that it throws away" {
  var game = Game { rival: :dovecote, seed: 0, town: town_after("ACES BALD") }
  expect game.waste(word("BEES")) == 0
  expect game.room_after(word("FOES")) == 18 and game.waste(word("FOES")) == 5
  game.build(word("FOES"))
  expect game.wasted == 5 and game.room(:player) == 18
}

test "the rival can't build twice in a row while the player is building" {
  var game = Game(:spire, 1)
  expect game.make(:rival_builds) fails Refusal.out_of_turn
  expect game == Game(:spire, 1)
}

test "any game ends, and keeps the rules all the way" (rival: Rival, seed: u32, picks: List<u16>) {
  set_time_limit(120s)
  var game = Game(rival, seed)
  while game.town.turn is some(side) {
    room_before = game.room(:player)
    if side == :rival {
      game.let_rival_build()
      expect game.cost_to_player == room_before - game.room(:player)
    } else if picks.get(game.town.player.height() - 1) is some(pick) {
      choices = game.town.choices(:player)
      chosen = choices[Int(pick) % choices.size]
      foretold = game.room(:rival) - game.cost_to_rival(chosen)
      game.build(chosen)
      expect game.room(:rival) == foretold
      expect game.wasted == room_before - 1 - game.room(:player) and game.wasted >= 0
    } else {
      game.top_out()
    }

    expect keeps_the_rules(game.town)
  }
}

test "a hint never wastes a floor" (seed: u32) {
  var game = Game(:belfry, seed)
  game.make(:take_hint)
  game.make(:build(game.hint else panic("there's no hint")))
  expect game.wasted == 0
}

// The tower that the rival builds on CAMP, with the player topped out.
fn built_alone(rival: Rival, seed: u32) -> List<Word> {
  var game = Game { rival, seed, town: town_after("FUZZ CAMP") }
  while not game.town.is_finished() { game.make(:rival_builds) }
  game.town.rival.floors
}

test "on the same ground, each seed builds a tower of its own" {
  rival = each(Rival.dovecote, :belfry)
  towers = [1, 2, 3, 4, 5, 6].map(seed => built_alone(rival, u32(seed)))
  expect Set.of(towers).size == 6
}

test "no two turns have the same luck, in one game or in its neighbors" {
  var seeds = List<Int>()
  for seed in 0..3 {
    var game = Game { rival: :spire, seed: u32(seed), town: town_after("FUZZ BABE") }
    while not game.town.is_finished() {
      seeds.push(game.turn_seed())
      game.make(:rival_builds)
    }
  }

  expect seeds.size == 3 * 33 and Set.of(seeds).size == seeds.size
}

// Of the words that waste nothing, this picks the one that leaves the rival the least room.
fn shrewd_word(game: Game) -> Word {
  survey = chain.Survey(game.town.player.top(), game.town.choices(:player))
  var best = List<Word>()
  for i, word in survey.words {
    if survey.rooms[i] == survey.rooms.max() { best.push(word) }
  }

  theirs = game.town.choices(:rival)
  best.min_by(word => chain.room(game.town.rival.top(), theirs.filter(other => other != word)))
    else panic("nothing fits")
}

test "even the Grand Spire can be beaten" {
  var wins = 0
  for seed in 0..20 {
    var game = Game(:spire, u32(seed))
    while game.town.turn is some(side) {
      game.make(if side == :rival { :rival_builds } else { :build(shrewd_word(game)) })
    }

    if game.town.leader() == :player { wins += 1 }
  }

  expect wins > 0
}

test "going back gives the game as it stood, and the same moves then get the same answers" (
  rival: Rival,
  seed: u32,
  picks: List<u16>,
  stop: u8,
  choice: u8,
) {
  set_time_limit(120s)
  var game = Game(rival, seed), stood = List<Game>()
  while stood.size <= stop and any_move(game, picks) is some(move) {
    stood.push(game)
    game.make(move)
  }

  (latest, entries) = (copy game, Logbook(game.town).entries)
  yours = entries.filter(entry => entry.side == :player)
  undone = yours[Int(choice) % yours.size]
  at = entries.find(undone) else panic("it came from that list")
  game.go_back(undone)
  expect game == Game { ..stood[at], is_practice: true } and keeps_the_rules(game.town)
  expect Logbook(game.town).entries == entries[..at]

  for _ in at..stood.size {
    game.make(any_move(game, picks) else panic("it ended sooner"))
  }

  expect game == Game { ..latest, is_practice: true }
}

test "there's no going back to a move of the rival's, or to one that has been undone" {
  var game = Game { rival: :belfry, seed: 1, town: town_after("DATE EASE GATE FATE LATE MATE") }
  entries = Logbook(game.town).entries
  expect game.go_back(entries[1]) fails NoSuchMove {}
  expect game.is_at_stake()
  game.go_back(entries[0])
  expect game.go_back(entries[2]) fails NoSuchMove {}
}

test "going back takes the hint away, and doesn't refund it" {
  var game = Game { rival: :belfry, seed: 1, town: town_after("DATE EASE GATE FATE") }
  game.make(:take_hint)
  game.go_back(Logbook(game.town).entries[0])
  expect game.hint is none and game.hints_left == 2
}

// What a player would do by hand: go back, and then wait for their turn and try each word.
fn with_ghost_typed(ended: Game, ghost: Ghost) -> Game {
  var game = ended
  game.go_back(Logbook(game.town).entries.filter(entry => entry.side == :player)[ghost.kept - 1])
  for listed in ghost.floors {
    while game.town.turn == :rival {
      if game.town.player.is_topped_out { return game }
      game.make(:rival_builds)
    }

    game.make(:build(listed)) catch Refusal(_) { continue }
  }

  game
}

test "building the ghost gives the game that going back and typing its words would" (
  rival: Rival,
  seed: u32,
  picks: List<u16>,
) {
  set_time_limit(120s)
  var game = Game(rival, seed)
  while any_move(game, picks) is some(move) { game.make(move) }
  (ended, ghost) = (copy game, ghosts.haunt(game.town).player)
  if ghost.floors.is_empty() { return }

  game.build_ghost(ghost)
  expect game == with_ghost_typed(ended, ghost) and keeps_the_rules(game.town)
  left = ghost.floors.filter(listed => not game.town.rival.floors.has(listed))
  expect game.town.player.floors == ended.town.player.floors[..ghost.kept] + left
}

test "no ghost is built in a game that's still going on, or from a floor that no move followed" {
  (played, kept) = each(("CAMP HALL DAMP LYNX", 1), ("CAMP HALL DAMP LYNX FUZZ", 3))
  var game = Game { rival: :belfry, seed: 1, town: town_after(played) }
  expect game.build_ghost(Ghost { kept, floors: words("LAMP") }) fails NoSuchMove {}
  expect game == Game { rival: :belfry, seed: 1, town: town_after(played) }
}

test "a word of the ghost that the rival takes first is skipped, and the rest are built" {
  var game = Game { rival: :spire, seed: 1, town: town_after("POTS LOTS") }
  while any_move(game, []) is some(move) { game.make(move) }
  ghost = ghosts.haunt(game.town).player
  expect spelled(ghost.floors) == "ROTS SOTS TOTS TUTS TUTU"
  game.build_ghost(ghost)
  expect spelled(game.town.player.floors) == "POTS ROTS TOTS TUTS TUTU"
  expect spelled(game.town.rival.floors) == "LOTS SOTS SOUS SOWS" and game.town.turn == :rival
}
