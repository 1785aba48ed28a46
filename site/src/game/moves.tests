import ../helpers { town_after }

test "the rival can't build twice in a row while the player is building" {
  var game = Game(:spire, 1)
  expect game.make(:rival_builds) fails Refusal.out_of_turn
  expect game == Game(:spire, 1)
}

test "any game ends, and keeps the rules all the way" (rival: Rival, seed: u32, picks: List<u16>) {
  set_time_limit(120s)
  var game = Game(rival, seed)
  while game.town.turn is some(side) {
    room_before = game.room(:player)
    if side == :rival {
      game.let_rival_build()
      expect game.cost_to_player == room_before - game.room(:player)
    } else if picks.get(game.town.player.height() - 1) is some(pick) {
      choices = game.town.choices(:player)
      chosen = choices[Int(pick) % choices.size]
      foretold = game.room(:rival) - game.cost_to_rival(chosen)
      game.build(chosen)
      expect game.room(:rival) == foretold
      expect game.wasted == room_before - 1 - game.room(:player) and game.wasted >= 0
    } else {
      game.top_out()
    }

    expect keeps_the_rules(game.town)
  }
}

test "a hint never wastes a floor" (seed: u32) {
  var game = Game(:belfry, seed)
  game.make(:take_hint)
  game.make(:build(game.hint else panic("there's no hint")))
  expect game.wasted == 0
}

// The tower that the rival builds on CAMP, with the player topped out.
fn built_alone(rival: Rival, seed: u32) -> List<Word> {
  var game = Game { rival, seed, town: town_after("FUZZ CAMP") }
  while not game.town.is_finished() { game.make(:rival_builds) }
  game.town.rival.floors
}

test "on the same ground, each seed builds a tower of its own" {
  rival = each(Rival.dovecote, :belfry)
  towers = [1, 2, 3, 4, 5, 6].map(seed => built_alone(rival, u32(seed)))
  expect Set.of(towers).size == 6
}

test "no two turns have the same luck, in one game or in its neighbors" {
  var seeds = List<Int>()
  for seed in 0..3 {
    var game = Game { rival: :spire, seed: u32(seed), town: town_after("FUZZ BABE") }
    while not game.town.is_finished() {
      seeds.push(game.turn_seed())
      game.make(:rival_builds)
    }
  }

  expect seeds.size == 3 * 33 and Set.of(seeds).size == seeds.size
}

// Of the words that waste nothing, this picks the one that leaves the rival the least room.
fn shrewd_word(game: Game) -> Word {
  survey = chain.Survey(game.town.player.top(), game.town.choices(:player))
  var best = List<Word>()
  for i, word in survey.words {
    if survey.rooms[i] == survey.rooms.max() { best.push(word) }
  }

  theirs = game.town.choices(:rival)
  best.min_by(word => chain.room(game.town.rival.top(), theirs.filter(other => other != word)))
    else panic("nothing fits")
}

test "even the Grand Spire can be beaten" {
  var wins = 0
  for seed in 0..20 {
    var game = Game(:spire, u32(seed))
    while game.town.turn is some(side) {
      game.make(if side == :rival { :rival_builds } else { :build(shrewd_word(game)) })
    }

    if game.town.leader() == :player { wins += 1 }
  }

  expect wins > 0
}
