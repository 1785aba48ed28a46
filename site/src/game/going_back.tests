import ../helpers { any_move, town_after }

test "going back gives the game as it stood, and the same moves then get the same answers" (
  rival: Rival,
  seed: u32,
  picks: List<u16>,
  stop: u8,
  choice: u8,
) {
  set_time_limit(120s)
  var game = Game(rival, seed), stood = List<Game>()
  while stood.size <= stop and any_move(game, picks) is some(move) {
    stood.push(game)
    game.make(move)
  }

  (latest, entries) = (copy game, Logbook(game.town).entries)
  yours = entries.filter(entry => entry.side == :player)
  undone = yours[Int(choice) % yours.size]
  at = entries.find(undone) else panic("it came from that list")
  game.go_back(undone)
  expect game == Game { ..stood[at], is_practice: true } and keeps_the_rules(game.town)
  expect Logbook(game.town).entries == entries[..at]

  for _ in at..stood.size {
    game.make(any_move(game, picks) else panic("it ended sooner"))
  }

  expect game == Game { ..latest, is_practice: true }
}

test "there's no going back to a move of the rival's, or to one that has been undone" {
  var game = Game { rival: :belfry, seed: 1, town: town_after("DATE EASE GATE FATE LATE MATE") }
  entries = Logbook(game.town).entries
  expect game.go_back(entries[1]) fails NoSuchMove {}
  expect game.is_at_stake()
  game.go_back(entries[0])
  expect game.go_back(entries[2]) fails NoSuchMove {}
}

test "going back takes the hint away, and doesn't refund it" {
  var game = Game { rival: :belfry, seed: 1, town: town_after("DATE EASE GATE FATE") }
  game.make(:take_hint)
  game.go_back(Logbook(game.town).entries[0])
  expect game.hint is none and game.hints_left == 2
}
