import ./game { Game, Move }
import ./helpers { any_move, town_after, word }
import ./rival { Rival }

fn figures(book: Logbook, side: Side) -> List<Int> {
  account = book.account(side)
  [account.built, account.room, account.wasted, account.taken, account.given_up]
}

test "a new town has no entries, and all of its room" {
  book = Logbook(town_after("BRAG ARCH"))
  expect book.entries.is_empty() and book.most_wasteful() is none
  expect figures(book, each(Side.player, :rival)) == [1, 22, 0, 0, 0]
}

test "each word has an entry, with what it wasted and what it cost the other tower" {
  book = Logbook(town_after("DATE EASE GATE FATE LATE MATE"))
  expect book.entries.map(entry => (entry.side, entry.word, entry.wasted, entry.cost_to_other)) == [
    (:player, word("GATE"), 1, 1),
    (:rival, word("FATE"), 0, 0),
    (:player, word("LATE"), 1, 1),
    (:rival, word("MATE"), 1, 1),
  ]
  expect figures(book, :player) == [3, 17, 2, 1, 0] and figures(book, :rival) == [3, 17, 1, 2, 0]
}

test "a tower that has topped out loses nothing more" (rival: Rival, seed: u32) {
  var town = town_after("DATE EASE GATE FATE LATE MATE")
  town.top_out()
  while rival.choose(town, seed) is some(idea) { town.build(:rival, idea.word) }
  book = Logbook(town)
  expect book.entries[4].word is none and book.entries[4].given_up == 17
  expect book.entries[5..].all(entry => entry.side == :rival and entry.cost_to_other == 0)
  expect figures(book, :player) == [3, 0, 2, 1, 17]
}

test "the most wasteful word is the player's own, and the earliest on a tie" {
  (words, expected) = each(
    ("DATE EASE GATE FATE LATE MATE", "GATE"),
    ("CAMP HALL DAMS LYNX FUZZ", "FUZZ"),
    ("CAMP HALL DAMP LYNX", "no word"),
  )
  expect (Logbook(town_after(words)).most_wasteful()?.word?.text() else "no word") == expected
}

// The entry that this move should get, going by the advice and by the rival's own reckoning.
fn foretold(before: Game, move: Move, after: Game) -> Entry {
  start = Entry { before: before.town, side: :player, word: none }
  match move {
    :build(word) => Entry {
      ..start,
      word,
      wasted: before.waste(word),
      cost_to_other: before.cost_to_rival(word),
    }
    :top_out => Entry { ..start, given_up: before.room(:player) }
    else => Entry {
      ..start,
      side: :rival,
      word: after.town.rival.top(),
      wasted: before.room(:rival) - 1 - after.room(:rival),
      cost_to_other: after.cost_to_player,
    }
  }
}

test "all through a game, the logbook has what was foretold, and each account adds up to 23" (
  rival: Rival,
  seed: u32,
  picks: List<u16>,
) {
  set_time_limit(120s)
  var game = Game(rival, seed), expected = List<Entry>()
  while any_move(game, picks) is some(move) {
    before = copy game
    game.make(move)
    expected.push(foretold(before, move, game))
    book = Logbook(game.town)
    expect book.entries == expected
    for side in Side.all { expect figures(book, side).sum() == 23 }
  }
}
