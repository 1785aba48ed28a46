// Undoing a move of the player's, which makes the game practice.
part of game

type NoSuchMove {}

// Undoes one of the player's moves, and all that came after it. It fails if that move no longer
// stands, as when another tab has begun a new game.
pub fn Game.go_back(edit self, undone: Entry) {
  claim succeeds == (undone.side == :player and Logbook(old @town).entries.has(undone))
  claim if fails { identical(self, old self) }
  claim if succeeds { @town == undone.before and @town.turn == :player }
  claim if succeeds { @is_practice and @hint is none and @town.is_in_step() }
  claim if succeeds {
    Logbook(old @town).entries.find(undone) is some(at)
      and Logbook(@town).entries == Logbook(old @town).entries[..at]
  }

  claim @rival == old @rival and @seed == old @seed and @hints_left == old @hints_left

  book = Logbook(@town)
  if undone.side != :player { fail NoSuchMove {} }
  kept = book.entries[..(book.entries.find(undone) else fail NoSuchMove {})]
  proof logbook.logbook_shrinks(book, Logbook(undone.before), kept.size)
  @town = undone.before
  @wasted = kept.last_where(entry => entry.side == :player)?.wasted else 0
  @cost_to_player = if kept.last() is some(last) and last.side == :rival {
    last.cost_to_other
  } else {
    0
  }

  @hint = none
  @is_practice = true
}
