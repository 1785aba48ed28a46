// Where each tower's floors went. It's all worked out from the town, so none of it is saved.
import ./town { Side, Town }
import ./word { Word }

// One move, and what it did to the room of each tower.
pub data Entry {
  before: Town,
  side: Side,
  // This is none for topping out early.
  word: Word?,
  wasted: Int = 0,
  given_up: Int = 0,
  // How many floors of room the other tower lost.
  denied: Int = 0,
}

pub fn Entry.is_costly(self) -> Bool { @wasted > 0 or @given_up > 0 or @denied > 0 }

pub fn Entry.deed(self) -> Text { @word?.text() else "topping out" }

// The move that led from one town to the next.
fn entry_between(before: Town, after: Town) -> Entry {
  side = if before.turn == :player { Side.player } else { Side.rival }
  lost = before.room(side) - after.room(side)
  denied = before.room(side.other()) - after.room(side.other())
  if after.tower(side).height() == before.tower(side).height() {
    return Entry { before, side, word: none, given_up: lost, denied }
  }

  Entry { before, side, word: after.tower(side).top(), wasted: lost - 1, denied }
}

// The moves that led to a town, in the order that they were made.
pub type Logbook { pub readonly town: Town, pub readonly entries: List<Entry> }

pub fn Logbook.new(town: Town) -> Logbook {
  var entries = List<Entry>(), after = town
  while after.previous() is some(before) {
    entries.insert(0, entry_between(before, after))
    after = before
  }

  Logbook { town, entries }
}

// `built` includes the ground floor.
pub data Account { built: Int, room: Int, wasted: Int, taken: Int, given_up: Int }

pub fn Logbook.account(self, side: Side) -> Account {
  Account {
    built: @town.tower(side).height(),
    room: @town.room(side),
    wasted: @entries.sum(entry => if entry.side == side { entry.wasted } else { 0 }),
    taken: @entries.sum(entry => if entry.side == side { 0 } else { entry.denied }),
    given_up: @entries.sum(entry => if entry.side == side { entry.given_up } else { 0 }),
  }
}

// The player's word that wasted the most, and the earliest on a tie.
pub fn Logbook.most_wasteful(self) -> Entry? {
  var worst: Entry? = none
  for entry in @entries {
    if entry.side == :player and entry.wasted > (worst?.wasted else 0) { worst = entry }
  }

  worst
}
