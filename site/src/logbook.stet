// Where each tower's floors went. It's all worked out from the town, so none of it is saved.
import ./town { Side, Town, grew_from, is_one_move_on }
import ./word { Word }

// One move, and what it did to the room of each tower.
pub data Entry {
  before: Town,
  side: Side,
  // This is none for topping out early.
  word: Word?,
  wasted: Int = 0,
  given_up: Int = 0,
  // How many floors of room the other tower lost.
  cost_to_other: Int = 0,
}

pub fn Entry.is_costly(self) -> Bool { @wasted > 0 or @given_up > 0 or @cost_to_other > 0 }

pub fn Entry.deed(self) -> Text { @word?.text() else "topping out" }

// The move that led from one town to the next.
pub fn entry_between(before: Town, after: Town) -> Entry {
  side = if before.turn == :player { Side.player } else { Side.rival }
  lost = before.room(side) - after.room(side)
  cost_to_other = before.room(side.other()) - after.room(side.other())
  if after.tower(side).height() == before.tower(side).height() {
    return Entry { before, side, word: none, given_up: lost, cost_to_other }
  }

  Entry { before, side, word: after.tower(side).top(), wasted: lost - 1, cost_to_other }
}

// The moves that led to a town, in the order that they were made.
pub type Logbook { pub readonly town: Town, pub readonly entries: List<Entry> }
  claim leads_to(@entries, @town)
  claim stood(@entries, @town, 0).previous() is none

// The town as it stood after this many of the moves.
spec fn stood(entries: [Entry], town: Town, count: Int) -> Town {
  require 0 <= count <= entries.size

  if count < entries.size { entries[count].before } else { town }
}

// Whether each entry is the move that led to the next one's town, and the last to `town`.
spec fn leads_to(entries: [Entry], town: Town) -> Bool {
  every i, entry in entries { is_latest_move(entry, stood(entries, town, i + 1)) }
}

spec fn is_latest_move(entry: Entry, town: Town) -> Bool {
  town.previous() == entry.before and entry == entry_between(entry.before, town)
}

pub fn Logbook.new(town: Town) -> Logbook {
  claim result.town == town
  claim never panics
  claim terminates

  var entries = List<Entry>(), after = town
  while after.previous() is some(before) {
    invariant leads_to(entries, town) and after == stood(entries, town, 0)
    decreases after.player.floors.size + after.rival.floors.size + Int(after.player.is_topped_out)

    entries.insert(0, entry_between(before, after))
    after = before
  }

  Logbook { town, entries }
}

// The move that the player made when their tower was this tall, be it a word or topping out.
pub fn Logbook.move_at(self, height: Int) -> Entry? {
  claim (result is none) == not @entries.any(
    entry => entry.side == :player and entry.before.player.floors.size == height
  )
  claim if result is some(entry) {
    @entries.has(entry) and entry.side == :player and entry.before.player.floors.size == height
  }

  @entries.first_where(entry => entry.side == :player and entry.before.player.height() == height)
}

// `built` includes the ground floor.
pub data Account { built: Int, room: Int, wasted: Int, taken: Int, given_up: Int }

pub fn Logbook.account(self, side: Side) -> Account {
  spec opening = stood(@entries, @town, 0)

  // No floor goes missing, and none is counted twice.
  claim result.built + result.room + result.wasted + result.taken + result.given_up
    == reach(opening, side)

  var wasted = 0, taken = 0, given_up = 0
  for i, entry in @entries {
    invariant wasted + taken + given_up
      == reach(opening, side) - reach(stood(@entries, @town, i), side)

    proof entry_explains_loss(entry.before, stood(@entries, @town, i + 1), side)
    if entry.side == side {
      wasted += entry.wasted
      given_up += entry.given_up
    } else {
      taken += entry.cost_to_other
    }
  }

  Account { built: @town.tower(side).height(), room: @town.room(side), wasted, taken, given_up }
}

// How tall the tower could still become.
spec fn reach(town: Town, side: Side) -> Int { town.tower(side).floors.size + town.room(side) }

// The player's word that wasted the most, and the earliest on a tie.
pub fn Logbook.most_wasteful(self) -> Entry? {
  claim (result is none) == not @entries.any(entry => entry.side == :player and entry.wasted > 0)
  claim if result is some(worst) {
    worst.side == :player and any at, found in @entries {
      found == worst and every i, entry in @entries {
        if entry.side == :player {
          entry.wasted < worst.wasted or (entry.wasted == worst.wasted and i >= at)
        }
      }
    }
  }

  var worst: Entry? = none
  for entry in @entries {
    if entry.side == :player and entry.wasted > (worst?.wasted else 0) { worst = entry }
  }

  worst
}

proof fn entry_explains_loss(before: Town, after: Town, side: Side) {
  require is_one_move_on(before, after)

  spec entry = entry_between(before, after)
  claim reach(before, side) - reach(after, side)
    == if entry.side == side { entry.wasted + entry.given_up } else { entry.cost_to_other }
}

// A move adds its own entry, and leaves the earlier ones as they were.
pub proof fn logbook_grows(before: Logbook, after: Logbook) {
  require after.town.previous() == before.town
  claim after.entries == before.entries + [entry_between(before.town, after.town)]

  has_one_past(after.entries[..after.entries.size - 1], before.entries, before.town)
}

// The town that stood before a move has just the entries that came before that move's.
pub proof fn logbook_shrinks(later: Logbook, earlier: Logbook, at: Int) {
  require 0 <= at < later.entries.size and earlier.town == later.entries[at].before
  claim earlier.entries == later.entries[..at]

  has_one_past(later.entries[..at], earlier.entries, earlier.town)
}

// Every floor that stood before a move is standing still.
pub proof fn floors_stay(book: Logbook, at: Int) {
  require 0 <= at <= book.entries.size
  claim grew_from(book.town, stood(book.entries, book.town, at))
  decreases book.entries.size - at

  if at < book.entries.size { floors_stay(book, at + 1) }
}

pub proof fn is_unique(one: Logbook, other: Logbook) {
  require one.town == other.town
  claim one.entries == other.entries

  has_one_past(one.entries, other.entries, one.town)
}

pub proof fn has_earlier_logbook(later: Logbook, before: Town) {
  require later.town.previous() == before
  claim any book: Logbook {
    book.town == before and later.entries == book.entries + [entry_between(before, later.town)]
  }

  ends_with_latest_move(later.entries, later.town)
  book = Logbook { town: before, entries: later.entries[..later.entries.size - 1] }
  prove later.entries == book.entries + [entry_between(before, later.town)]
}

proof fn has_one_past(one: [Entry], other: [Entry], town: Town) {
  require leads_to(one, town) and stood(one, town, 0).previous() is none
  require leads_to(other, town) and stood(other, town, 0).previous() is none
  claim one == other
  decreases one.size

  ends_with_latest_move(one, town)
  ends_with_latest_move(other, town)
  before = town.previous() else return
  has_one_past(one[..one.size - 1], other[..other.size - 1], before)
}

proof fn ends_with_latest_move(entries: [Entry], town: Town) {
  require leads_to(entries, town)
  claim if entries.size > 0 { is_latest_move(entries[entries.size - 1], town) }
}
