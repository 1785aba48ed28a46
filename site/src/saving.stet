// How the game and the record are kept in the browser, so that they outlast a reload and every tab
// shows the same ones. No other file reads or writes these three saves.
//
// - "game" is the game as the player last left it.
// - "reply" has the floors that the rival has built since then.
// - "record" has the results, and the id of the last game that was counted.
//
// Storage has no lock, so a window can save over something that it hasn't heard of yet. That's why
// only the player's own doings save the game or the record. The rival builds in every window,
// touched or not, so its floors are saved apart, and a reply to some other game is ignored.
//
// Any save may fail, and the tab then plays on by itself. Three things keep the record true.
//
// 1. A result isn't counted while storage could give its game back from before the player's last
//    move, since they could then finish it again after a reload.
// 2. The record knows its last game by id, so counting that one again changes nothing.
// 3. An unfinished game that the player has left is erased if it can't be saved over.
import json
import storage
import ./game { Game, new_seed }
import ./record { Record }
import ./reply { Reply, with_reply }

// A game gets its id with the player's first move. Older versions of the page gave no ids, so a
// finished game that has none was counted by one of them, and isn't owed to the record.
fn new_id() -> Int { 1 + Random.below(1_000_000_000) }

// If the rival is the first to move in an older version's save, every window gives it this id.
const older_save_id = 0

// A tab that's still open on an older version would count a game that this one counts too. But it
// won't save over a field that it doesn't know, so a record with no last game is given this id.
const no_game_id = -1

const game_key = "game"

var first_game = Game(:dovecote, new_seed())

live saved_game = storage.slot(game_key, @first_game)
live saved_reply = storage.slot<Reply?>("reply", none)
live saved_record = storage.slot("record", Record {})

// This is false while the tab has a game that storage doesn't.
live is_game_saved = not @saved_game.has_failed

// While this tab's game can't be saved, the saved reply is left to the tabs that have the old one.
var unsaved_reply: Reply? = none

// The game as the player last left it, without the rival's floors since.
pub live chosen_game = @saved_game.value

pub live game =
  with_reply(@chosen_game, if @is_game_saved { @saved_reply.value } else { @unsaved_reply })

// A result shows as soon as its game is saved. If the rival ended the game, or the record couldn't
// be saved then, the result is saved when the player moves on.
pub live record = if @is_game_saved {
  @saved_record.value.with_result(@game)
} else {
  @saved_record.value
}

// A save that can't be read is left until the first move, in case it's for another version.
task keep_first_game {
  if @saved_game.found is none and not @saved_game.is_unreadable { @saved_game.set(@first_game) }
}

// A tab may not have heard of another's save yet, so it calls this before it changes the game.
pub fn read_game_again() { @saved_game.read_again() }

// And before the rival builds, it calls this too.
pub fn read_reply_again() { @saved_reply.read_again() }

// Keeps the game as it stands after a move of the player's.
pub fn keep_move(take moved: Game) {
  var next = moved
  next.identify(new_id())
  if not save_game(next) { return }
  count(next)
  if next.is_at_stake() and @saved_record.value.last_counted is none {
    @saved_record.change(record => close_to_older_versions(edit record))
  }
}

// Keeps the game as it stands after a floor of the rival's.
pub fn keep_reply(take answered: Game) {
  var after = answered
  after.identify(older_save_id)
  reply = Reply { to: @chosen_game, after }
  if @is_game_saved { @saved_reply.set(reply) } else { @unsaved_reply = reply }
}

// Leaves this game for a new one.
pub fn start(new_game: Game) {
  read_game_again()
  leave_for(new_game)

  // If one of this tab's saves failed, and another tab has saved a game since, `save_game` won't
  // write over that even once there's room. A new game is meant to replace whatever is there.
  if not @is_game_saved { @saved_game.set(new_game) }
}

// Puts another game, or another try at this one, in its place.
pub fn leave_for(next: Game) {
  (left, was_saved) = (copy @game, @is_game_saved)

  // This comes before the save, since it makes room if storage is full.
  forget_reply()
  is_replaced = save_game(next)
  if was_saved or is_replaced { count(left) }
  if not is_replaced and left.is_at_stake() { erase_saved_game(left) }
}

// Returns false if the game couldn't be saved. This tab shows it either way.
fn save_game(next: Game) -> Bool {
  @saved_game.change(game => game = copy next)
  @is_game_saved
}

fn forget_reply() {
  if @saved_reply.value is not none { @saved_reply.set(none) }
  @unsaved_reply = none
}

// A game that couldn't be saved over would otherwise come back, and count. Erasing needs no room.
fn erase_saved_game(left: Game) {
  stored = json.try_decode<Game>(Storage.get(:local, game_key) else return) else return

  // Another tab may have saved a game of its own.
  if stored.rival != left.rival or stored.seed != left.seed { return }
  _ = Storage.set(:local, game_key, none)

  // Without this, the slot would take the erasing for another tab's work, and never save over it.
  @saved_game.set(@saved_game.value)
}

// Saves the game's result if it's owed, or tries again if the record's last save failed. Only call
// this once the game has been saved as it is, or has been saved over.
fn count(game: Game) {
  if @saved_record.value.is_owed(game) or @saved_record.has_failed {
    @saved_record.change(record => record.count(game))
  }
}

fn close_to_older_versions(edit record: Record) {
  claim identical(record, Record { ..old record, last_counted: old record.last_counted else -1 })

  if record.last_counted is none { record.last_counted = no_game_id }
}
