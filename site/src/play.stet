// The page's state, and everything that changes it.
import json
import storage
import widgets/dialog
import ./draft { Draft }
import ./game { Game, Move }
import ./ghosts
import ./logbook { Entry }
import ./record { Record }
import ./reply { Reply, with_reply }
import ./rival { Rival }
import ./word { Letter }

// The rival could answer at once, but then its floor would land before the player's had been seen.
const thinking_time = 900ms

const game_key = "game"

var first_game = Game(:dovecote, new_seed())

// The game is kept in the browser, so it outlasts a reload, and every tab shows the same one.
// Storage has no lock, so a window can save over something that it hasn't heard of yet. That's why
// only the player's own doings save the game or the record. The rival builds in every window,
// touched or not, so its floors are saved apart.
live saved = storage.slot(game_key, @first_game)
live saved_reply = storage.slot<Reply?>("reply", none)

// While this tab's game can't be saved, the saved reply is left to the tabs that have the old one.
var unsaved_reply: Reply? = none

pub live game =
  with_reply(@saved.value, if @saved.has_failed { @unsaved_reply } else { @saved_reply.value })

// A save that can't be read is left until the first move, in case it's for another version.
task keep_first_game {
  if @saved.found is none and not @saved.is_unreadable { @saved.set(@first_game) }
}

live saved_record = storage.slot("record", Record {})

// A result shows as soon as its game is saved. If the rival ended the game, or the record couldn't
// be saved then, the result is saved when the player moves on.
pub live record = if @saved.has_failed {
  @saved_record.value
} else {
  @saved_record.value.with_result(@game)
}

pub var draft = Draft()

// This counts the times that Build has been refused, so that each one can shake the draft.
pub var refusals = 0

// How many words the rival took from the ghost that this tab built, and the game that this left.
data Shortfall { words_taken: Int, game: Game }

var shortfall: Shortfall? = none

// This lasts through the rival's floors, but not the player's next move in any tab.
pub live words_taken = if @shortfall is some(told) and told.game == @saved.value {
  told.words_taken
} else {
  0
}

pub live is_building = not @game.town.player.is_topped_out
pub live is_players_turn = @game.town.turn == :player

pub live haunting = if @game.town.is_finished() { ghosts.haunt(@game.town) } else { none }

fn new_seed() -> u32 { u32(Random.below(1_000_000)) }

fn new_id() -> Int { 1 + Random.below(1_000_000_000) }

// If the rival is the first to move in an older version's save, every window gives it this id.
const older_save_id = 0

pub fn start(rival: Rival) { begin(Game(rival, new_seed())) }

// Begins again with the same rival and the same ground floors.
pub fn start_over() { begin(Game(@game.rival, @game.seed)) }

fn begin(game: Game) {
  @saved.read_again()
  leave_for(game)

  // A new game is saved even over one that this tab hasn't been able to follow.
  if @saved.has_failed { @saved.set(game) }
}

// Puts another game, or another try at this one, in its place.
fn leave_for(next: Game) {
  (left, was_saved) = (copy @game, not @saved.has_failed)

  // This comes first, since it makes room if storage is full.
  if @saved_reply.value is not none { @saved_reply.set(none) }
  @unsaved_reply = none
  @shortfall = none
  @saved.change(game => game = next)
  if was_saved or not @saved.has_failed { count(left) }
  if @saved.has_failed and left.is_at_stake() { erase(left) }
  clear_draft()
}

// A game that couldn't be saved over would otherwise come back, and count. Erasing needs no room.
fn erase(left: Game) {
  stored = json.try_decode<Game>(Storage.get(:local, game_key) else return) else return
  if stored.rival != left.rival or stored.seed != left.seed { return }
  _ = Storage.set(:local, game_key, none)

  // Without this, the slot would take the erasing for another tab's work, and never save over it.
  @saved.set(@saved.value)
}

// Only call this once storage can't give the game back from before the player's last move, or they
// could finish it again after a reload.
fn count(game: Game) {
  if @saved_record.value.is_owed(game) or @saved_record.has_failed {
    @saved_record.change(record => record.count(game))
  }
}

fn clear_draft() {
  @draft = Draft()
  @refusals = 0
}

pub fn type_letter(letter: Letter) {
  if @is_building { @draft.add(letter) }
  @shortfall = none
}

pub fn erase_letter() {
  @draft.erase()
  @shortfall = none
}

pub fn build() {
  if not @is_players_turn { return }
  if @draft.word() is some(word) and make(:build(word)) { clear_draft() } else { @refusals += 1 }
}

// Makes a move of the player's. Returns false if it's refused.
fn make(move: Move) -> Bool {
  @saved.read_again()
  var next = copy @game
  next.make(move) catch _ { return false }
  next.identify(new_id())
  @saved.change(game => game = copy next)
  if @saved.has_failed { return true }
  count(next)
  if next.is_at_stake() and @saved_record.value.last_counted is none {
    @saved_record.change(record => record.close_to_older_versions())
  }

  true
}

pub fn take_hint() {
  if make(:take_hint) and @game.hint is some(word) { @draft = Draft.of_word(word) }
}

pub action top_out() {
  skip if running

  asked_about = copy @game
  height = @game.town.player.height().with_noun("floor", "floors")
  is_sure = await dialog.confirm(
    "Top out at {height}?",
    detail: "You'll stop building, though there's room for {@game.room(:player)} more.",
    accept: "Stop here",
    decline: "Keep building",
  )

  // Another tab may have played on while the question was open.
  if is_sure and @game == asked_about { _ = make(:top_out) }
}

// Returns false if the player thinks better of it, or if another tab has undone that move already.
pub fn go_back(undone: Entry) -> Bool {
  if @game.is_at_stake() {
    is_sure = await dialog.confirm(
      "Go back to before {undone.deed()}?",
      detail: "The game becomes practice, and from then on can't change your record.",
      accept: "Go back and practice",
      decline: "Keep playing",
    )
    if not is_sure { return false }
  }

  @saved.read_again()
  var next = copy @game
  next.go_back(undone) catch _ { return false }
  leave_for(next)
  true
}

// It's all one save, so no tab sees a half-built ghost. Being practice, it's never counted.
pub fn build_ghost() {
  @saved.read_again()
  ghost = copy (@haunting else return).player
  var next = copy @game
  next.build_ghost(ghost) catch _ { return }
  leave_for(next)
  @shortfall = Shortfall { words_taken: next.words_taken(ghost), game: next }
}

var tower_seen = @game.town.player

// The draft belongs to this tab, but going back in any tab clears it.
task follow_going_back {
  restart on @game.town.player

  tower = @game.town.player
  if @game.is_practice and not tower.continues(@tower_seen) { clear_draft() }
  @tower_seen = tower
}

task rival_turns {
  run while @game.town.turn == :rival

  loop {
    // With nobody left to watch for, the rival hurries.
    await sleep(if @is_building { thinking_time } else { thinking_time / 2 })
    let_rival_build()
  }
}

fn let_rival_build() {
  @saved.read_again()
  @saved_reply.read_again()
  var after = copy @game
  after.make(:rival_builds) catch _ { return }
  after.identify(older_save_id)
  reply = Reply { to: @saved.value, after }
  if @saved.has_failed { @unsaved_reply = reply } else { @saved_reply.set(reply) }
}
