// What the player can do, and when the rival builds. How it's all kept is in saving.stet.
import widgets/dialog
import ./draft { Draft }
import ./game { Game, Move, new_seed }
import ./ghosts
import ./logbook { Entry }
import ./rival { Rival }
import ./saving
import ./word { Letter }

// The rival could answer at once, but then its floor would land before the player's had been seen.
const thinking_time = 900ms

pub live game = saving.game
pub live record = saving.record

pub var draft = Draft()

// This counts the times that Build has been refused, so that each one can shake the draft.
pub var refusals = 0

// How many words the rival took from the ghost that this tab built, and the game that this left.
data Shortfall { words_taken: Int, game: Game }

var shortfall: Shortfall? = none

// This lasts through the rival's floors, but not the player's next move in any tab.
pub live words_taken = if @shortfall is some(told) and told.game == saving.chosen_game {
  told.words_taken
} else {
  0
}

pub live is_building = not @game.town.player.is_topped_out
pub live is_players_turn = @game.town.turn == :player

pub live haunting = if @game.town.is_finished() { ghosts.haunt(@game.town) } else { none }

pub fn start(rival: Rival) { begin(Game(rival, new_seed())) }

// Begins again with the same rival and the same ground floors.
pub fn start_over() { begin(Game(@game.rival, @game.seed)) }

fn begin(game: Game) {
  saving.start(game)
  start_afresh()
}

// Forgets what this tab was showing of the game that has been left.
fn start_afresh() {
  @shortfall = none
  clear_draft()
}

fn clear_draft() {
  @draft = Draft()
  @refusals = 0
}

pub fn type_letter(letter: Letter) {
  if @is_building { @draft.add(letter) }
  @shortfall = none
}

pub fn erase_letter() {
  @draft.erase()
  @shortfall = none
}

pub fn build() {
  if not @is_players_turn { return }
  if @draft.word() is some(word) and make(:build(word)) { clear_draft() } else { @refusals += 1 }
}

// Makes a move of the player's. Returns false if it's refused.
fn make(move: Move) -> Bool {
  saving.read_game_again()
  var next = copy @game
  next.make(move) catch _ { return false }
  saving.keep_move(next)
  true
}

pub fn take_hint() {
  if make(:take_hint) and @game.hint is some(word) { @draft = Draft.of_word(word) }
}

pub action top_out() {
  skip if running

  asked_about = copy @game
  height = @game.town.player.height().with_noun("floor", "floors")
  is_sure = await dialog.confirm(
    "Top out at {height}?",
    detail: "You'll stop building, though there's room for {@game.room(:player)} more.",
    accept: "Stop here",
    decline: "Keep building",
  )

  // Another tab may have played on while the question was open.
  if is_sure and @game == asked_about { _ = make(:top_out) }
}

// Returns false if the player thinks better of it, or if another tab has undone that move already.
pub fn go_back(undone: Entry) -> Bool {
  if @game.is_at_stake() {
    is_sure = await dialog.confirm(
      "Go back to before {undone.deed()}?",
      detail: "The game becomes practice, and from then on can't change your record.",
      accept: "Go back and practice",
      decline: "Keep playing",
    )
    if not is_sure { return false }
  }

  saving.read_game_again()
  var next = copy @game
  next.go_back(undone) catch _ { return false }
  saving.leave_for(next)
  start_afresh()
  true
}

// It's all one save, so no tab sees a half-built ghost. Being practice, it's never counted.
pub fn build_ghost() {
  saving.read_game_again()
  ghost = copy (@haunting else return).player
  var next = copy @game
  next.build_ghost(ghost) catch _ { return }
  saving.leave_for(next)
  start_afresh()
  @shortfall = Shortfall { words_taken: next.words_taken(ghost), game: next }
}

var tower_seen = @game.town.player

// The draft belongs to this tab, but going back in any tab clears it.
task follow_going_back {
  restart on @game.town.player

  tower = @game.town.player
  if @game.is_practice and not tower.continues(@tower_seen) { clear_draft() }
  @tower_seen = tower
}

task rival_turns {
  run while @game.town.turn == :rival

  loop {
    // With nobody left to watch for, the rival hurries.
    await sleep(if @is_building { thinking_time } else { thinking_time / 2 })
    let_rival_build()
  }
}

fn let_rival_build() {
  saving.read_game_again()
  saving.read_reply_again()
  var after = copy @game
  after.make(:rival_builds) catch _ { return }
  saving.keep_reply(after)
}
