// The page's state, and everything that changes it.
import storage
import widgets/dialog
import ./draft { Draft }
import ./game { Game, Move }
import ./ghosts
import ./logbook { Entry }
import ./record { Record }
import ./rival { Rival }
import ./word { Letter }

// The rival could answer at once, but then its floor would land before the player's had been seen.
const thinking_time = 900ms

var first_game = Game(:dovecote, new_seed())

// The game is kept in the browser, so it outlasts a reload, and every tab shows the same one.
live saved = storage.slot("game", @first_game)
pub live game = @saved.value

// A save that can't be read is left until the first move, in case it's for another version.
task keep_first_game {
  if @saved.found is none and not @saved.is_unreadable { @saved.set(@first_game) }
}

live saved_record = storage.slot("record", Record {})
pub live record = @saved_record.value

pub var draft = Draft()

// This counts the times that Build has been refused, so that each one can shake the draft.
pub var refusals = 0

pub live is_building = not @game.town.player.is_topped_out
pub live is_players_turn = @game.town.turn == :player

pub live haunting = if @game.town.is_finished() { ghosts.haunt(@game.town) } else { none }

fn new_seed() -> u32 { u32(Random.below(1_000_000)) }

pub fn start(rival: Rival) { begin(Game(rival, new_seed())) }

// Begins again with the same rival and the same ground floors.
pub fn start_over() { begin(Game(@game.rival, @game.seed)) }

fn begin(game: Game) {
  @saved.set(game)
  clear_draft()
}

fn clear_draft() {
  @draft = Draft()
  @refusals = 0
}

pub fn type_letter(letter: Letter) {
  if @is_building { @draft.add(letter) }
}

pub fn erase_letter() { @draft.erase() }

pub fn build() {
  if not @is_players_turn { return }
  if @draft.word() is some(word) and make(:build(word)) { clear_draft() } else { @refusals += 1 }
}

// Returns false if the move is refused. A game is counted by the one tab whose move finishes it.
fn make(move: Move) -> Bool {
  @saved.change(game => game.make(move)) catch _ { return false }
  played = copy @game
  if played.town.is_finished() and not played.is_practice {
    @saved_record.change(record => record.count(played))
  }

  true
}

pub fn take_hint() {
  if make(:take_hint) and @game.hint is some(word) { @draft = Draft.of_word(word) }
}

pub action top_out() {
  skip if running

  asked_about = copy @game
  height = @game.town.player.height().with_noun("floor", "floors")
  is_sure = await dialog.confirm(
    "Top out at {height}?",
    detail: "You'll stop building, though there's room for {@game.room(:player)} more.",
    accept: "Stop here",
    decline: "Keep building",
  )

  // Another tab may have played on while the question was open.
  if is_sure and @game == asked_about { _ = make(:top_out) }
}

// Returns false if the player thinks better of it, or if another tab has undone that move already.
pub fn go_back(undone: Entry) -> Bool {
  if @game.is_at_stake() {
    is_sure = await dialog.confirm(
      "Go back to before {undone.deed()}?",
      detail: "The game becomes practice, and from then on can't change your record.",
      accept: "Go back and practice",
      decline: "Keep playing",
    )
    if not is_sure { return false }
  }

  @saved.change(game => game.go_back(undone)) catch _ { return false }
  clear_draft()
  true
}

// It's all one save, so no tab sees a half-built ghost. Being practice, it's never counted.
pub fn build_ghost() {
  (ended, ghost) = (copy @game, copy (@haunting else return).player)
  @saved.change(game => if game == ended { game.build_ghost(ghost) }) catch _ { return }
  clear_draft()
}

var tower_seen = @game.town.player

// The draft belongs to this tab, but going back in any tab clears it.
task follow_going_back {
  restart on @game.town.player

  tower = @game.town.player
  if @game.is_practice and not tower.continues(@tower_seen) { clear_draft() }
  @tower_seen = tower
}

task rival_turns {
  run while @game.town.turn == :rival

  loop {
    // With nobody left to watch for, the rival hurries.
    await sleep(if @is_building { thinking_time } else { thinking_time / 2 })
    _ = make(:rival_builds)
  }
}
