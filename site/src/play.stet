// The page's state, and everything that changes it.
import storage
import ./draft { Draft }
import ./game { Game }
import ./word { Letter }

// The rival could answer at once, but then its floor would land before the player's had been seen.
const thinking_time = 900ms

var first_game = Game(:dovecote, u32(Random.below(1_000_000)))

// The game is kept in the browser, so it outlasts a reload, and every tab shows the same one.
live saved = storage.slot("game", @first_game)
pub live game = @saved.value

pub var draft = Draft()

// This counts the times that Build has been refused, so that each one can shake the draft.
pub var refusals = 0

pub live is_building = not @game.town.player.is_topped_out
pub live is_players_turn = @game.town.turn == :player

pub fn type_letter(letter: Letter) {
  if @is_building { @draft.add(letter) }
}

pub fn erase_letter() { @draft.erase() }

pub fn build() {
  if not @is_players_turn { return }
  word = @draft.word() else return refuse()
  @saved.change(game => game.build(word)) catch _ { return refuse() }
  @draft = Draft()
  @refusals = 0
}

fn refuse() { @refusals += 1 }

task rival_turns {
  run while @game.town.turn == :rival

  loop {
    // With nobody left to watch for, the rival hurries.
    await sleep(if @is_building { thinking_time } else { thinking_time / 2 })
    @saved.change(game => game.let_rival_build())
  }
}
