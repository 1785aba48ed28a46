// Who won, and what the ghosts have to say about it.
import icons { Icon }
import ./account { AccountFigures }
import ./game { Game }
import ./ghosts { Ghost, Ghosts }
import ./logbook { Logbook }
import ./play
import ./town { Tower }

pub view Ending(game: Game, ghosts: Ghosts) {
  // These buttons appear about where Build was, so a double click on that would skip the ghosts.
  var is_ready = false

  live book = Logbook(game.town)

  task get_ready {
    await sleep(800ms)
    @is_ready = true
  }

  <section class="ending" aria-label="Result">
    <h2 tabindex="-1" autofocus>{headline(game)}</h2>
    if game.is_practice { <p>"This was practice, so your record is unchanged."</p> }
    <AccountFigures account={@book.account(:player)} side={:player} title="Where your floors went"/>
    if @book.most_wasteful() is some(worst) and worst.word is some(word) {
      <p class="worst">
        "Your most wasteful word was " <b>{word.text()}</b>
        ", which wasted {worst.wasted.with_noun("floor", "floors")}."
      </p>
    }
    <GhostStory name="You" tower={game.town.player} ghost={ghosts.player}/>
    // In a hand-edited town, the logbook may not go back as far as the ghost.
    if not ghosts.player.floors.is_empty() and @book.move_at(ghosts.player.kept) is not none {
      <div class="offer">
        <button disabled={not @is_ready} on.click={build_ghost()}>
          <Icon name={icons.ghost}/>"Build my ghost"
        </button>
        <small>"It's practice, and skips any word that your rival takes first."</small>
      </div>
    }
    <GhostStory name={game.rival.title} tower={game.town.rival} ghost={ghosts.rival}/>
    <small>"Ghosts use only words that nobody built. Yours picks first."</small>
    <div class="again">
      <button class="primary" disabled={not @is_ready} on.click={play.start(game.rival)}>
        "Next town"
      </button>
      <button disabled={not @is_ready} on.click={play.start_over()}>"Retry this town"</button>
    </div>
  </section>
}

action build_ghost() {
  skip if running

  play.build_ghost()
  await next_draw()
  if play.is_building { Window.focus("draft") }

  // On a phone, the button is far below the tower that it has just built.
  Window.scroll("html", 0, 0)
}

fn headline(game: Game) -> Text {
  margin = (game.town.player.height() - game.town.rival.height()).abs().with_noun("floor", "floors")
  match game.town.leader() {
    some(:player) => "You're the tallest in town, by {margin}!"
    some(:rival) => "{game.rival.title} wins by {margin}."
    none => "A dead heat. Nobody is pleased."
  }
}

view GhostStory(name: Str, tower: Tower, ghost: Ghost) {
  <div class="story">
    if ghost.floors.is_empty() {
      <p>"{name} couldn't have gone higher with the words that were left."</p>
    } else {
      fork = tower.floors[ghost.kept - 1].text()
      <p>"{name} could have reached " <b>"{ghost.height()} floors"</b> ", going on from {fork}:"</p>
      <ol>
        for step, word in ghost.floors key step { <li>{word.text()}</li> }
      </ol>
    }
  </div>
}

// This shows while the rival builds on alone.
pub view Waiting(game: Game) {
  <p class="waiting" role="status">
    if game.town.choices(:player).is_empty() {
      "No word fits on {game.town.player.top().text()}, so you've topped out. "
    } else {
      "You've topped out. "
    }
    "{game.rival.title} builds on…"
  </p>
}
