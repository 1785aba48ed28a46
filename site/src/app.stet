import icons { Icon }
import widgets/dialog
import ./backdrop { Sky }
import ./builder { Builder }
import ./ending { Ending, Waiting }
import ./help { Help }
import ./logbook { Entry }
import ./logbook_sheet { LogbookSheet }
import ./play
import ./rival_picker { RivalPicker }
import ./scene { Scene }
import ./scores { Scores }
import ./word { Letter }

// The sun goes down as the towers go up, and sets at this height.
const sunset_height = 16.0

view Page() {
  live town = play.game.town
  live dusk = min(1.0, F64(@town.greatest_height() - 1) / sunset_height)

  <main class.finished={@town.is_finished()} on.keydown={press(event)}>
    if play.words_taken > 0 {
      <p class="shortfall" role="status">
        "{play.game.rival.title} took {play.words_taken} of your ghost's words first."
      </p>
    }
    <div class="outdoors">
      <Sky dusk={@dusk} is_night={@town.is_finished()}/>
      <Scene game={play.game} ghosts={play.haunting}/>
    </div>
    <div class="panel">
      <Masthead/>
      <Scores game={play.game}/>
      if play.haunting is some(ghosts) {
        // Building the ghost can lead straight to another ending, which has to start afresh.
        <Ending game={play.game} ghosts={ghosts} key={@town.player.floors}/>
      } else if play.is_building {
        <Builder/>
      } else {
        <Waiting game={play.game}/>
      }
    </div>
    <dialog.ConfirmDialog/>
  </main>
}

view Masthead() {
  var is_picking_rival = false
  var is_reading_log = false
  var is_helping = false

  action go_back(undone: Entry) {
    skip if running

    if not await play.go_back(undone) { return }
    @is_reading_log = false

    // Once the logbook has gone, the focus moves to the draft, ready for another try.
    await next_draw()
    Window.focus("draft")
  }

  <div class="masthead">
    <header>
      <div class="title">
        <h1>"Towers on Tiptoe"</h1>
        if play.game.is_practice { <strong class="badge warning practice">"Practice"</strong> }
      </div>
      <p>"Stack words. No letter may come earlier in the alphabet than the one beneath it."</p>
    </header>
    <nav aria-label="Game">
      <button class="ghost small" on.click={@is_picking_rival = true}>
        <Icon name={icons.swords}/><span>"New game"</span>
      </button>
      <button class="ghost small" on.click={@is_reading_log = true}>
        <Icon name={icons.scroll_text}/><span>"Logbook"</span>
      </button>
      <button class="ghost small" on.click={@is_helping = true}>
        <Icon name={icons.book_open}/><span>"How to play"</span>
      </button>
    </nav>
  </div>
  if @is_picking_rival { <RivalPicker on.close={@is_picking_rival = false}/> }
  if @is_reading_log {
    <LogbookSheet on.go_back={go_back(value)} on.close={@is_reading_log = false}/>
  }
  if @is_helping { <Help on.close={@is_helping = false}/> }
}

// Typing spells the next floor, wherever the focus is.
fn press(event: KeyEvent) {
  if event.ctrl or event.meta or event.alt or not play.is_building { return }
  if event.key == "Enter" and event.target_is_self {
    builder.press_enter(event)
  } else if event.key == "Backspace" {
    play.erase_letter()
  } else if letter_of(event.key) is some(letter) {
    play.type_letter(letter)
  } else {
    return
  }

  // With the focus here, the Enter that follows can't press some other button.
  event.prevent_default()
  Window.focus("draft")
}

fn letter_of(key: Str) -> Letter? {
  capital = key.upper_ascii()
  if capital.size == 1 { Letter.of(capital[0]) } else { none }
}
