// The controls for spelling the next floor.
import icons { Icon }
import ./play
import ./settings
import ./word { Letter, width }

pub view Builder() {
  live advice = play.draft.advice(play.game)

  <section class="builder" aria-label="Your next floor">
    // Enter builds, even if a click has left the focus on one of the keys.
    <div class="speller" on.keydown.enter.prevent={press_enter(event)}>
      <Tiles/>
      <p class="advice tone-{@advice.tone.name}" role="status">{@advice.text}</p>
      <Keys/>
    </div>
    <div class="actions">
      <button class="primary build" disabled={not play.is_players_turn} on.click={play.build()}>
        if play.is_players_turn { "Build" } else { "Rival's turn…" }
      </button>
      <button disabled={not play.game.can_hint()} on.click={show_hint()}>
        <Icon name={icons.lightbulb}/>"Hint ({play.game.hints_left})"
      </button>
      <button disabled={not play.is_players_turn} on.click={play.top_out()}>
        <Icon name={icons.flag}/>"Top out"
      </button>
    </div>
    <label class="lights">
      <input
        type="checkbox"
        role="switch"
        checked={settings.lights_keys}
        on.change={settings.set_lights_keys(checked)}
      />
      "Light the letters that lead to a word"
    </label>
  </section>
}

// An Enter that's still held was meant for some other control, such as Hint.
pub fn press_enter(event: KeyEvent) {
  if not event.repeat { play.build() }
}

// The focus moves to the draft, so that Enter builds the word.
fn show_hint() {
  play.take_hint()
  Window.focus("draft")
}

// The draft, standing on the tower's top floor.
view Tiles() {
  live top = play.game.town.player.top()

  <div
    id="draft"
    class="tiles"
    tabindex="0"
    role="group"
    aria-label="Type a word to stand on {@top.text()}"
  >
    <span class="caption">"Next floor"</span>
    <div class="draft" class.refused={play.refusals > 0} key={play.refusals}>
      for column in 0..width {
        <Slot
          typed={play.draft.letters.get(column)}
          beneath={@top.letters[column]}
          is_next={column == play.draft.letters.size}
        />
      }
    </div>
    <span class="caption">"Top floor"</span>
    <div class="beneath">
      for column in 0..width { <span class="tile">"{Char(@top.letters[column])}"</span> }
    </div>
  </div>
}

// An empty slot shows the letters that it takes, and a full one how far its letter climbs.
view Slot(typed: Letter?, beneath: Letter, is_next: Bool) {
  if typed is some(letter) {
    climb = Int(letter) - beneath
    <span class="tile filled" class.dips={climb < 0}>
      <b>"{Char(letter)}"</b>
      <small>
        if climb < 0 { "−{-climb}" } else { "+{climb}" }
      </small>
    </span>
  } else {
    <span class="tile blank" class.next={is_next}>
      if beneath == 'Z' { "Z" } else { "{Char(beneath)}–Z" }
    </span>
  }
}

// The keys are in alphabetical order, since that's the order that matters here.
view Keys() {
  live top = play.game.town.player.top()
  live leads = play.draft.leads(play.game.town.choices(:player))

  <div class="keys" role="group" aria-label="Letters">
    for letter in Letter('A')..=Letter('Z') {
      // A key that's disabled outright would drop the focus as it was pressed.
      is_allowed = play.draft.allows(letter, @top)
      <button
        class="plain"
        class.lit={settings.lights_keys and @leads.has(letter)}
        tabindex="-1"
        aria-disabled={not is_allowed}
        on.click={if is_allowed { play.type_letter(letter) }}
      >
        "{Char(letter)}"
      </button>
    }
    <button class="plain erase" tabindex="-1" aria-label="Erase" on.click={play.erase_letter()}>
      <Icon name={icons.delete}/>
    </button>
  </div>
}
