// The dialog that starts a new game.
import widgets/dialog
import ./faces { Head, look_of }
import ./play
import ./rival { Rival }

table reputation(rival: Rival) -> Str {
  :dovecote => "Gentle. Only a few words flutter into her head at a time."
  :belfry   => "Crafty. He'll give up a floor just to cost you one."
  :spire    => "Merciless. It knows every word, and can count."
}

pub view RivalPicker(on.close) {
  live is_midgame = play.game.town.player.height() > 1 and not play.game.town.is_finished()

  <dialog.Dialog aria-label="Choose a rival" on.close={on.close()}>
    <div class="picker">
      <h2>"Choose a rival"</h2>
      if @is_midgame {
        <p>"The towers that you're building now will be pulled down."</p>
      }
      for rival in Rival.all {
        <button
          class="plain choice"
          autofocus={rival == play.game.rival}
          on.click={
            play.start(rival)
            on.close()
          }
        >
          <svg viewBox="-80 -150 160 158" aria-hidden="true">
            <Head look={look_of(rival)} mood={:smug} gaze={1} has_flag={false}/>
          </svg>
          <span>
            <b>{rival.title}</b>
            <span>{reputation(rival)}</span>
            <small>{play.record.against(rival).summary()}</small>
          </span>
        </button>
      }
      <button on.click={on.close()}>"Cancel"</button>
    </div>
  </dialog.Dialog>
}
