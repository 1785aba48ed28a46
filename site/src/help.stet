// The dialog that explains the game.
import widgets/dialog
import ./game { dream_height }

pub view Help(on.close) {
  <dialog.Dialog aria-label="How to play" on.close={on.close()}>
    <div class="help">
      <h2 tabindex="-1" autofocus>"How to play"</h2>
      <p>
        "Take turns with your rival to add a floor. Each floor is a four-letter word, and each of "
        "its letters has to be " <b>"the same as the one beneath it, or later in the alphabet."</b>
      </p>
      <div class="examples">
        <Example upper="FAKE" lower="CAKE" verdict="A small step"/>
        <Example upper="CARD" lower="CAKE" verdict="Not allowed: D is before E"/>
        <Example upper="FUZZ" lower="CAKE" verdict="Legal, but a dead end"/>
      </div>
      <ul>
        <li><b>"A word can be used once."</b> " Your rival will take the ones that you need."</li>
        <li>
          <b>"Room"</b>
          " is how many more floors a tower could reach, with the best words that are left."
        </li>
        <li>"A tower " <b>"tops out"</b> " when no word fits. Once both have, the taller wins."</li>
        <li>"Then " <b>"ghost floors"</b> " show how high each could have gone."</li>
        <li>
          "The " <b>"logbook"</b> " shows what each move wasted, and whether it cost the other "
          "tower a floor. Each tower's account says where its {dream_height} floors went: built, "
          "left as room, wasted, taken by the other, or given up by topping out."
        </li>
        <li>
          "From there you can go back to before any move of yours. That makes the game "
          <b>"practice,"</b> " which never changes your record. Spent hints stay spent."
        </li>
        <li>
          "At the end, " <b>"Build my ghost"</b> " goes back to where your ghost branches off, and "
          "builds its words for you, as practice. Your rival answers as usual, and may take one "
          "of them first. That word is then skipped."
        </li>
      </ul>
      <button class="primary" on.click={on.close()}>"Let's build"</button>
    </div>
  </dialog.Dialog>
}

view Example(upper: Str, lower: Str, verdict: Str) {
  <figure>
    <div role="img" aria-label="{upper} on {lower}">
      for column in 0..4 {
        <span class="upper" class.dips={upper[column] < lower[column]}>
          "{Char(upper[column])}"
        </span>
      }
      for column in 0..4 { <span class="lower">"{Char(lower[column])}"</span> }
    </div>
    <figcaption>{verdict}</figcaption>
  </figure>
}
