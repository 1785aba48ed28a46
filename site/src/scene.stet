// The picture of the town.
import ./backdrop { Streets }
import ./banter
import ./faces { look_of, mood_of }
import ./game { Game }
import ./ghost_art { GhostArt }
import ./ghosts { Ghosts }
import ./layout { ground_depth, view_height, view_width }
import ./tower_art { TowerArt }
import ./town { Tower }

pub view Scene(game: Game, ghosts: Ghosts?) {
  live town = game.town
  live tallest = ghosts?.greatest_height() else @town.greatest_height()
  live rival_reach = ghosts?.rival.height() else @town.rival.height()
  live zoom = layout.zoom(@tallest, ghosts is not none)

  <div class="stage" class.night={@town.is_finished()}>
    <div class="frame">
      <svg
        viewBox="{-view_width / 2} {ground_depth - view_height} {view_width} {view_height}"
        role="img"
        aria-label="Your tower: {listed(@town.player)}. {game.rival.title}: {listed(@town.rival)}."
      >
        <g class="camera" style.scale={@zoom} key={game.seed}>
          <Streets is_night={@town.is_finished()}/>
          <TowerArt
            tower={@town.player}
            side={:player}
            look={:cottage}
            mood={mood_of(@town, :player)}
          />
          <TowerArt
            tower={@town.rival}
            side={:rival}
            look={look_of(game.rival)}
            mood={mood_of(@town, :rival)}
          />
          if ghosts is some(both) {
            <GhostArt ghost={both.player} side={:player}/>
            <GhostArt ghost={both.rival} side={:rival}/>
          }
        </g>
      </svg>
      <Speech words={banter.remark(game)} altitude={layout.hat_percent(@rival_reach, @zoom)}/>
    </div>
  </div>
}

view Speech(words: Text?, altitude: F64) {
  <div class="airspace" style.bottom="{altitude}%">
    <p class="speech" role="status">{words else "…"}</p>
  </div>
}

fn listed(tower: Tower) -> Text { tower.floors.map(word => word.text()).join(", ") }
