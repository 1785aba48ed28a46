// The picture of the town.
import ./backdrop { Streets }
import ./banter
import ./faces { look_of, mood_of }
import ./game { Game }
import ./ghost_art { GhostArt }
import ./ghosts { Ghosts }
import ./layout { ground_depth, view_height, view_width }
import ./tower_art { TowerArt }
import ./town { Side, Tower }

pub view Scene(game: Game, ghosts: Ghosts?) {
  live town = game.town
  live tallest = ghosts?.greatest_height() else @town.greatest_height()
  live rival_reach = ghosts?.rival.height() else @town.rival.height()
  live zoom = layout.zoom(@tallest, ghosts is not none)

  <div class="stage" class.night={@town.is_finished()}>
    <div
      class="frame"
      style.--zoom={@zoom}
      style.--summit={layout.hat_percent(@tallest, @zoom) / 100.0}
    >
      <svg
        viewBox="{-view_width / 2} {ground_depth - view_height} {view_width} {view_height}"
        role="img"
        aria-label="Your tower: {listed(@town.player)}. {game.rival.title}: {listed(@town.rival)}."
      >
        <g class="camera" style.scale={@zoom} key={game.seed}>
          <Streets is_night={@town.is_finished()}/>
          for side in Side.all {
            tower = @town.tower(side)
            <g class="hoist" style.--depth="{layout.readable_depth(tower.height(), @tallest)}px">
              <TowerArt
                tower={tower}
                side={side}
                look={if side == :player { :cottage } else { look_of(game.rival) }}
                mood={mood_of(@town, side)}
              />
            </g>
          }
          if ghosts is some(both) {
            <GhostArt ghost={both.player} side={:player}/>
            <GhostArt ghost={both.rival} side={:rival}/>
          }
        </g>
      </svg>
      <Speech
        words={banter.remark(game)}
        altitude={layout.hat_percent(@rival_reach, @zoom)}
        depth={layout.readable_depth(@rival_reach, @tallest)}
      />
    </div>
  </div>
}

view Speech(words: Text?, altitude: F64, depth: Int) {
  <div class="airspace" style.--altitude="{altitude}%" style.--depth="{depth}px">
    <p class="speech" role="status">{words else "…"}</p>
  </div>
}

fn listed(tower: Tower) -> Text { tower.floors.map(word => word.text()).join(", ") }
