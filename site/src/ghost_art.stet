// Draws a ghost tower beside the real one, on a ledge that juts from the last floor they share.
import ./ghosts { Ghost }
import ./layout { floor_width, level_y }
import ./tower_art { Floor }
import ./town { Side }

pub view GhostArt(ghost: Ghost, side: Side) {
  live x = layout.ghost_x(side)

  if ghost.floors.is_empty() { return }
  <g class="ghost-tower {side.name}" transform="translate({@x} 0)">
    <g transform="translate(0 {level_y(ghost.kept)}) scale({layout.outward(side)} 1)">
      reach = layout.ghost_gap + floor_width / 2
      <path class="ledge" d="M{-reach} 3H{floor_width / 2}M{-reach} 30q10-27 60-27"/>
    </g>
    for step, word in ghost.floors key step {
      <g class="apparition" style.animation-delay="{delay_ms(step)}ms">
        <Floor word={word} level={ghost.kept + step} is_ghost={true}/>
      </g>
    }
    <g class="apparition" style.animation-delay="{delay_ms(ghost.floors.size)}ms">
      <g transform="translate(0 {level_y(ghost.height())})"><GhostHead height={ghost.height()}/></g>
    </g>
  </g>
}

// The floors appear one after another, once night has fallen.
fn delay_ms(step: Int) -> Int { 700 + step * 90 }

view GhostHead(height: Int) {
  <g class="hover">
    <path
      class="sheet"
      d="M-54-8v-34a54 54 0 0 1 108 0v34q-9-12-18 0t-18 0t-18 0t-18 0t-18 0t-18 0z"
    />
    for x in [-19, 19] { <ellipse class="hollow" cx={x} cy="-56" rx="7" ry="10"/> }
    <ellipse class="hollow" cy="-32" rx="6" ry="7.5"/>
    <text class="reach" y="-108">{height}</text>
  </g>
}
