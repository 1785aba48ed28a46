// Draws a tower: its legs, its floors and its head.
import ./faces { Head, Look, Mood }
import ./layout { floor_height, floor_width, leg_height, level_y }
import ./town { Side, Tower }
import ./word { Word, width }

const window_pitch = 30

pub view TowerArt(tower: Tower, side: Side, look: Look, mood: Mood) {
  // A tower that's behind stretches, though never by as much as a floor.
  live is_stretching = mood is :keen | :worried

  <g class="tower {side.name} look-{look.name}" transform="translate({layout.tower_x(side)} 0)">
    <ellipse class="shadow" rx="66" ry="6"/>
    <g class="body" class.stretching={@is_stretching}>
      for foot in [-1, 1] { <Leg transform="scale({foot} 1)"/> }
      <rect class="trim" x="-73" y={-leg_height - 1} width="146" height="10" rx="5"/>
      for level, word in tower.floors key level { <Floor word={word} level={level}/> }
      <g class="crown" style.translate="0 {level_y(tower.height())}px">
        for hand in [-1, 1] {
          <Arm is_raised={mood == :triumphant} transform="scale({hand} 1)"/>
        }
        <Head look={look} mood={mood} gaze={-layout.outward(side)} has_flag={tower.is_topped_out}/>
      </g>
    </g>
  </g>
}

// `level` is 0 for the ground floor.
pub view Floor(word: Word, level: Int, is_ghost: Bool = false) {
  <g class="floor" class.ghostly={is_ghost} transform="translate(0 {level_y(level + 1)})">
    <g class="storey">
      <rect class="wall" x={-floor_width / 2} width={floor_width} height={floor_height} rx="2"/>
      for column in 0..width {
        letter = word.letters[column]
        x = column * window_pitch - 45

        // Windows burn brighter toward Z, so each column shades upward.
        glow = 96 - (letter - 'A') * 3 / 2
        <path
          class="window"
          d="M{x - 13} 30V11q0-7 7-7h12q7 0 7 7V30z"
          fill="hsl(42 100% {glow}%)"
        />
        <text x={x} y="25">"{Char(letter)}"</text>
      }
    </g>
  </g>
}

view Leg(...g) {
  <g ...>
    <path class="limb" d="M24-50q5 12 2 32"/>
    <g class="foot">
      <path class="slipper" d="M20-22q6-6 12-1q4 5 17 13q6 6-2 9q-14 0-24-9q-6-6-3-12z"/>
      <path class="ribbon" d="M21-24l10-6m-10 0l10 6"/>
    </g>
  </g>
}

view Arm(is_raised: Bool, ...g) {
  <g ...>
    <path class="limb" d={if is_raised { "M64 2q24-8 22-48" } else { "M64 0q34 10 5 28" }}/>
    <circle
      class="glove"
      cx={if is_raised { 86 } else { 71 }}
      cy={if is_raised { -50 } else { 27 }}
      r="6"
    />
  </g>
}
