// The sky and the streets behind the towers.
import random

data House { x: Int, width: Int, height: Int, roof: Int, tint: Int }

const near_houses = street(seed: 3, low: 40, high: 84)
const far_houses = street(seed: 8, low: 90, high: 170)

// A row of houses that's long enough for a wide screen, with the view drawn all the way back.
fn street(seed: Int = 0, low: Int = 0, high: Int = 0) -> List<House> {
  var rng = random.new(seed), houses = List<House>(), x = -1900
  while x < 2600 {
    width = rng.between(62, 96)
    height = rng.between(low, high)
    houses.push(House { x, width, height, roof: rng.between(16, 40), tint: rng.below(3) })
    x += width + rng.between(-4, 14)
  }

  houses
}

fn House.outline(self) -> Text {
  "M{@x} 0v{-@height}l{@width / 2} {-@roof}l{@width / 2} {@roof}V0z"
}

fn House.windows(self) -> Text {
  var path = ""
  for y in 14..@height - 12 by 26 {
    for x in [@x + @width / 3, @x + @width * 2 / 3] { path.add("M{x - 5} {-y}v-13h10v13z") }
  }

  path
}

pub view Streets(is_night: Bool) {
  <g class.night={is_night}>
    <path class="far" d={far_houses.map(house => house.outline()).join("")}/>
    for house in near_houses key house.x {
      <path class="house tint-{house.tint}" d={house.outline()}/>
      <path class="panes" d={house.windows()}/>
    }
    <path class="road" d="M-4000-10H4000V200H-4000z"/>
    <path class="pavement" d="M-4000-10H4000V10H-4000z"/>
    for row in 0..6 {
      <path class="cobbles" d="M{row % 2 * 15 - 4000} {row * 14 + 19}H4000"/>
    }
  </g>
}

// `dusk` goes from 0 in the morning to 1 at sunset.
pub view Sky(dusk: F64, is_night: Bool) {
  <div class="sky" class.night={is_night} aria-hidden="true">
    <div class="dusk" style.opacity={dusk}></div>
    <div class="sun" style.top="{12.0 + dusk * 58.0}%"></div>
    for cloud in 0..4 {
      <svg class="cloud cloud-{cloud}" viewBox="0 0 120 44">
        <path d="M16 44a16 16 0 0 1 2-32a22 20 0 0 1 40-2a18 16 0 0 1 32 8a14 13 0 0 1 16 26z"/>
      </svg>
    }
    <svg class="stars">
      for star in 0..70 {
        <circle cx="{star * 37 % 101}%" cy="{star * star * 7 % 71}%" r={0.8 + F64(star % 3) * 0.5}/>
      }
      <svg class="moon" x="8%" y="9%"><path d="M34 2a30 30 0 1 0 26 42a26 26 0 0 1-26-42z"/></svg>
    </svg>
  </div>
}
