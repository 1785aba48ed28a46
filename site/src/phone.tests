import test_tabs { BoundingBox, BrowserTab, css, wait }
import ./layout { floor_height }
import ./pages { drawn, heights, open_game }

with test_tabs

const thirteen_floors = """
  READ BIDS REED BIGS RILE CIGS RIPE DIGS RITE DIMS SLUE DINS SMUG FINS SOUK GINS SOUL KINS SOUP
  KIPS SOUS LIPS SOWS NIPS TOWS PIPS
  """

// The rival tops out at once, and the player builds on to 13 floors.
const far_ahead = "READ HALL REED LYNX RILE RIPE RITE SLUE SMUG SOUK SOUL SOUP SOUS SOWS TOWS"

// A letter's size in the picture's own units, as in tower_art.css.
const letter_size = 21.0

fn open_on_phone(words: Str, width: Int, height: Int) -> BrowserTab {
  tab = open_game(words)
  tab.set_reduced_motion(true)
  tab.resize(width, height)
  tab
}

fn is_inside(inner: BoundingBox, outer: BoundingBox) -> Bool {
  outer.x <= inner.x
    and inner.x + inner.width <= outer.x + outer.width
    and outer.y <= inner.y
    and inner.y + inner.height <= outer.y + outer.height
}

fn window(width: Int, height: Int) -> BoundingBox {
  BoundingBox { x: 0.0, y: 0.0, width: F64(width), height: F64(height) }
}

fn expect_readable_towers(tab: BrowserTab, screen: BoundingBox) {
  (picture, panel) = (tab.bounding_box(css(".outdoors")), tab.bounding_box(css(".panel")))
  speech = tab.bounding_box(css(".speech"))
  expect is_inside(speech, picture) and not speech.overlaps(panel)
  for side in ["player", "rival"] {
    walls = tab.bounding_boxes(css(".tower.{side} .wall"))
    for wall in walls[max(0, walls.size - 4)..] {
      expect is_inside(wall, picture) and is_inside(wall, screen)
      expect not wall.overlaps(speech) and not wall.overlaps(panel)
      expect letter_size * wall.height / F64(floor_height) >= 11.0
    }
  }
}

test "on a phone, the top four floors of each tower have letters of 11 pixels or more" {
  set_time_limit(120s)
  (width, height) = (390, 700)
  tab = open_on_phone(each("CAMP HALL", thirteen_floors, far_ahead), width, height)
  expect_readable_towers(tab, window(width, height))
}

test "on a phone, both towers stay readable while the rival builds far ahead" {
  set_time_limit(120s)
  tab = open_on_phone("FUZZ BABE", 390, 700)
  for _ in 0..4 {
    wait(3s)
    expect_readable_towers(tab, window(390, 700))
  }

  expect heights(tab)[0] == "1 floor" and drawn(tab, ".tower.rival").words().list().size > 23
}

test "on a phone, a tower that's one floor ahead is drawn taller" {
  tab = open_on_phone(thirteen_floors + " VOWS", 390, 700)
  (yours, theirs) =
    (tab.bounding_boxes(css(".tower.player .wall")), tab.bounding_boxes(css(".tower.rival .wall")))
  expect yours.size == 14 and theirs.size == 13

  // The one that's behind is on tiptoe, which makes up less than a third of the floor.
  expect theirs[12].y - yours[13].y > yours[13].height * 2.0 / 3.0
}
