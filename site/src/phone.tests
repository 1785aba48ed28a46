import test_tabs { BoundingBox, BrowserTab, css, wait }
import ./helpers { race_to_pats }
import ./layout { floor_height }
import ./pages {
  advice, drawn, go_back_and_practice, heights, open_dealt, open_game, shortfall, spell, top_floor,
  top_out,
}
import ./rival { Rival }

with test_tabs

const thirteen_floors = """
  READ BIDS REED BIGS RILE CIGS RIPE DIGS RITE DIMS SLUE DINS SMUG FINS SOUK GINS SOUL KINS SOUP
  KIPS SOUS LIPS SOWS NIPS TOWS PIPS
  """

// The rival tops out at once, and the player builds on to 13 floors.
const far_ahead = "READ HALL REED LYNX RILE RIPE RITE SLUE SMUG SOUK SOUL SOUP SOUS SOWS TOWS"

// A letter's size in the picture's own units, as in tower_art.css.
const letter_size = 21.0

const small_sizes: List<(Int, Int)> = [(360, 553), (375, 553), (360, 640), (568, 320), (740, 300)]

// At these sizes, one upright and one sideways, even the switch for the lights needs no scrolling.
const roomy_sizes: List<(Int, Int)> = [(390, 700), (800, 380)]

fn open_on_phone(words: Str, width: Int, height: Int, has_touch: Bool = false) -> BrowserTab {
  tab = open_game(words, has_touch: has_touch)
  tab.set_reduced_motion(true)
  tab.resize(width, height)
  tab
}

fn is_inside(inner: BoundingBox, outer: BoundingBox) -> Bool {
  outer.x <= inner.x
    and inner.x + inner.width <= outer.x + outer.width
    and outer.y <= inner.y
    and inner.y + inner.height <= outer.y + outer.height
}

fn window(width: Int, height: Int) -> BoundingBox {
  BoundingBox { x: 0.0, y: 0.0, width: F64(width), height: F64(height) }
}

fn expect_readable_towers(tab: BrowserTab, screen: BoundingBox) {
  (picture, panel) = (tab.bounding_box(css(".outdoors")), tab.bounding_box(css(".panel")))
  speech = tab.bounding_box(css(".speech"))
  expect is_inside(speech, picture) and is_inside(speech, screen) and not speech.overlaps(panel)
  for side in ["player", "rival"] {
    walls = tab.bounding_boxes(css(".tower.{side} .wall"))
    for wall in walls[max(0, walls.size - 4)..] {
      expect is_inside(wall, picture) and is_inside(wall, screen)
      expect not wall.overlaps(speech) and not wall.overlaps(panel)
      expect letter_size * wall.height / F64(floor_height) >= 11.0
    }
  }
}

// All that's needed for a move is in view, with the page as it's scrolled now.
fn expect_playable(tab: BrowserTab, screen: BoundingBox) {
  expect_readable_towers(tab, screen)
  parts = ".title, nav span, .scores, .score, .draft, .tile, .advice, .actions, .actions button"
  expect tab.bounding_boxes(css(parts)).all(box => is_inside(box, screen))
  expect tab.bounding_boxes(css(".keys button"))
    .all(key => is_inside(key, screen) and key.width >= 24.0 and key.height >= 24.0)
  expect not tab.overflows_horizontally(css("html, .panel, .score, .advice, .actions button"))
  if screen.width > screen.height {
    picture = tab.bounding_box(css(".outdoors"))
    expect picture.x + picture.width <= tab.bounding_box(css(".panel")).x
  }

  if roomy_sizes.any(((width, height)) => window(width, height) == screen) {
    expect tab.bounding_box(css("main")) == screen
    expect is_inside(tab.bounding_box(css(".lights")), screen)
  }
}

// TOWS gets the longest kind of advice, and practice adds a badge.
table Turn    | words: Str      | word: Str | height_after: Str {
  wasteful    | race_to_pats    | "TOWS"    | "14 floors"
  perfect     | thirteen_floors | "VOWS"    | "14 floors"
  in_practice | thirteen_floors | "TOWS"    | "3 floors"
}

table outlook(turn: Turn) -> Str {
  :wasteful    => "2 more. That wastes 7 floors. It costs the Grand Spire a floor."
  :perfect     => "1 more. That wastes nothing."
  :in_practice => "2 more. That wastes 17 floors. It costs the Grand Spire a floor."
}

fn press_button(tab: BrowserTab, label: Str, has_touch: Bool) {
  if has_touch { tab.tap(label) } else { tab.click(label) }
}

test "on a phone, a word is spelled, weighed and built without scrolling, by touch or by mouse" {
  set_time_limit(120s)
  has_touch = each(true, false)
  sizes = if has_touch { small_sizes + roomy_sizes } else { roomy_sizes }
  (width, height) = sizes[each(0..sizes.size)]
  turn = if has_touch { Turn.wasteful } else { each(Turn.perfect, :in_practice) }
  tab = open_on_phone(turn.words, width, height, has_touch: has_touch)
  if turn == :in_practice { go_back_and_practice(tab, "RILE") }
  screen = window(width, height)
  for letter in turn.word.chars {
    expect_playable(tab, screen)
    press_button(tab, "{letter}", has_touch)
  }

  expect advice(tab) == "{turn.word} leaves room for {outlook(turn)}"
  expect_playable(tab, screen)
  press_button(tab, "Build", has_touch)
  expect top_floor(tab) == turn.word and heights(tab)[0] == turn.height_after
  expect_playable(tab, screen)
  wait(1s)
  expect_playable(tab, screen)
}

fn placing(tab: BrowserTab, part: Str, neighbor: Str) -> Text {
  (box, other) = (tab.bounding_box(css(part)), tab.bounding_box(css(neighbor)))
  if box.overlaps(other) { return "overlapping" }
  if box.y + box.height <= other.y { return "above" }
  if other.y + other.height <= box.y { "below" } else { "beside" }
}

test "the towers and the advice move at just these sizes" {
  set_time_limit(120s)
  tab = open_on_phone("CAMP HALL DAMP HALT", 390, 700, has_touch: true)
  for (width, height, towers_are, advice_is) in [
    (390, 699, "above", "beside"),
    (390, 700, "above", "below"),
    (567, 552, "above", "beside"),
    (568, 552, "beside", "beside"),
    (568, 553, "above", "beside"),
    (896, 700, "above", "below"),
    (897, 700, "beside", "below"),
    (932, 480, "beside", "beside"),
    (932, 481, "beside", "below"),
  ] {
    tab.resize(width, height)
    expect placing(tab, ".stage", ".panel") == towers_are
    expect placing(tab, ".advice", ".tiles") == advice_is
  }
}

// The smallest phones, common ones, and those on each side of a change in the layout.
fn phone_sizes() -> List<(Int, Int)> {
  var sizes = List<(Int, Int)>()
  for width in [360, 430] {
    for height in [553, 600, 667, 699, 700, 932] { sizes.push((width, height)) }
  }

  for width in [568, 667, 705, 932] {
    for height in [300, 340, 380, 480] { sizes.push((width, height)) }
  }

  sizes + [(568, 481), (640, 552)] + roomy_sizes
}

test "at every size of phone, all that's needed for a move is in view, with touch or a mouse" {
  set_time_limit(120s)
  words = each("CAMP HALL", thirteen_floors, far_ahead, race_to_pats)
  tab = open_on_phone(words, 390, 700, has_touch: each(true, false))

  // Practice adds a badge, and TOWS then gets the longest kind of advice.
  if words == thirteen_floors {
    go_back_and_practice(tab, "RILE")
    spell(tab, "TOWS")
  }

  for (width, height) in phone_sizes() {
    tab.resize(width, height)
    expect_playable(tab, window(width, height))
  }
}

test "on a phone, towers of seven floors are in view from their feet to their hats" {
  tab = open_game("CAMP NECK DAMP PECK DAMS PEEK DIMS PEEL DINS REEL FINS RILL GINS SILL")
  tab.resize(360, 720)

  // Unlike the other tests here, this one leaves motion on, and waits for the view to settle.
  wait(2s)
  expect_playable(tab, window(360, 720))
  for side in ["player", "rival"] {
    expect is_inside(tab.bounding_box(css(".tower.{side}")), window(360, 720))
  }
}

test "on a phone, both towers stay readable while the rival builds far ahead" {
  set_time_limit(120s)
  tab = open_on_phone("FUZZ BABE", 390, 700)
  for _ in 0..4 {
    wait(3s)
    expect_readable_towers(tab, window(390, 700))
  }

  expect heights(tab)[0] == "1 floor" and drawn(tab, ".tower.rival").words().list().size > 23
}

test "on a phone, a tower that's one floor ahead is drawn taller" {
  tab = open_on_phone(thirteen_floors + " VOWS", 390, 700)
  (yours, theirs) =
    (tab.bounding_boxes(css(".tower.player .wall")), tab.bounding_boxes(css(".tower.rival .wall")))
  expect yours.size == 14 and theirs.size == 13

  // The one that's behind is on tiptoe, which makes up less than a third of the floor.
  expect theirs[12].y - yours[13].y > yours[13].height * 2.0 / 3.0
}

test "upright or sideways, each of the game's buttons has a visible label, also in practice" {
  set_time_limit(120s)
  (width, height) = roomy_sizes[each(0..roomy_sizes.size)]
  tab = open_on_phone(thirteen_floors, width, height)
  if each(false, true) {
    go_back_and_practice(tab, "RILE")
    expect is_inside(tab.bounding_box(css(".practice")), window(width, height))
  }

  expect tab.texts(css("nav span")) == ["New game", "Logbook", "How to play"]
  buttons = tab.bounding_boxes(css("nav button"))
  for i, label in tab.bounding_boxes(css("nav span")) {
    expect label.width >= 35.0 and label.height >= 11.0
    expect is_inside(label, buttons[i]) and is_inside(buttons[i], window(width, height))
    expect tab.bounding_boxes(css("h1, .practice, .scores")).all(other => not other.overlaps(label))
  }
}

test "upright or sideways, a tap or the keyboard builds the ghost, which is then in view" {
  set_time_limit(120s)
  (width, height) = roomy_sizes[each(0..roomy_sizes.size)]
  tab = open_on_phone("DATE EASE GATE VOWS WAXY WOWS", width, height)
  wait(1s)
  if each(false, true) {
    tab.tap("Build my ghost")
  } else {
    tab.press("tab")
    expect tab.is_focused("Build my ghost")
    expect is_inside(tab.bounding_box("Build my ghost"), window(width, height))
    tab.key_down("enter")
    wait(1s)
    tab.key_repeat("enter")
    tab.key_up("enter")
  }

  expect heights(tab) == ["21 floors", "3 floors"]
  expect tab.bounding_boxes(css(".tower.player .wall"))
    .all(wall => is_inside(wall, window(width, height)))
}

fn build_ghost_from_the_ground(tab: BrowserTab) {
  top_out(tab)
  wait(15s)
  tab.click("Build my ghost")
}

fn expect_shortfall_in_view(tab: BrowserTab, screen: BoundingBox) {
  told = tab.bounding_box(css(".shortfall"))
  expect shortfall(tab).ends_with("words first.") and is_inside(told, screen)

  // This fails if anything covers it.
  tab.point_at(css(".shortfall"), told.width / 2.0, told.height / 2.0)
}

test "on the player's turn, the words taken are told in view, and hide nothing" {
  set_time_limit(120s)
  (width, height) = each((360, 553), (375, 553), (390, 700), (568, 300), (1280, 800))
  tab = open_dealt(:dovecote, 30, has_touch: true)
  tab.set_reduced_motion(true)
  tab.resize(width, height)
  build_ghost_from_the_ground(tab)
  screen = window(width, height)
  expect_shortfall_in_view(tab, screen)
  told = tab.bounding_box(css(".shortfall"))
  expect tab.bounding_boxes(css(".speech, .panel, .wall")).all(other => not other.overlaps(told))
  if width < 1280 { expect_playable(tab, screen) }
  if height >= 700 { expect tab.bounding_box(css("main")) == screen }
}

test "the words taken stay in view as the rival builds on and the game ends" {
  set_time_limit(120s)
  (width, height) = each((360, 553), (568, 300), (1280, 800))
  tab = open_game("HALL CAMP", rival: each(Rival.spire, :dovecote), has_touch: true)
  tab.set_reduced_motion(true)
  tab.resize(width, height)
  build_ghost_from_the_ground(tab)
  expect_shortfall_in_view(tab, window(width, height))
  wait(15s)
  expect tab.count(css(".ending")) == 1
  expect_shortfall_in_view(tab, window(width, height))
}

test "upright or sideways, the logbook fits, and Tab brings each of your rows into view" {
  set_time_limit(120s)
  (width, height) = roomy_sizes[each(0..roomy_sizes.size)]
  tab = open_on_phone(thirteen_floors, width, height)
  tab.press_in("Logbook", "enter")
  expect not tab.overflows_horizontally(css(".logbook, .leaves, .moves"))
  expect tab.bounding_boxes(css(".account")).all(box => is_inside(box, window(width, height)))

  // The table itself is the first stop.
  tab.press("tab")
  expect tab.is_focused(css(".moves"))
  for word in drawn(tab, ".tower.player").words().list()[1..] {
    tab.press("tab")
    expect tab.is_focused("Go back to before {word}")
    expect is_inside(tab.bounding_box("Go back to before {word}"), tab.bounding_box(css(".leaves")))
  }

  expect is_inside(tab.bounding_box(css(".leaves")), window(width, height))
  expect is_inside(tab.bounding_box("Close"), window(width, height))
}

test "the logbook's widest rows fit a narrow phone" {
  tab = open_on_phone("DATE EASE GATE FATE LATE MATE", each(360, 390), 700)
  top_out(tab)
  tab.click("Logbook")
  expect tab.is_visible("Gave up 17") and not tab.overflows_horizontally(css(".leaves, .moves"))
}
