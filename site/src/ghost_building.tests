import test_tabs { BrowserTab, css, open_tab, wait }
import ./helpers { race_to_pats }
import ./pages {
  build, choose_rival, choose_to_go_back, draft, heights, is_practice, logbook, offers_ghost,
  open_dealt, open_game, shortfall, spell, tallies, top_out_and_watch, towers,
}
import ./rival { Rival }

with test_tabs

const offer = "Build my ghost"

const long_ghost =
  "HATE LATE MATE PATE RATE SATE SITE SLUE SLUG SMUG SNUG SOUK SOUL SOUP SOUR SOUS SOWS TOWS TOYS"

const tower_to_pats = "CAMP CAMS CANS CAPS CARS CATS EATS FATS HATS LATS MATS OATS PATS"

// A draw, which has been counted, and whose ending is ready.
fn open_draw() -> BrowserTab {
  tab = open_game("DATE EASE GATE VOWS", rival: :belfry)
  build(tab, "WAXY")
  wait(2s)
  tab
}

fn listed_ghost(tab: BrowserTab) -> Text { tab.texts(css(".story:has(+ .offer) li")).join(" ") }

test "the ghost is built at once and as practice, in every tab and after a reload" {
  tab = open_draw()
  other = open_tab("/")
  expect tab.is_visible("A dead heat. Nobody is pleased.") and not is_practice(tab)
  expect tab.is_visible("You could have reached 21 floors, going on from GATE:")
  expect listed_ghost(tab) == long_ghost
  record = tallies(tab)

  tab.click(offer)
  expect tab.count(css("dialog")) == 0
  if each(false, true) { tab.reload() }
  for shown in [tab, other, open_tab("/")] {
    expect towers(shown) == ["DATE GATE {long_ghost}", "EASE VOWS WOWS"] and is_practice(shown)
    expect shown.is_visible("You're the tallest in town, by 18 floors!")
    expect shortfall(shown) == ""
    expect logbook(shown)[22..] == ["21 0 1 1 0", "3 0 19 1 0"]
    expect tallies(shown) == record and record[1] == "Won 0, lost 0, drawn 1. Your best: 3 floors"
  }
}

test "each floor of a built ghost has its own row, and can be gone back to" {
  tab = open_draw()
  tab.click(offer)
  expect not offers_ghost(tab) and tab.count(css(".ghost-tower.rival")) == 1
  rows = logbook(tab)
  expect rows.size == 22 + 2
    and rows[..5] == [
      "You, GATE, 1 floor, A floor",
      "Baron Belfry, VOWS, 19 floors, A floor",
      "You, HATE, None, Nothing",
      "Baron Belfry, WOWS, None, Nothing",
      "You, LATE, None, Nothing",
    ]

  choose_to_go_back(tab, "MATE")
  wait(20s)
  expect towers(tab) == ["DATE GATE HATE LATE", "EASE VOWS WOWS"] and tab.is_enabled("Build")
  expect logbook(tab)[5..] == ["4 17 1 1 0", "3 0 19 1 0"]
}

test "building the ghost leaves the hints as they were, and is offered again in practice" {
  tab = open_game("CAMP HALL CAMS WOWS", rival: :belfry)
  tab.click("Hint (3)")
  for _ in 0..4 { tab.press("backspace") }
  for word in "{tower_to_pats} ZITS".words().list()[2..] { build(tab, word) }
  wait(1s)
  ghost = "PETS PITS POTS ROTS SOTS SOUS SOWS TOWS VOWS"
  expect listed_ghost(tab) == ghost
  tab.click(offer)
  expect towers(tab) == ["{tower_to_pats} {ghost}", "HALL WOWS"]
  expect tab.is_visible("You're the tallest in town, by 20 floors!")
  expect tab.texts(css(".ending .account dd")) == ["22", "0", "0", "1", "0"]

  choose_to_go_back(tab, "SOTS")
  expect tab.is_enabled("Hint (2)")
  build(tab, "TUTU")
  expect is_practice(tab) and offers_ghost(tab)
  wait(1s)
  tab.click(offer)
  expect towers(tab) == ["{tower_to_pats} {ghost}", "HALL WOWS"]
}

// The player tops out on PATS, and the rival builds on from MOPS.
fn open_given_up() -> BrowserTab {
  tab = open_game(race_to_pats, rival: :belfry)
  top_out_and_watch(tab)
  expect towers(tab)[1].ends_with("MOPS OOPS POPS POTS ROTS SOTS SOUS SOWS TOWS VOWS WOWS")
  tab
}

test "a ghost can undo topping out, and the rival answers as if its words were typed" {
  ghost = "RATS TATS VATS VETS WETS WITS ZITS"
  tab = open_given_up()
  expect listed_ghost(tab) == ghost
  tab.click(offer)
  expect towers(tab)[0] == "{tower_to_pats} {ghost}" and heights(tab) == ["20 floors", "19 floors"]
  expect not logbook(tab).any(row => row.contains("Topped out"))
  wait(20s)
  expect tab.texts(css(".ending .account dd"))[4] == "0"
  built = towers(tab) + logbook(tab)
  tab.close()

  by_hand = open_given_up()
  choose_to_go_back(by_hand, "topping out")
  for word in ghost.words() {
    build(by_hand, word)
    wait(1s)
  }

  wait(20s)
  expect towers(by_hand) + logbook(by_hand) == built
}

test "a word that the rival takes first is skipped, as the ending warns" {
  tab = open_game("POTS LOTS")
  top_out_and_watch(tab)
  expect listed_ghost(tab) == "ROTS SOTS TOTS TUTS TUTU"
  expect tab.has_text(css(".offer"), "skips any word that your rival takes first.")
  tab.click(offer)
  expect towers(tab) == ["POTS ROTS TOTS TUTS TUTU", "LOTS SOTS SOUS SOWS"]

  // The rival's last floor ends the game, which still isn't counted.
  wait(20s)
  expect tab.is_visible("This was practice, so your record is unchanged.")
  expect tallies(tab)[2] == "Won 0, lost 1, drawn 0. Your best: 1 floor"
}

const eleven_taken = "Lady Dovecote took 11 of your ghost's words first."

fn build_short_ghost() -> BrowserTab {
  tab = open_dealt(:dovecote, 30)
  top_out_and_watch(tab)
  expect tab.is_visible("You could have reached 23 floors, going on from BARK:")
  tab.click(offer)
  tab
}

test "the page says how many words were taken, until the player types, moves or leaves" {
  tab = build_short_ghost()
  wait(20s)
  expect towers(tab)[0] == "BARK BARN BARS BASS BATS EATS FATS HATS LATS MATS OATS SOTS"
  expect tab.is_enabled("Build")
  _ = logbook(tab)
  tab.click("Top out")
  tab.click("Keep building")
  expect shortfall(tab) == eleven_taken

  match each("type", "tap", "erase", "hint", "top out", "go back", "new game", "another tab") {
    "type" => tab.press("t")
    "tap" => tab.click("T")
    "erase" => tab.press("backspace")
    "hint" => tab.click("Hint (3)")
    "top out" => top_out_and_watch(tab)
    "go back" => choose_to_go_back(tab, "SOTS")
    "new game" => choose_rival(tab, :dovecote)
    else => choose_to_go_back(open_tab("/"), "SOTS")
  }

  expect shortfall(tab) == ""
}

test "the words taken are told in just the tab that built the ghost, until a move or a reload" {
  tab = open_dealt(:dovecote, 30)
  other = open_tab("/")
  expect towers(other) == ["BARK", "CAMP"]
  top_out_and_watch(tab)
  tab.click(offer)
  expect heights(tab)[0] == "12 floors" and heights(other)[0] == "12 floors"
  expect shortfall(tab) == eleven_taken and shortfall(other) == ""
  other.press("t")
  expect draft(other) == "T" and shortfall(tab) == eleven_taken
  if each(false, true) { tab.reload() } else { other.click("Hint (3)") }
  expect shortfall(tab) == "" and heights(tab)[0] == "12 floors" and is_practice(tab)
}

test "the words taken are still told while the rival builds on, and at the ending" {
  tab = open_game("HALL CAMP")
  top_out_and_watch(tab)
  expect tab.is_visible("You could have reached 21 floors, going on from HALL:")
  tab.click(offer)
  expect heights(tab)[0] == "19 floors" and tab.count(css(".waiting")) == 1
  expect shortfall(tab) == "The Grand Spire took 2 of your ghost's words first."
  wait(20s)
  expect tab.count(css(".ending")) == 1
  expect shortfall(tab) == "The Grand Spire took 2 of your ghost's words first."
}

test "the words taken are told if the ghost ends the game at once, but not in the next town" {
  tab = open_game("HALL CAMP", rival: :dovecote)
  top_out_and_watch(tab)
  tab.click(offer)
  expect heights(tab) == ["20 floors", "10 floors"] and tab.count(css(".ending")) == 1
  wait(1s)
  expect shortfall(tab) == "Lady Dovecote took 1 of your ghost's words first."
  tab.click("Next town")
  expect shortfall(tab) == ""
}

test "each floor that the ending promised is either built or said to be taken" {
  set_time_limit(120s)
  rival = each(Rival.dovecote, :belfry, :spire)
  tab = open_dealt(rival, u32(each(0..6)))
  top_out_and_watch(tab)
  promised = tab.texts(css(".ghost-tower.player .reach"))[0].to_int() else panic("it's a height")
  tab.click(offer)
  missing = promised - towers(tab)[0].words().list().size
  expect shortfall(tab)
    == if missing == 0 { "" } else { "{rival.title} took {missing} of your ghost's words first." }
}

test "a double click on Build can't build the ghost, nor one on that start another game" {
  tab = open_game("CAMP HALL DAMP LYNX")
  spell(tab, "FUZZ")
  tab.click("Build")
  expect tab.is_disabled(offer)
  wait(1s)
  tab.click(offer)
  expect heights(tab)[0] == "23 floors" and tab.is_focused(css(".ending h2"))
  expect tab.is_disabled("Next town") and tab.is_disabled("Retry this town")
}

test "the game can go on after the ghost, with the draft cleared in every tab" {
  tab = open_game("POTS VATS")
  other = open_tab("/")
  spell(tab, "ZZ")
  spell(other, "YY")
  top_out_and_watch(tab)
  expect listed_ghost(tab) == "ROTS SOTS SOUS SOWS TOWS VOWS"
  tab.click(offer)
  wait(20s)
  for shown in [tab, other] {
    expect towers(shown) == ["POTS ROTS SOTS SOUS SOWS TOWS", "VATS VETS VOWS WOWS"]
    expect draft(shown) == "" and shown.is_enabled("Build") and shown.is_enabled("Hint (3)")
  }

  expect tab.is_focused(css("#draft"))
  build(tab, "TOYS")
  expect other.is_visible("You're the tallest in town, by 3 floors!")
}

test "in practice, a floor that's built in one tab leaves another's draft alone" {
  tab = open_draw()
  choose_to_go_back(tab, "WAXY")
  other = open_tab("/")
  spell(other, "ZZ")
  build(tab, "HATE")
  wait(1s)
  expect towers(other) == ["DATE GATE HATE", "EASE VOWS WOWS"] and draft(other) == "ZZ"
}
