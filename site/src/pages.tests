// Helpers for the page tests.
import json
import test_tabs { BrowserTab, css, open_blank_tab, wait }
import ./game { Game }
import ./helpers { town_after }
import ./record { Record, Tally }
import ./rival { Rival }

// Opens the page with this text as its saved game.
pub fn open_saved(game: Str, has_touch: Bool = false) -> BrowserTab {
  tab = open_blank_tab()
  if has_touch { tab.add_touch_screen() }
  tab.store(:local, "game", game)
  tab.visit("/")
  tab
}

// Opens the page on a saved game in which these words have been built, as for `town_after`.
pub fn open_game(words: Str, rival: Rival = :spire, has_touch: Bool = false) -> BrowserTab {
  town = json.encode(town_after(words))
  game = `{"rival":` + json.encode(rival) + `,"seed":1,"town":` + town + "}"
  open_saved(game, has_touch: has_touch)
}

pub fn open_dealt(rival: Rival, seed: u32, has_touch: Bool = false) -> BrowserTab {
  open_saved(json.encode(Game(rival, seed)), has_touch: has_touch)
}

pub fn spell(tab: BrowserTab, word: Str) {
  for letter in word.lower_ascii().chars { tab.press("{letter}") }
}

pub fn build(tab: BrowserTab, word: Str) {
  spell(tab, word)
  tab.press("enter")
}

pub fn top_out(tab: BrowserTab) {
  tab.click("Top out")
  tab.click("Stop here")
}

// Tops out, and waits until the rival has finished and the ending's buttons are ready.
pub fn top_out_and_watch(tab: BrowserTab) {
  top_out(tab)
  wait(20s)
}

pub fn choose_rival(tab: BrowserTab, rival: Rival) {
  tab.click("New game")
  tab.click(css(".choice b", text: rival.title))
}

pub fn choose_to_go_back(tab: BrowserTab, deed: Str) {
  tab.click("Logbook")
  tab.click("Go back to before {deed}")
}

// Goes back in a game that would still count, and so has to be asked.
pub fn go_back_and_practice(tab: BrowserTab, deed: Str) {
  choose_to_go_back(tab, deed)
  tab.click("Go back and practice")
}

pub fn draft(tab: BrowserTab) -> Text { tab.texts(css(".draft b")).join("") }

pub fn top_floor(tab: BrowserTab) -> Text { tab.texts(css(".beneath .tile")).join("") }

pub fn advice(tab: BrowserTab) -> Text { tab.texts(css(".advice")).join("") }

pub fn heights(tab: BrowserTab) -> List<Text> { tab.texts(css(".score .height")) }

pub fn rival_name(tab: BrowserTab) -> Text { tab.texts(css(".score.rival h2")).join("") }

pub fn rooms(tab: BrowserTab) -> List<Text> { tab.texts(css(".score .room")) }

// The words that are drawn inside this part of the picture, from the lowest up.
pub fn drawn(tab: BrowserTab, selector: Str) -> Text {
  tab.texts(css("{selector} .floor text")).chunks(4).map(letters => letters.join("")).join(" ")
}

// The rows of the open logbook.
pub fn logged(tab: BrowserTab) -> List<Text> {
  cells = tab.texts(css(".logbook tr:has(.by-player, .by-rival) td:nth-child(-n+4)"))
  cells.chunks(4).map(row => row.join(", "))
}

// Each account in the open logbook, as built, room, wasted, taken and given up.
pub fn accounts(tab: BrowserTab) -> List<Text> {
  tab.texts(css(".logbook .account dd")).chunks(5).map(figures => figures.join(" "))
}

pub fn said(tab: BrowserTab) -> Text { tab.texts(css(".speech")).join("") }

pub fn offers_ghost(tab: BrowserTab) -> Bool {
  tab.count(css("button"), showing: "Build my ghost") == 1
}

// What the page says of the ghost's words that the rival took.
pub fn shortfall(tab: BrowserTab) -> Text { tab.texts(css(".shortfall")).join("") }

pub fn tallies(tab: BrowserTab) -> List<Text> {
  tab.click("New game")
  shown = tab.texts(css(".choice small"))
  tab.click("Cancel")
  shown
}

pub fn towers(tab: BrowserTab) -> List<Text> {
  [drawn(tab, ".tower.player"), drawn(tab, ".tower.rival")]
}

pub fn is_practice(tab: BrowserTab) -> Bool { tab.texts(css(".practice")) == ["Practice"] }

// The logbook's rows, and then its accounts.
pub fn logbook(tab: BrowserTab) -> List<Text> {
  tab.click("Logbook")
  shown = logged(tab) + accounts(tab)
  tab.click("Close")
  shown
}

// This is one loss to the Grand Spire, with a best height of 1.
pub fn store_one_loss(tab: BrowserTab) {
  tab.store(:local, "record", json.encode(Record { spire: Tally { lost: 1, best_height: 1 } }))
}

pub fn says_unsaved(tab: BrowserTab) -> Bool {
  tab.count(css("[role=alert]"), showing: "couldn't be saved") == 1
}

// All that this tab's browser keeps for the site.
pub fn saves(tab: BrowserTab) -> Map<Text, Text> {
  Map.of(tab.stored_keys(:local), key => (key, tab.stored(:local, key) else panic("it's listed")))
}

// Opens the page in another browser, on a copy of this one's storage.
pub fn open_copy(tab: BrowserTab, browser: Str) -> BrowserTab {
  other = open_blank_tab(browser: browser)
  for key, text in saves(tab) { other.store(:local, key, text) }
  other.visit("/")
  other
}

// A real window hears of another's saves a little late, and meanwhile may save over them. This runs
// the steps with a second window open, which nobody touches, and which hears nothing until they're
// over. Whatever it has saved by then lands last.
pub fn with_idle_window(tab: BrowserTab, steps: fn()) -> BrowserTab {
  (idle, at_first) = (open_copy(tab, "idle"), saves(tab))
  steps()
  for key, text in saves(idle) {
    if at_first.get(key) != text { tab.store(:local, key, text) }
  }

  for key, text in saves(tab) { idle.store(:local, key, text) }
  idle
}
