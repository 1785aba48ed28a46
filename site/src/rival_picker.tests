import json
import test_tabs { BrowserTab, css, open_tab, wait }
import ./game { Game }
import ./helpers { spelled }
import ./pages {
  choose_rival, draft, drawn, heights, open_game, spell, tallies, top_floor, top_out,
  top_out_and_watch,
}
import ./rival { Rival }

with test_tabs

test "choosing a rival starts a new game against it" {
  tab = open_game("CAMP HALL DAMP HALT")
  spell(tab, "LA")
  choose_rival(tab, :belfry)
  expect tab.texts(css(".score h2")) == ["You", "Baron Belfry"]
  expect heights(tab) == ["1 floor", "1 floor"] and draft(tab) == ""
  expect tab.count(css("dialog")) == 0 and tab.count(css(".tower.rival.look-belfry")) == 1
}

test "New game warns only if it would pull down floors that the player is building" {
  (words, is_topped_out, is_warned) = each(
    ("CAMP HALL DAMP HALT", false, true),
    ("CAMP HALL", false, false),
    ("CAMP HALL", true, false),
    ("DATE EASE SOWS VOWS WOWS", false, false),
  )
  tab = open_game(words)
  if is_topped_out {
    top_out(tab)
    wait(1s)
    expect heights(tab) == ["1 floor", "3 floors"] and tab.count(css(".waiting")) == 1
  }

  tab.click("New game")
  expect tab.is_visible("Choose a rival")
  expect tab.is_visible("The towers that you're building now will be pulled down.") == is_warned
}

// The tower that this rival would build in the tab's town, if the player topped out at once.
fn tower_by(rival: Rival, tab: BrowserTab) -> Text {
  saved = json.decode<Game>(tab.stored(:local, "game") else "")
  var game = Game(rival, saved.seed)
  game.make(:top_out)
  while not game.town.is_finished() { game.make(:rival_builds) }
  spelled(game.town.rival.floors)
}

test "the rival that was chosen is the one that builds" {
  chosen = each(Rival.dovecote, :belfry, :spire)
  tab = open_tab("/")
  choose_rival(tab, chosen)
  top_out_and_watch(tab)
  for rival in Rival.all {
    expect (drawn(tab, ".tower.rival") == tower_by(rival, tab)) == (rival == chosen)
  }
}

test "the next game is against the same rival" {
  rival = each(Rival.dovecote, :belfry, :spire)
  tab = open_game("CAMP HALL FUZZ LYNX", rival: rival)
  wait(1s)
  tab.click(each("Next town", "Retry this town"))
  expect heights(tab) == ["1 floor", "1 floor"]
    and tab.texts(css(".score h2")) == ["You", rival.title]
}

test "canceling keeps the game" {
  tab = open_game("CAMP HALL DAMP HALT")
  expect tallies(tab) == ["Not met yet", "Not met yet", "Not met yet"]
  expect top_floor(tab) == "DAMP"
}

test "a rival that was thinking doesn't build in the new game" {
  tab = open_game("CAMP HALL DAMP")
  choose_rival(tab, :belfry)
  wait(5s)
  expect heights(tab) == ["1 floor", "1 floor"]
}
