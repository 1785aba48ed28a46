import json
import test_tabs { BrowserTab, css, open_tab, wait }
import ./game { Game }
import ./helpers { spelled }
import ./pages {
  build, choose_rival, draft, drawn, heights, open_game, spell, tallies, top_floor, top_out,
  top_out_and_watch,
}
import ./rival { Rival }

with test_tabs

test "choosing a rival starts a new game against it" {
  tab = open_game("CAMP HALL DAMP HALT")
  spell(tab, "LA")
  choose_rival(tab, :belfry)
  expect tab.texts(css(".score h2")) == ["You", "Baron Belfry"]
  expect heights(tab) == ["1 floor", "1 floor"] and draft(tab) == ""
  expect tab.count(css("dialog")) == 0 and tab.count(css(".tower.rival.look-belfry")) == 1
}

test "New game warns only if it would pull down floors that the player is building" {
  (words, is_topped_out, is_warned) = each(
    ("CAMP HALL DAMP HALT", false, true),
    ("CAMP HALL", false, false),
    ("CAMP HALL", true, false),
    ("DATE EASE SOWS VOWS WOWS", false, false),
  )
  tab = open_game(words)
  if is_topped_out {
    top_out(tab)
    wait(1s)
    expect heights(tab) == ["1 floor", "3 floors"] and tab.count(css(".waiting")) == 1
  }

  tab.click("New game")
  expect tab.is_visible("Choose a rival")
  expect tab.is_visible("The towers that you're building now will be pulled down.") == is_warned
}

// The tower that this rival would build in the tab's town, if the player topped out at once.
fn tower_by(rival: Rival, tab: BrowserTab) -> Text {
  saved = json.decode<Game>(tab.stored(:local, "game") else "")
  var game = Game(rival, saved.seed)
  game.make(:top_out)
  while not game.town.is_finished() { game.make(:rival_builds) }
  spelled(game.town.rival.floors)
}

test "the rival that was chosen is the one that builds" {
  chosen = each(Rival.dovecote, :belfry, :spire)
  tab = open_tab("/")
  choose_rival(tab, chosen)
  top_out_and_watch(tab)
  for rival in Rival.all {
    expect (drawn(tab, ".tower.rival") == tower_by(rival, tab)) == (rival == chosen)
  }
}

test "the next game is against the same rival" {
  rival = each(Rival.dovecote, :belfry, :spire)
  tab = open_game("CAMP HALL FUZZ LYNX", rival: rival)
  wait(1s)
  tab.click(each("Next town", "Retry this town"))
  expect heights(tab) == ["1 floor", "1 floor"]
    and tab.texts(css(".score h2")) == ["You", rival.title]
}

test "canceling keeps the game" {
  tab = open_game("CAMP HALL DAMP HALT")
  expect tallies(tab) == ["Not met yet", "Not met yet", "Not met yet"]
  expect top_floor(tab) == "DAMP"
}

test "a rival that was thinking doesn't build in the new game" {
  tab = open_game("CAMP HALL DAMP")
  choose_rival(tab, :belfry)
  wait(5s)
  expect heights(tab) == ["1 floor", "1 floor"]
}

test "results add up under the right rival" {
  build(open_game("CAMP HALL DAMP LYNX", rival: :belfry), "FUZZ")
  build(open_game("CAMP LYNX", rival: :belfry), "FUZZ")
  tab = open_game("CAMP LYNX", rival: :dovecote)
  top_out(tab)
  expect tallies(tab) == [
    "Won 0, lost 0, drawn 1. Your best: 1 floor",
    "Won 2, lost 0, drawn 0. Your best: 3 floors",
    "Not met yet",
  ]
}

test "a game is counted once, however many tabs watch it end" {
  tab = open_game("CAMP HALL")
  other = open_tab("/")
  build(tab, "FUZZ")
  wait(20s)
  tab.reload()
  wait(5s)
  expect tallies(other)[2] == "Won 0, lost 1, drawn 0. Your best: 2 floors"
}

test "a saved record with absurd counts still lets a rival be chosen" {
  tab = open_game("CAMP HALL")
  tab.store(:local, "record", `{"belfry":{"won":9223372036854775807,"lost":1}}`)
  tab.reload()
  expect tallies(tab)[1] == "Won 9223372036854775807, lost 1, drawn 0. Your best: 0 floors"
}

test "a count that can go no higher stays as it is, and the rest of the result is kept" {
  tab = open_game("CAMP LYNX")
  tab.store(:local, "record", `{"spire":{"won":9223372036854775807}}`)
  build(tab, "FUZZ")
  expect tallies(tab)[2] == "Won 9223372036854775807, lost 0, drawn 0. Your best: 2 floors"
}

test "a game that's abandoned isn't counted" {
  tab = open_game("CAMP HALL DAMP HALT")
  choose_rival(tab, :belfry)
  expect tallies(tab) == ["Not met yet", "Not met yet", "Not met yet"]
}

test "the same moves in a retried town are another game, and count again" {
  tab = open_game("CAMP HALL FUZZ LYNX")
  for losses in 1..=2 {
    wait(1s)
    tab.click("Retry this town")
    top_out(tab)
    wait(15s)
    expect tallies(tab)[2] == "Won 0, lost {losses}, drawn 0. Your best: 1 floor"
  }
}

test "the first move closes the record to tabs on an older version, and changes no tally" {
  tab = open_game("CAMP HALL")
  tab.store(:local, "record", `{"spire":{"won":0,"lost":1,"drawn":0,"best_height":2}}`)
  build(tab, "DAMP")
  expect (tab.stored(:local, "record") else "").contains(`"last_counted"`)
  expect tallies(tab)
    == ["Not met yet", "Not met yet", "Won 0, lost 1, drawn 0. Your best: 2 floors"]
}

test "an older version's game is counted once, whether it was saved before it ended or after" {
  (words, losses) = each(("CAMP HALL FUZZ", 2), ("CAMP HALL FUZZ HALT HINT LYNX", 1))
  tab = open_game(words)
  tab.store(:local, "record", `{"spire":{"won":0,"lost":1,"drawn":0,"best_height":2}}`)
  other = open_tab("/")
  wait(15s)
  expected = "Won 0, lost {losses}, drawn 0. Your best: 2 floors"
  expect tallies(tab)[2] == expected and tallies(other)[2] == expected
  tab.click("Next town")
  other.reload()
  expect tallies(other)[2] == expected
}
