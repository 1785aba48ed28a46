import test_tabs { css, wait }
import ./pages { accounts, build, draft, logged, open_game, spell, top_out }

with test_tabs

test "a new game's logbook has no rows, and each tower has all of its room" {
  tab = open_game("BRAG ARCH", rival: :belfry)
  tab.click("Logbook")
  expect logged(tab).is_empty()
    and tab.is_visible("Nothing has been built on the ground floors yet.")
  expect accounts(tab) == ["1 22 0 0 0", "1 22 0 0 0"]
  expect tab.texts(css(".account h3")) == ["You", "Baron Belfry"]
  expect tab.texts(css(".account.player dt"))
    == ["Built", "Room left", "Wasted", "Taken", "Given up"]
}

test "each floor has a row, and the costly ones are marked" {
  tab = open_game("DATE EASE GATE FATE LATE MATE", rival: :belfry)
  tab.click("Logbook")
  expect logged(tab) == [
    "You, GATE, 1 floor, A floor",
    "Baron Belfry, FATE, None, Nothing",
    "You, LATE, 1 floor, A floor",
    "Baron Belfry, MATE, 1 floor, A floor",
  ]
  expect accounts(tab) == ["3 17 2 1 0", "3 17 1 2 0"]
  expect tab.texts(css("tr:has(.costly) b")) == ["GATE", "LATE", "MATE"]
  expect tab.count(css(".loss svg")) == 6
}

test "a word is marked if it only wastes, or only costs the other tower" {
  tab = open_game("BRAG ARCH")
  (word, row) =
    each(("BUCK", "You, BUCK, None, A floor"), ("FUZZ", "You, FUZZ, 21 floors, Nothing"))
  build(tab, word)
  tab.click("Logbook")
  expect logged(tab) == [row] and tab.count(css(".costly")) == 1
}

test "topping out has a row, and the open logbook follows the rival to the end" {
  tab = open_game("DATE EASE GATE FATE LATE MATE", rival: :belfry)
  top_out(tab)
  tab.click("Logbook")
  wait(20s)
  rows = logged(tab)
  expect rows[4] == "You, Topped out, Gave up 17, Nothing"
    and tab.count(css("tr:has(.costly)"), showing: "Topped out") == 1
  expect rows.size > 10
    and rows[5..].all(row => row.starts_with("Baron Belfry") and row.ends_with("Nothing"))
  expect accounts(tab)[0] == "3 0 2 1 17"
}

test "the longest logbook shows every row" {
  tab = open_game("FUZZ BABE")
  wait(20s)
  tab.click("Logbook")
  expect logged(tab).size == 33
}

test "the logbook closes, and typing in it spells nothing" {
  tab = open_game("CAMP HALL")
  tab.press_in("Logbook", "enter")
  spell(tab, "DA")
  if each(true, false) { tab.press("escape") } else { tab.click("Close") }
  expect tab.count(css("dialog")) == 0 and draft(tab) == "" and tab.is_focused("Logbook")
}
