import test_tabs { css }
import ./pages { advice, draft, open_game, spell }

with test_tabs

test "the help opens and closes, and typing in it spells nothing" {
  tab = open_game("CAMP HALL")
  tab.click("How to play")
  expect tab.count(css("figure")) == 3 and tab.texts(css("figure .dips")) == ["D"]
  spell(tab, "DA")
  tab.click("Let's build")
  expect tab.count(css("figure")) == 0 and draft(tab) == ""
}

test "the game agrees with the help's examples" {
  tab = open_game("CAKE LYNX")
  (word, expected) = each(
    ("FAKE", "FAKE leaves room for 27 more. That wastes 1 floor."),
    ("CARD", "D can't stand on E. It comes earlier in the alphabet."),
    ("FUZZ", "FUZZ would be your last floor. That wastes 28 floors."),
  )
  spell(tab, word)
  expect advice(tab) == expected
}

test "the help explains the logbook and practice" {
  tab = open_game("CAMP HALL")
  tab.click("How to play")
  expect tab.has_text(css(".help"), "The logbook shows what each move wasted")
  expect tab.has_text(css(".help"), "makes the game practice, which never changes your record.")
}

test "the help explains building the ghost" {
  tab = open_game("CAMP HALL")
  tab.click("How to play")
  expect tab.has_text(css(".help"), "Build my ghost goes back to where your ghost branches off")
  expect tab.has_text(css(".help"), "may take one of them first. That word is then skipped.")
}
