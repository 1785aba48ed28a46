import test_tabs { css, wait }
import ./pages { build, open_game, rooms, said }

with test_tabs

test "the rival greets the player, thinks, and then names its word" {
  tab = open_game("CAMP HALL")
  expect said(tab) == "I have already counted my floors."
  build(tab, "DAMP")
  expect said(tab) == "…"
  wait(1s)
  word = tab.texts(css(".tower.rival .floor text"))[4..].join("")
  expect said(tab) == "{word}. Correct. Now do it again."
}

test "a greedy jump is laughed at" {
  tab = open_game("CAMP HALL")
  build(tab, "WASP")
  wait(1s)
  expect said(tab).ends_with("I saw that, and so did the town.")
}

test "a small waste is neither praised nor laughed at" {
  tab = open_game("CAMP HALL")
  build(tab, "DAMS")
  wait(1s)
  expect said(tab).ends_with("The air is finer up here.")
}

test "the rival says so when either tower has topped out" {
  expect said(open_game("CAMP HALL FUZZ")) == "Stay and watch. It is educational."
  expect said(open_game("CAMP HALL DAMP LYNX")) == "There are no words above me."
}

// Once SOWS is gone, both towers want TOWS, VOWS and WOWS.
test "when the rival says that it took a floor, the player's room has shrunk by one" {
  tab = open_game("ROWS SOUS")
  build(tab, "SOWS")
  expect rooms(tab)[0] == "Room for 3 more"
  wait(1s)
  expect said(tab) == "TOWS. You needed that. One floor fewer."
  expect rooms(tab)[0] == "Room for 2 more"
}

test "the last word suits the result" {
  (words, expected) = each(
    ("CAMP HALL DAMP LYNX FUZZ", "This will not be in the guidebook."),
    ("CAMP HALL FUZZ HALT LYNX", "Look up. No, further."),
    ("CAMP HALL FUZZ LYNX", "An equal. How disagreeable."),
  )
  expect said(open_game(words)) == expected
}
