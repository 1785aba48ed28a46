// Saves that this version of the page didn't write: first older ones, and then damaged ones.
import test_tabs { css, open_blank_tab, open_tab, wait }
import ./pages {
  build, choose_rival, go_back_and_practice, heights, is_practice, logbook, offers_ghost, open_game,
  open_saved, rival_name, said, store_one_loss, tallies, top_out_and_watch, towers,
}

with test_tabs

// This is what the page saved before it had a logbook.
const old_save = `{"rival":"belfry","seed":7,"town":{"player":{"floors":[{"letters":[68,65,84,69]},{"letters":[71,65,84,69]},{"letters":[76,65,84,69]}],"is_topped_out":false},"rival":{"floors":[{"letters":[69,65,83,69]},{"letters":[70,65,84,69]},{"letters":[77,65,84,69]}],"is_topped_out":false},"turn":"player"},"wasted":1,"denied":1,"hints_left":3}`

test "a game that was saved before there was a logbook has all of its own, and still counts" {
  tab = open_tab("/")
  tab.store(:local, "game", old_save)
  tab.reload()
  shown = logbook(tab)
  expect shown[4..] == ["3 17 2 1 0", "3 17 1 2 0"] and not is_practice(tab)
  expect shown == logbook(open_game("DATE EASE GATE FATE LATE MATE", rival: :belfry))
  top_out_and_watch(tab)
  expect tallies(tab)[1] == "Won 0, lost 1, drawn 0. Your best: 3 floors"
}

test "what the rival's word cost the player is read and saved under its older name" {
  tab = open_saved(old_save)
  expect said(tab) == "MATE. Mine! And it costs you a floor. Bong!"
  tab.click("Hint (3)")
  expect (tab.stored(:local, "game") else "").contains(`"wasted":1,"denied":1,"hints_left":2`)
}

test "an older version's game is counted once, whether it was saved before it ended or after" {
  (words, losses) = each(("CAMP HALL FUZZ", 2), ("CAMP HALL FUZZ HALT HINT LYNX", 1))
  tab = open_game(words)
  tab.store(:local, "record", `{"spire":{"won":0,"lost":1,"drawn":0,"best_height":2}}`)
  other = open_tab("/")
  wait(15s)
  expected = "Won 0, lost {losses}, drawn 0. Your best: 2 floors"
  expect tallies(tab)[2] == expected and tallies(other)[2] == expected
  tab.click("Next town")
  other.reload()
  expect tallies(other)[2] == expected
}

test "the first move closes the record to tabs on an older version, and changes no tally" {
  tab = open_game("CAMP HALL")
  tab.store(:local, "record", `{"spire":{"won":0,"lost":1,"drawn":0,"best_height":2}}`)
  build(tab, "DAMP")
  expect (tab.stored(:local, "record") else "").contains(`"last_counted"`)
  expect tallies(tab)
    == ["Not met yet", "Not met yet", "Won 0, lost 1, drawn 0. Your best: 2 floors"]
}

test "a save that can't be read isn't overwritten just by opening the page" {
  tab = open_tab("/")
  tab.store(:local, "game", "from another version")
  tab.reload()
  wait(2s)
  expect tab.stored(:local, "game") == "from another version"
}

test "a new game is saved over one that can't be read, and the record stays as it was" {
  tab = open_saved("from another version")
  store_one_loss(tab)
  tab.reload()
  expect rival_name(tab) == "Lady Dovecote" and heights(tab) == ["1 floor", "1 floor"]
  choose_rival(tab, :belfry)
  dealt = towers(tab)
  tab.reload()
  expect rival_name(tab) == "Baron Belfry" and towers(tab) == dealt
  expect tallies(tab)
    == ["Not met yet", "Not met yet", "Won 0, lost 1, drawn 0. Your best: 1 floor"]
}

test "a reply that can't be read is built again, with no warning" {
  tab = open_game("CAMP HALL", rival: :belfry)
  build(tab, "DAMP")
  wait(1s)
  expect towers(tab) == ["CAMP DAMP", "HALL HARP"] and said(tab) == "HARP. Hmph. A lucky step."
  tab.close()

  reopened = open_blank_tab()
  reopened.store(:local, "reply", "junk")
  reopened.visit("/")
  expect towers(reopened) == ["CAMP DAMP", "HALL"]
  wait(1s)
  expect towers(reopened) == ["CAMP DAMP", "HALL HARP"]
  expect said(reopened) == "HARP. Hmph. A lucky step."
  expect reopened.texts(css("[role=alert]")).all(alert => alert.is_empty())
}

test "a saved game that breaks the rules is replaced by a new one" {
  tab = open_game("CAMP HALL DAMP HALT")
  saved = tab.stored(:local, "game") else ""

  // This turns DAMP into DAME, whose E would stand on a P.
  tab.store(:local, "game", saved.replace("[68,65,77,80]", "[68,65,77,69]"))
  tab.reload()
  expect heights(tab) == ["1 floor", "1 floor"]
}

test "a saved game in which the rival has the turn but no word is replaced by a new one" {
  tab = open_game("CAMP HALL DAMP LYNX")
  saved = tab.stored(:local, "game") else ""
  stuck = saved
    .replace(`"is_topped_out":true`, `"is_topped_out":false`)
    .replace(`"turn":"player"`, `"turn":"rival"`)
  tab.store(:local, "game", stuck)
  tab.reload()
  wait(5s)
  expect heights(tab) == ["1 floor", "1 floor"]
}

test "odd figures in a hand-edited save don't crash the logbook, going back or the ending" {
  odd = each(Int.min_value(), -5, 99, Int.max_value())
  tab = open_tab("/")
  figures = `"wasted":` + "{odd}" + `,"denied":` + "{odd}" + `,"hints_left":` + "{odd}"
  tab.store(:local, "game", old_save.replace(`"wasted":1,"denied":1,"hints_left":3`, figures))
  expect logbook(tab)[4..] == ["3 17 2 1 0", "3 17 1 2 0"]
  go_back_and_practice(tab, "LATE")
  expect tab.is_visible("Hint ({odd})")
  build(tab, "ZZZZ")
  top_out_and_watch(tab)
  expect tab.texts(css(".ending .account dd")) == ["2", "0", "1", "0", "20"]
}

test "a hand-edited town that no game could lead to has a shorter logbook, and can be played out" {
  // The rival has built three floors to the player's one, out of turn.
  tab = open_game("FUZZ HALL HALT LYNX")
  edited = (tab.stored(:local, "game") else "")
    .replace(`[70,85,90,90]}],"is_topped_out":true`, `[67,65,77,80]}],"is_topped_out":false`)
    .replace(`]}],"is_topped_out":true}`, `]}],"is_topped_out":true},"turn":"player"`)
  tab.store(:local, "game", edited)
  expect towers(tab) == ["CAMP", "HALL HALT LYNX"] and logbook(tab) == ["1 22 0 0 0", "3 0 0 0 0"]
  build(tab, "FUZZ")
  expect tab.is_visible("The Grand Spire wins by 1 floor.") and logbook(tab).size >= 2
}

test "a hand-edited ending whose logbook doesn't reach the ghost doesn't offer it" {
  // The rival could have built WOWS, but is made to have sat out three of the player's turns.
  tab = open_game("CAMP LYNX DAMP SOWS WOWS")
  wait(1s)
  expect offers_ghost(tab)
  tab.store(
    :local,
    "game",
    (tab.stored(:local, "game") else "").replace("[76,89,78,88]", "[86,79,87,83]"),
  )
  expect towers(tab) == ["CAMP DAMP SOWS WOWS", "VOWS"] and logbook(tab).size == 2
  expect tab.count(css(".ghost-tower.player")) == 1 and not offers_ghost(tab)
}

test "a saved record with absurd counts still lets a rival be chosen" {
  tab = open_game("CAMP HALL")
  tab.store(:local, "record", `{"belfry":{"won":9223372036854775807,"lost":1}}`)
  tab.reload()
  expect tallies(tab)[1] == "Won 9223372036854775807, lost 1, drawn 0. Your best: 0 floors"
}

test "a count that can go no higher stays as it is, and the rest of the result is kept" {
  tab = open_game("CAMP LYNX")
  tab.store(:local, "record", `{"spire":{"won":9223372036854775807}}`)
  build(tab, "FUZZ")
  expect tallies(tab)[2] == "Won 9223372036854775807, lost 0, drawn 0. Your best: 2 floors"
}
