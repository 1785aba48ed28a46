// Which results go in the record. Those whose saves fail are in full_storage.tests.
import test_tabs { open_tab, wait }
import ./pages { build, choose_rival, open_game, tallies, top_out }

with test_tabs

test "results add up under the right rival" {
  build(open_game("CAMP HALL DAMP LYNX", rival: :belfry), "FUZZ")
  build(open_game("CAMP LYNX", rival: :belfry), "FUZZ")
  tab = open_game("CAMP LYNX", rival: :dovecote)
  top_out(tab)
  expect tallies(tab) == [
    "Won 0, lost 0, drawn 1. Your best: 1 floor",
    "Won 2, lost 0, drawn 0. Your best: 3 floors",
    "Not met yet",
  ]
}

test "a game that's abandoned isn't counted" {
  tab = open_game("CAMP HALL DAMP HALT")
  choose_rival(tab, :belfry)
  expect tallies(tab) == ["Not met yet", "Not met yet", "Not met yet"]
}

test "a game is counted once, however many tabs watch it end" {
  tab = open_game("CAMP HALL")
  other = open_tab("/")
  build(tab, "FUZZ")
  wait(20s)
  tab.reload()
  wait(5s)
  expect tallies(other)[2] == "Won 0, lost 1, drawn 0. Your best: 2 floors"
}

test "the same moves in a retried town are another game, and count again" {
  tab = open_game("CAMP HALL FUZZ LYNX")
  for losses in 1..=2 {
    wait(1s)
    tab.click("Retry this town")
    top_out(tab)
    wait(15s)
    expect tallies(tab)[2] == "Won 0, lost {losses}, drawn 0. Your best: 1 floor"
  }
}
