import test_tabs { css, open_tab, wait }
import ./pages {
  advice, build, choose_rival, choose_to_go_back, draft, go_back_and_practice, heights, is_practice,
  logbook, open_game, rooms, said, spell, tallies, top_out, top_out_and_watch, towers,
}
import ./rival { Rival }

with test_tabs

const agree = "Go back and practice"

test "only the player's rows offer to go back" {
  tab = open_game("DATE EASE GATE FATE LATE MATE")
  tab.click("Logbook")
  expect tab.texts(css("tr:has(button) b")) == ["GATE", "LATE"]
}

test "going back asks first, and declining changes nothing" {
  tab = open_game("DATE EASE GATE FATE LATE MATE", rival: :belfry)
  tab.click("Hint (3)")
  (shown, saved) = (tab.screen(), tab.stored(:local, "game"))
  choose_to_go_back(tab, "LATE")
  expect tab.is_visible("Go back to before LATE?")
  tab.click("Keep playing")
  tab.click("Close")
  expect tab.screen() == shown and tab.stored(:local, "game") == saved and not is_practice(tab)
}

test "going back undoes both towers, in every tab and after a reload" {
  tab = open_game("DATE EASE GATE FATE LATE MATE", rival: :belfry)
  tab.click("Hint (3)")
  other = open_tab("/")
  other.click("Hint (2)")
  go_back_and_practice(tab, "LATE")
  if each(false, true) { tab.reload() }
  for shown in [tab, other, open_tab("/")] {
    expect towers(shown) == ["DATE GATE", "EASE FATE"] and is_practice(shown)
    expect shown.is_enabled("Build") and shown.is_enabled("Hint (2)") and draft(shown) == ""
    expect logbook(shown) == [
      "You, GATE, 1 floor, A floor",
      "Baron Belfry, FATE, None, Nothing",
      "2 20 1 0 0",
      "2 20 0 1 0",
    ]
  }

  spell(tab, "MATE")
  expect advice(tab)
    == "MATE leaves room for 17 more. That wastes 2 floors. It costs Baron Belfry a floor."
}

test "the rival's remark is as it was" {
  (grounds, first, second) = each(
    ("ROWS SOUS", "SOWS", "VOWS"),
    ("CAMP HALL", "WASP", "WATT"),
    ("CAMP HALL", "DAMP", "FUZZ"),
  )
  tab = open_game(grounds)
  greeting = said(tab)
  build(tab, first)
  wait(1s)
  remark = said(tab)
  build(tab, second)
  choose_to_go_back(tab, second)
  if tab.count(css("dialog.confirm")) > 0 { tab.click(agree) }
  expect said(tab) == remark
  choose_to_go_back(tab, first)
  expect said(tab) == greeting
}

test "a finished game is counted, and practice on it changes nothing in the record" {
  tab = open_game("DATE EASE SOWS VOWS", rival: :belfry)
  build(tab, "WOWS")
  expect tab.is_visible("You're the tallest in town, by 1 floor!") and not is_practice(tab)
  expect logbook(tab)[3..] == ["3 0 19 1 0", "2 0 19 2 0"]
  expect tab.texts(css(".worst")) == ["Your most wasteful word was SOWS, which wasted 18 floors."]
  counted: List<Text> = [
    "Not met yet",
    "Won 1, lost 0, drawn 0. Your best: 3 floors",
    "Not met yet",
  ]
  expect tallies(tab) == counted

  choose_to_go_back(tab, "WOWS")
  expect tab.count(css("dialog, .ghost-tower, .flag")) == 0 and is_practice(tab)
  expect rooms(tab) == ["Room for 2 more", "Room for 1 more"]
  build(tab, "TOWS")
  wait(1s)
  build(tab, "TOYS")
  expect towers(tab) == ["DATE SOWS TOWS TOYS", "EASE VOWS WOWS"]
  expect tab.is_visible("You're the tallest in town, by 1 floor!") and is_practice(tab)
  expect tab.is_visible("This was practice, so your record is unchanged.")
  expect tab.count(css(".ghost-tower")) == 2
  expect logbook(tab)[5..] == ["4 0 18 1 0", "3 0 19 1 0"] and tallies(tab) == counted
}

test "each way of starting a game after practice starts one that counts" {
  tab = open_game("CAMP LYNX FUZZ", rival: :belfry)
  choose_to_go_back(tab, "FUZZ")
  tab.click("Hint (3)")
  top_out(tab)
  wait(1s)
  expect tab.stored(:local, "record") is none
  button = each("Retry this town", "Next town", "New game")
  if button == "New game" { choose_rival(tab, :belfry) } else { tab.click(button) }
  expect not is_practice(tab) and tab.is_enabled("Hint (3)")
  expect logbook(tab) == ["1 22 0 0 0", "1 22 0 0 0"]
  top_out_and_watch(tab)
  expect tallies(tab)[1] == "Won 0, lost 1, drawn 0. Your best: 1 floor"
}

test "going back stops a rival that's thinking, and it answers the same moves in the same way" {
  tab = open_tab("/")
  choose_rival(tab, each(Rival.dovecote, :belfry, :spire))
  other = open_tab("/")
  grounds = towers(tab)
  var played = List<Text>(), answered = List<List<Text>>()
  for left in [3, 2, 1] {
    tab.click("Hint ({left})")
    played.push(draft(tab))
    tab.click("Build")
    if left > 1 { wait(1s) }
    answered.push(towers(tab))
  }

  expect heights(tab) == ["4 floors", "3 floors"]
  go_back_and_practice(tab, played[0])
  wait(10s)
  expect towers(tab) == grounds and towers(other) == grounds and tab.is_enabled("Build")
  for turn in 0..2 {
    build(tab, played[turn])
    wait(1s)
    expect towers(tab) == answered[turn]
  }
}

test "topping out can be undone, even if the game ends while the question is open" {
  tab = open_game("CAMP HALL DAMP HALT")
  top_out(tab)
  choose_to_go_back(tab, "topping out")
  (pause, tally) = each((1s, "Not met yet"), (20s, "Won 0, lost 1, drawn 0. Your best: 2 floors"))
  wait(pause)
  tab.click(agree)
  wait(20s)
  expect towers(tab) == ["CAMP DAMP", "HALL HALT"] and tab.is_enabled("Build")
  expect is_practice(tab) and tallies(tab)[2] == tally
}

test "an answer about a game that another tab has replaced does nothing" {
  tab = open_game("CAMP HALL DAMP HALT")
  choose_to_go_back(tab, "DAMP")
  other = open_tab("/")
  choose_rival(other, :belfry)
  dealt = towers(other)
  tab.click(agree)
  expect towers(tab) == dealt and not is_practice(tab)
}

test "the keyboard alone goes back and builds again, even if Enter is held" {
  tab = open_game("DATE EASE GATE FATE LATE MATE")
  tab.press_in("Logbook", "enter")
  for _ in 0..6 {
    if not tab.is_focused("Go back to before LATE") { tab.press("tab") }
  }

  tab.key_down("enter")
  tab.key_repeat("enter")
  tab.key_up("enter")
  expect tab.is_visible("Go back to before LATE?") and not is_practice(tab)
  tab.press_in(agree, "enter")
  expect tab.is_focused(css("#draft"))
  build(tab, "MATE")
  expect towers(tab) == ["DATE GATE MATE", "EASE FATE"]
}
