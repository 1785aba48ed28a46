import test_tabs { BrowserTab, css, open_tab, wait }
import ./pages {
  build, choose_rival, go_back_and_practice, heights, is_practice, open_game, spell, tallies,
  top_out, towers, with_idle_window,
}

with test_tabs

const no_record: List<Text> = ["Not met yet", "Not met yet", "Not met yet"]

test "with two tabs open, the rival still builds just one floor a turn" {
  tab = open_game("CAMP HALL")
  other = open_tab("/")
  spell(other, "LAMP")
  build(tab, "DAMP")
  other.press("enter")
  wait(5s)
  expect heights(tab) == ["2 floors", "2 floors"] and heights(other) == heights(tab)
}

// The rival has 22 floors to build, at 450 ms each. Its next is an early one, or the one that would
// end the game.
fn open_with_floor_due() -> BrowserTab {
  tab = open_game("CAMP HALL")
  top_out(tab)
  height = each(3, 22)
  wait(450ms * (height - 1) + 200ms)
  expect heights(tab) == ["1 floor", "{height} floors"]
  tab
}

test "a new game stands, though an idle window builds the old one's next floor" {
  tab = open_with_floor_due()
  idle = with_idle_window(tab, () => {
    choose_rival(tab, :dovecote)
    wait(500ms)
  })

  wait(15s)
  for shown in [tab, idle, open_tab("/")] {
    expect shown.texts(css(".score h2")) == ["You", "Lady Dovecote"]
    expect heights(shown) == ["1 floor", "1 floor"] and tallies(shown) == no_record
  }
}

test "going back stands, though an idle window builds the next floor" {
  tab = open_with_floor_due()
  idle = with_idle_window(tab, () => {
    go_back_and_practice(tab, "topping out")
    wait(500ms)
  })

  wait(15s)
  for shown in [tab, idle, open_tab("/")] {
    expect towers(shown) == ["CAMP", "HALL"] and is_practice(shown)
    expect tallies(shown) == no_record
  }
}

test "the rival builds on in an idle window, and its win is counted once and for good" {
  tab = open_game("CAMP HALL")
  idle = open_tab("/")
  top_out(tab)
  if each(true, false) { tab.close() }
  wait(15s)
  one_loss = "Won 0, lost 1, drawn 0. Your best: 1 floor"
  for shown in [idle, open_tab("/")] {
    expect shown.is_visible("The Grand Spire wins by 22 floors.") and tallies(shown)[2] == one_loss
  }

  idle.click("Next town")
  expect tallies(idle)[2] == one_loss and tallies(open_tab("/"))[2] == one_loss
}
