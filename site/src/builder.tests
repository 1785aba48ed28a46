import test_tabs { css, open_tab }
import ./pages { advice, choose_rival, draft, heights, open_game, rival_name, spell }

with test_tabs

test "a hint spells a best word, which Enter then builds" {
  tab = open_game("CAMP HALL")
  spell(tab, "ZZ")
  tab.click("Hint (3)")
  expect advice(tab) == "{draft(tab)} leaves room for 21 more. That wastes nothing."
  tab.press("enter")
  expect heights(tab) == ["2 floors", "1 floor"] and tab.is_disabled("Hint (2)")
}

test "there are three hints, and seeing one again is free" {
  tab = open_game("CAMP LYNX")
  for left in [3, 2, 1] {
    tab.click("Hint ({left})")
    hinted = draft(tab)
    tab.press("backspace")
    tab.reload()
    tab.click("Hint ({left - 1})")
    expect draft(tab) == hinted
    tab.click("Build")
  }

  expect heights(tab)[0] == "4 floors" and tab.is_disabled("Hint (0)")
}

// The words that fit on ROWS are SOWS, TOWS, TOYS, VOWS and WOWS.
test "the keys that lead to a word are lit" {
  tab = open_game("ROWS LYNX")
  expect tab.texts(css(".lit")) == ["S", "T", "V", "W"]
  spell(tab, "TO")
  expect tab.texts(css(".lit")) == ["W", "Y"]
  spell(tab, "YS")
  expect tab.count(css(".lit")) == 0
}

test "a word that the rival has taken lights no key" {
  tab = open_game("ROWS VOWS")
  expect tab.texts(css(".lit")) == ["S", "T", "W"]
}

test "the lights can be turned off, and stay off" {
  tab = open_game("ROWS LYNX")
  tab.click("Light the letters that lead to a word")
  tab.reload()
  expect tab.count(css(".lit")) == 0 and not tab.is_disabled("S")
}

test "the lights go off in every tab, and stay off in a new game" {
  tab = open_game("CAMP HALL")
  other = open_tab("/")
  expect other.count(css(".lit")) > 0
  tab.click("Light the letters that lead to a word")
  expect other.count(css(".lit")) == 0
  choose_rival(tab, :belfry)
  for shown in [tab, other] {
    expect rival_name(shown) == "Baron Belfry" and shown.count(css(".lit")) == 0
  }
}

test "holding Enter on Hint shows the word, and doesn't build it" {
  tab = open_game("CAMP HALL")
  tab.focus("Hint (3)")
  tab.key_down("enter")
  tab.key_repeat("enter")
  tab.key_up("enter")
  expect heights(tab) == ["1 floor", "1 floor"] and draft(tab).size == 4
}

// What the page shows once Enter has been held on a control for this many repeats.
fn after_holding(control: Str, typed: Str, repeats: Int) -> Text {
  tab = open_game("CAMP LYNX")
  spell(tab, typed)
  tab.focus(control)
  tab.key_down("enter")
  for _ in 0..repeats { tab.key_repeat("enter") }
  tab.key_up("enter")
  shown = tab.screen()
  tab.close()
  shown
}

test "on any control, holding Enter does just what one press does" {
  control =
    each(css("#draft"), "Build", "Hint (3)", "Top out", "New game", "Logbook", "How to play")
  typed = each("", "LAMP")
  expect after_holding(control, typed, 3) == after_holding(control, typed, 0)
}
