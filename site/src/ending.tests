import test_tabs { css, open_tab, wait }
import ./pages {
  build, draft, drawn, heights, open_game, rooms, spell, top_floor, top_out, top_out_and_watch,
}

with test_tabs

// The ghosts' heights in these tests came from a separate program.

test "the result names the taller tower, and the margin" {
  (words, expected) = each(
    ("CAMP HALL DAMP LYNX FUZZ", "You're the tallest in town, by 1 floor!"),
    ("CAMP HALL FUZZ HALT HINT LYNX", "The Grand Spire wins by 2 floors."),
    ("CAMP HALL FUZZ LYNX", "A dead heat. Nobody is pleased."),
  )
  expect open_game(words).texts(css(".ending h2")) == [expected]
}

test "the ending shows the player's account, and names the earliest of the most wasteful words" {
  tab = open_game("DATE EASE GATE FATE LATE MATE", rival: :belfry)
  top_out_and_watch(tab)
  expect tab.texts(css(".ending .account dd")) == ["3", "0", "2", "1", "17"]
  expect tab.texts(css(".worst")) == ["Your most wasteful word was GATE, which wasted 1 floor."]
}

test "the ending names no word if none of the player's wasted a floor" {
  tab = open_game("CAMP HALL DAMP LYNX")
  top_out(tab)
  expect tab.texts(css(".ending .account dd")) == ["2", "0", "0", "0", "21"]
  expect tab.count(css(".worst")) == 0
}

test "ghosts only come out at the end, and the picture and the story agree about them" {
  tab = open_game("CAMP HALL DAMP LYNX")
  expect tab.count(css(".ghost-tower")) == 0
  build(tab, "FUZZ")
  expect tab.texts(css(".story p")) == [
    "You could have reached 23 floors, going on from DAMP:",
    "The Grand Spire could have reached 21 floors, going on from HALL:",
  ]
  expect tab.texts(css(".reach")) == ["23", "21"]

  (yours, theirs) = (drawn(tab, ".ghost-tower.player"), drawn(tab, ".ghost-tower.rival"))
  expect yours.words().list().size == 21
  expect tab.texts(css(".story li")).join(" ") == "{yours} {theirs}"
}

test "a ghost's lowest floor is drawn level with the first floor that it replaces" {
  tab = open_game("CAMP HALL DAMP LYNX FUZZ")
  tab.set_reduced_motion(true)
  real = tab.bounding_boxes(css(".tower.player .floor"))[2]
  ghostly = tab.bounding_boxes(css(".ghost-tower.player .floor"))
  expect (ghostly[0].y - real.y).abs() < 1.0 and ghostly[0].x + ghostly[0].width < real.x
  expect tab.bounding_boxes(css(".reach")).all(label => label.y > 0.0)
}

test "a tower that went as high as it could has no ghost" {
  tab = open_game("FUZZ LYNX")
  expect tab.texts(css(".story"))[0]
    == "You couldn't have gone higher with the words that were left."
  expect tab.count(css(".ghost-tower")) == 0
}

test "a player with no word left tops out, and the rival builds on alone" {
  tab = open_game("CAMP HALL")
  build(tab, "FUZZ")
  expect tab.is_visible("No word fits on FUZZ, so you've topped out. The Grand Spire builds on…")
  expect rooms(tab) == ["Topped out", "Room for 22 more"]
  expect tab.count(css(".player .flag")) == 1 and tab.count(css(".rival .flag")) == 0
  wait(20s)
  expect tab.is_visible("The Grand Spire wins by 21 floors.")
}

test "topping out asks first" {
  tab = open_game("CAMP HALL DAMP LYNX")
  tab.click("Top out")
  expect tab.is_visible("Top out at 2 floors?")
  tab.press("x")
  tab.click("Keep building")
  expect rooms(tab) == ["Room for 21 more", "Topped out"] and draft(tab) == ""
  top_out(tab)
  expect tab.is_visible("A dead heat. Nobody is pleased.")
}

test "an answer about a game that has since moved on does nothing" {
  tab = open_game("CAMP HALL DAMP LYNX")
  tab.click("Top out")
  build(open_tab("/"), "LAMP")
  tab.click("Stop here")
  expect top_floor(tab) == "LAMP"
}

test "a town can be retried from the same ground floors, or left for a new one" {
  tab = open_tab("/")
  grounds = drawn(tab, ".tower")
  for button in ["Retry this town", "Next town"] {
    spell(tab, "ZZ")
    top_out_and_watch(tab)
    tab.click(button)
    expect heights(tab) == ["1 floor", "1 floor"] and draft(tab) == ""
    expect (drawn(tab, ".tower") == grounds) == (button == "Retry this town")
  }
}

test "a second click on the last floor's Build can't start another game" {
  tab = open_game("CAMP HALL DAMP LYNX")
  spell(tab, "FUZZ")
  tab.click("Build")
  expect tab.is_disabled("Next town") and tab.is_disabled("Retry this town")
  wait(1s)
  expect tab.is_enabled("Next town") and tab.is_enabled("Retry this town")
}

test "each ghost is drawn from the ground up, and the rival's stays in view when it's the taller" {
  tab = open_game("ROWS BABE TOYS LYNX")
  tab.set_reduced_motion(true)
  expect tab.texts(css(".reach")) == ["5", "32"]
  expect tab.bounding_boxes(css(".reach")).all(label => label.y > 0.0)
  for side in ["player", "rival"] {
    floors = tab.bounding_boxes(css(".ghost-tower.{side} .floor"))
    expect floors.size > 1 and every i in 1..floors.size { floors[i].y < floors[i - 1].y }
  }
}

test "a player who gives up is told their own room, and not that no word fits" {
  tab = open_game("ROWS HALL")
  tab.click("Top out")
  expect tab.is_visible("You'll stop building, though there's room for 4 more.")
  tab.click("Stop here")
  expect tab.is_visible("You've topped out. The Grand Spire builds on…")
}

test "the rival's ghost gains a floor if yours can go as high by other words" {
  expect open_game("FEAR LANE FUZZ LYNX").texts(css(".reach")) == ["23", "21"]
}

test "the rival isn't denied a ghost for the sake of words that yours can do without" {
  tab = open_game("""
    READ BIDS REED BIGS RILE CIGS RIPE DIGS RITE DIMS SLUE DINS SMUG FINS SOUK GINS SOUL KINS
    SOUP KIPS SOUS LIPS SOWS NIPS TOWS PIPS WOWS RIPS SIPS SOPS TOPS TOSS TOTS TUTS TUTU
    """)
  expect tab.texts(css(".score .height b")) == ["14", "21"]
  expect tab.texts(css(".reach")) == ["20", "22"]
}
