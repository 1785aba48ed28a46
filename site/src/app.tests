import test_tabs { css, open_tab, wait }
import ./pages {
  advice, build, draft, drawn, heights, open_dealt, open_game, rooms, spell, top_floor,
}
import ./rival { Rival }

with test_tabs

// The counts and rooms in these tests came from a separate program.

test "a first visit starts a fair game" {
  tab = open_tab("/")
  expect heights(tab) == ["1 floor", "1 floor"]
  expect rooms(tab) == ["Room for 22 more", "Room for 22 more"]
  expect tab.texts(css(".score h2")) == ["You", "Lady Dovecote"]
}

test "the README's first move goes as it says" {
  tab = if each(true, false) { open_tab("/") } else { open_dealt(:dovecote, u32(each(0..8))) }
  spell(tab, "TUTU")
  expect advice(tab).starts_with("TUTU would be your last floor. That wastes 21 floors.")
  tab.click("Hint (3)")
  expect advice(tab).starts_with("{draft(tab)} leaves room for 21 more. That wastes nothing.")
  tab.press("enter")
  expect heights(tab) == ["2 floors", "1 floor"]
  wait(1s)
  expect heights(tab) == ["2 floors", "2 floors"]
}

test "first visits aren't all dealt the same town" {
  towns = ["home", "work", "phone"].map(browser => drawn(open_tab("/", browser: browser), ".tower"))
  expect Set.of(towns).size > 1
}

test "the scores mark whose turn it is" {
  tab = open_game("CAMP HALL")
  expect tab.texts(css(".on-turn h2")) == ["You"]
  build(tab, "DAMP")
  expect tab.texts(css(".on-turn h2")) == ["The Grand Spire"]
}

test "the player builds a floor, and the rival answers" {
  tab = open_game("CAMP HALL")
  expect advice(tab).starts_with("Spell a word to stand on CAMP.")
  build(tab, "DAMS")
  expect top_floor(tab) == "DAMS" and draft(tab) == ""
  expect heights(tab) == ["2 floors", "1 floor"]
  expect tab.is_disabled("Rival's turn…")
  wait(1s)
  expect heights(tab) == ["2 floors", "2 floors"]
  expect rooms(tab) == ["Room for 20 more", "Room for 21 more"]
  expect tab.count(css(".player .built")) == 2 and tab.count(css(".player .free")) == 20
}

test "the page counts the unused words that fit" {
  expect advice(open_game("CAMP HALL DAMP LYNX")) == "491 words fit on DAMP."
  expect advice(open_game("ROWS SOUS TOWS VOWS")) == "2 words fit on TOWS."
  expect advice(open_game("ROWS LYNX VOWS")) == "Just 1 word fits on VOWS."
}

test "a word's waste shows before it's built" {
  tab = open_game("CAMP HALL")
  (word, expected) = each(
    ("DAMP", "DAMP leaves room for 21 more. That wastes nothing."),
    ("DAMS", "DAMS leaves room for 20 more. That wastes 1 floor."),
    ("FUZZ", "FUZZ would be your last floor. That wastes 21 floors."),
  )
  spell(tab, word)
  expect advice(tab) == expected
  expect tab.count(css(if word == "FUZZ" { ".tone-costly" } else { ".tone-good" })) == 1
}

test "the advice says when a word would cost the rival a floor" {
  tab = open_game("BRAG ARCH", rival: :belfry)
  (word, expected) = each(
    ("BUCK", "BUCK leaves room for 21 more. That wastes nothing. It costs Baron Belfry a floor."),
    ("CRAG", "CRAG leaves room for 21 more. That wastes nothing."),
    ("BULK", "BULK leaves room for 20 more. That wastes 1 floor. It costs Baron Belfry a floor."),
  )
  spell(tab, word)
  expect advice(tab) == expected
}

test "the advice names the rival that a last floor would cost" {
  (rival, name) = each(
    (Rival.dovecote, "Lady Dovecote"),
    (Rival.belfry, "Baron Belfry"),
    (Rival.spire, "the Grand Spire"),
  )
  tab = open_game("DATE EASE SOWS VOWS", rival: rival)
  spell(tab, "WOWS")
  expect advice(tab)
    == "WOWS would be your last floor. That wastes 1 floor. It costs {name} a floor."
}

test "the Grand Spire has a capital T only at the start of a sentence" {
  (words, word, expected) = each(
    (
      "BRAG ARCH",
      "BUCK",
      "BUCK leaves room for 21 more. That wastes nothing. It costs the Grand Spire a floor.",
    ),
    ("ROWS VOWS", "VOWS", "The Grand Spire has already used VOWS."),
  )
  tab = open_game(words)
  spell(tab, word)
  expect advice(tab) == expected
}

test "the advice turns from the good color to the costly one at two wasted floors" {
  tab = open_game("CAMP HALL")
  (word, waste, tone) =
    each(("DAMS", "1 floor", ".tone-good"), ("CAPS", "2 floors", ".tone-costly"))
  spell(tab, word)
  expect tab.has_text(css(tone), "That wastes {waste}.")
}

test "each letter shows how far it climbs, and each blank what it takes" {
  tab = open_game("CAMP HALL")
  spell(tab, "FAL")
  expect tab.texts(css(".draft small")) == ["+3", "+0", "−1"]
  expect tab.texts(css(".draft .blank")) == ["P–Z"]
}

test "a word that breaks a rule is explained, and isn't built" {
  tab = open_game("CAMP HALL DAMP HALT")
  (word, expected) = each(
    ("DARK", "K can't stand on P. It comes earlier in the alphabet."),
    ("DAMP", "You've already used DAMP."),
    ("ZZZZ", "ZZZZ isn't in the town's word list."),
  )
  build(tab, word)
  expect advice(tab) == expected and draft(tab) == word
  expect heights(tab) == ["2 floors", "2 floors"] and tab.count(css(".refused")) == 1
}

test "a refusal is forgotten once a word is built" {
  tab = open_game("CAMP LYNX")
  build(tab, "DAM")
  expect tab.count(css(".refused")) == 1
  build(tab, "P")
  expect top_floor(tab) == "DAMP" and tab.count(css(".refused")) == 0
}

test "Enter builds the word even if the focus has left it" {
  tab = open_game("CAMP HALL")
  spell(tab, "DAMP")
  tab.click(css("h1"))
  tab.press("enter")
  expect top_floor(tab) == "DAMP"
}

test "a word that the rival has used is closed to the player" {
  tab = open_game("CAMP HALL DAMP HAMS")
  build(tab, "HAMS")
  expect advice(tab) == "The Grand Spire has already used HAMS."
  expect top_floor(tab) == "DAMP"
}

test "the keys on the screen spell a word, and refuse letters that are too early" {
  tab = open_game("CAMP HALL")
  expect tab.is_disabled("B") and not tab.is_disabled("C")
  for key in ["L", "A", "N", "Erase", "M", "P"] { tab.click(key) }
  expect draft(tab) == "LAMP" and tab.is_disabled("Z")
  tab.click("Build")
  expect top_floor(tab) == "LAMP"
}

test "a fifth letter, a digit and a browser's shortcut spell nothing" {
  tab = open_game("CAMP HALL")
  tab.press("backspace")
  tab.press("ctrl+r")
  spell(tab, "4LAMPS")
  expect draft(tab) == "LAMP"
  tab.press("backspace")
  tab.press("enter")
  expect draft(tab) == "LAM" and top_floor(tab) == "CAMP"
}

test "a word typed during the rival's turn waits for the player's" {
  tab = open_game("CAMP HALL")
  build(tab, "DAMP")
  build(tab, "DAYS")
  expect heights(tab) == ["2 floors", "1 floor"] and draft(tab) == "DAYS"
  expect tab.count(css(".refused")) == 0
}

test "each tower is drawn with its own words, and the leader looks smug" {
  tab = open_game("CAMP HALL DAMP HALT LAMP")
  expect drawn(tab, ".tower.player") == "CAMP DAMP LAMP"
    and drawn(tab, ".tower.rival") == "HALL HALT"
  expect tab.count(css(".player .mood-smug")) == 1 and tab.count(css(".rival .mood-worried")) == 1
  expect tab.attribute(css(".frame > svg"), "aria-label")
    == "Your tower: CAMP, DAMP, LAMP. The Grand Spire: HALL, HALT."
}

test "floors are drawn from the ground up" {
  tab = open_game("CAMP HALL DAMP HALT LAMP HART")
  boxes = tab.bounding_boxes(css(".tower.player .floor"))
  expect boxes.size == 3 and boxes[0].y > boxes[1].y > boxes[2].y
}

test "the view draws back for a rival that's far ahead" {
  tab = open_game("FUZZ BABE")
  tab.set_reduced_motion(true)
  wait(12s)
  floors = tab.bounding_boxes(css(".tower.rival .floor"))
  expect floors.size > 20 and tab.count(css(".ending")) == 0
  expect floors.all(floor => floor.y > 0.0)
}

// Whether the words, as they're drawn, keep each column in order.
fn climbs(words: [Str]) -> Bool {
  every i in 1..words.size {
    every column in 0..4 { words[i - 1][column] <= words[i][column] }
  }
}

test "a whole game, played on the lit keys, is drawn within the rules" {
  set_time_limit(120s)
  tab = open_game(each("CAMP HALL", "NICE PEAK"), rival: each(Rival.dovecote, :belfry, :spire))
  while tab.count(css(".builder")) == 1 {
    for _ in 0..4 { tab.click(tab.texts(css(".lit"))[0]) }
    tab.click("Build")
    wait(1s)
  }

  wait(20s)
  var everything = List<Text>()
  for side in ["player", "rival"] {
    (tower, ghost) = (drawn(tab, ".tower.{side}"), drawn(tab, ".ghost-tower.{side}"))
    (real, ghostly) = (tower.words().list(), ghost.words().list())
    expect tab.texts(css(".score.{side} .height b")) == ["{real.size}"] and climbs(real)
    if tab.texts(css(".ghost-tower.{side} .reach")).first() is some(reach) {
      kept = (reach.to_int() else 0) - ghostly.size
      expect kept + ghostly.size > real.size and climbs(real[..kept] + ghostly)
    }

    for word in real + ghostly { everything.push(word) }
  }

  expect everything.size > 30 and Set.of(everything).size == everything.size
}

test "nothing that's clicked or typed at random breaks the page" {
  set_time_limit(120s)
  tab = open_game(each("CAMP HALL", "ROWS SOUS", "CAMP HALL FUZZ LYNX"))
  tab.run_random_steps(80)
  expect heights(tab).size == 2
}
