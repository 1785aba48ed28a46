import test_tabs { BrowserTab, css, open_tab, wait }
import ./pages {
  build, choose_rival, choose_to_go_back, go_back_and_practice, heights, is_practice, open_game,
  rival_name, saves, says_unsaved, store_one_loss, tallies, top_floor, top_out, towers,
}

with test_tabs

// How many characters Chromium keeps for a site, counting the keys.
const quota = 5 * 1024 * 1024

// Unlike `set_storage_full`, this still lets through a save that needs no more room than is spare.
// It has to come before the page's first save, which adds a key of Stet's that a test can't see.
fn fill_storage(tab: BrowserTab, spare: Int = 0) {
  var used = "filler".size
  for key, text in saves(tab) { used += key.size + text.size }
  tab.store(:local, "filler", "x".repeat(quota - used - spare))
}

fn free_storage(tab: BrowserTab) {
  tab.store(:local, "filler", none)
  tab.set_storage_full(false)
}

fn open_in_chromium(words: Str) -> BrowserTab {
  tab = open_game(words)

  // This moves the test out of the simulated browser, which has no quota.
  tab.set_reduced_motion(true)
  tab
}

test "the game goes on when nothing can be saved" {
  tab = open_game("CAMP HALL")
  tab.set_storage_full(true)
  build(tab, "DAMP")
  wait(5s)
  expect heights(tab) == ["2 floors", "2 floors"]
}

test "a win whose last floor couldn't be saved is counted once" {
  set_time_limit(120s)
  tab = open_in_chromium("DATE EASE SOWS VOWS")
  store_one_loss(tab)
  fill_storage(tab)
  for _ in 0..4 {
    expect top_floor(tab) == "SOWS"
    build(tab, "WOWS")
    expect says_unsaved(tab)
    tab.reload()
    expect tallies(tab)[2] == "Won 0, lost 1, drawn 0. Your best: 1 floor"
  }

  free_storage(tab)
  tab.reload()
  build(tab, "WOWS")
  expect not says_unsaved(tab)
  tab.reload()
  expect tallies(tab)[2] == "Won 1, lost 1, drawn 0. Your best: 3 floors"
}

// The player's next word wins the game, or leaves the rival to draw it.
table LastWord | words: Str            | word: Str {
  winning      | "DATE EASE SOWS VOWS" | "WOWS"
  drawing      | "SOWS VOWS"           | "TOYS"
}

type Event = refuse_all | free | reload | play_on | go_back | next_town

const sequels: List<List<Event>> = [
  [:reload, :play_on, :reload, :play_on],
  [:free, :next_town],
  [:refuse_all, :next_town, :reload, :play_on],
  [:refuse_all, :go_back, :free, :play_on],
]

// Plays the game out, unless it's over or has been left.
fn play_on(tab: BrowserTab, last: LastWord) {
  if top_floor(tab) == "SOWS" { build(tab, last.word) }
  wait(2s)
}

fn games_counted(tab: BrowserTab) -> Int {
  figures = tallies(tab)[2].cut('.').0.replace(",", "")
  figures.words().list().filter_map(word => word.to_int()).sum()
}

test "a game is counted once at most whichever saves fail, and isn't lost by a reload" {
  set_time_limit(120s)
  (last, events) = (each(LastWord.winning, :drawing), sequels[each(0..sequels.size)])

  // With 250 characters spare, the game is saved, but the rival's reply or a first record isn't.
  (has_record, spare) = each((true, 0), (true, 250), (false, 250))
  tab = open_in_chromium(last.words)
  if has_record { store_one_loss(tab) }
  earlier = Int(has_record)

  // A result may only be lost if the game is left when the page says that it couldn't save.
  var may_be_lost = false
  fill_storage(tab, spare: spare)
  for event in [Event.play_on] + events {
    match event {
      :refuse_all => tab.set_storage_full(true)
      :free => free_storage(tab)
      :reload => tab.reload()
      :play_on => play_on(tab, last)
      :go_back | :next_town => if tab.count(css(".again button:enabled")) > 0 {
        tab.click(if event == :go_back { "Logbook" } else { "Next town" })
        if event == :go_back { tab.click("Go back to before {last.word}") }
        may_be_lost = may_be_lost or says_unsaved(tab)
      }
    }

    expect earlier <= games_counted(tab) <= earlier + 1
  }

  free_storage(tab)
  tab.reload()
  play_on(tab, last)
  tab.reload()
  expect games_counted(tab) == earlier + 1 or (may_be_lost and games_counted(tab) == earlier)
}

test "a result that couldn't be saved is kept when the player moves on, if there's room by then" {
  set_time_limit(120s)
  tab = open_in_chromium("DATE EASE SOWS VOWS")

  // With 250 characters spare, the game is saved but a first record isn't.
  fill_storage(tab, spare: each(0, 250))
  build(tab, "WOWS")
  expect says_unsaved(tab)
  if each(false, true) {
    tab.reload()
    if top_floor(tab) == "SOWS" { build(tab, "WOWS") }
  }

  free_storage(tab)
  wait(1s)
  tab.click("Next town")
  expect not says_unsaved(tab)
  tab.reload()
  expect tallies(tab)[2] == "Won 1, lost 0, drawn 0. Your best: 3 floors"
}

test "a game that's left when nothing can be saved doesn't come back and count" {
  tab = open_game("CAMP HALL")
  idle = open_tab("/")
  top_out(tab)
  wait(each(100ms, 1s))
  tab.set_storage_full(true)
  if each(false, true) {
    choose_rival(tab, :belfry)
  } else {
    go_back_and_practice(tab, "topping out")
  }

  expect says_unsaved(tab) and heights(tab) == ["1 floor", "1 floor"]
  tab.set_storage_full(false)
  wait(15s)

  // Now that there's room, the next move saves the game that was chosen.
  is_played_on = each(false, true)
  if is_played_on { tab.click("Hint (3)") }
  chosen = towers(tab)
  tab.reload()
  wait(15s)
  for shown in [tab, idle] {
    expect heights(shown) == ["1 floor", "1 floor"] and tallies(shown)[2] == "Not met yet"
    if is_played_on { expect towers(shown) == chosen }
  }
}

test "a win that's left unsaved isn't counted, but comes back as it was saved and can count once" {
  tab = open_game("DATE EASE SOWS VOWS")
  store_one_loss(tab)
  tab.set_storage_full(true)
  build(tab, "WOWS")
  expect tab.is_visible("You're the tallest in town, by 1 floor!") and says_unsaved(tab)
  expect tallies(tab)[2] == "Won 0, lost 1, drawn 0. Your best: 1 floor"
  choose_to_go_back(tab, "WOWS")
  expect is_practice(tab) and tallies(tab)[2] == "Won 0, lost 1, drawn 0. Your best: 1 floor"

  tab.set_storage_full(false)
  tab.reload()
  expect towers(tab) == ["DATE SOWS", "EASE VOWS"] and not is_practice(tab)
  build(tab, "WOWS")
  expect tallies(tab)[2] == "Won 1, lost 1, drawn 0. Your best: 3 floors"
}

test "a tab that can't save leaves another tab's game alone, as it plays on and as it leaves" {
  tab = open_game("CAMP HALL")
  other = open_tab("/")
  tab.set_storage_full(true)
  build(tab, "DAMP")
  wait(1s)
  expect heights(tab) == ["2 floors", "2 floors"] and towers(other) == ["CAMP", "HALL"]

  tab.set_storage_full(false)
  choose_rival(other, :belfry)
  dealt = towers(other)
  tab.set_storage_full(true)
  choose_rival(tab, :dovecote)
  expect rival_name(tab) == "Lady Dovecote" and says_unsaved(tab)
  expect heights(tab) == ["1 floor", "1 floor"]
  expect rival_name(other) == "Baron Belfry" and towers(other) == dealt
  other.reload()
  expect rival_name(other) == "Baron Belfry" and towers(other) == dealt
}

test "a tab that has fallen behind saves no move over another tab's game, but does save a new game" {
  tab = open_game("CAMP HALL")
  other = open_tab("/")
  tab.set_storage_full(true)
  build(tab, "DAMP")
  wait(1s)
  tab.set_storage_full(false)
  choose_rival(other, :belfry)

  tab.click("Hint (3)")
  expect says_unsaved(tab) and top_floor(tab) == "DAMP" and rival_name(other) == "Baron Belfry"
  choose_rival(tab, :dovecote)
  expect not says_unsaved(tab)
  expect rival_name(other) == "Lady Dovecote" and towers(other) == towers(tab)
}
