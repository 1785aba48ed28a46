import json
import test_tabs { BrowserTab, css, wait }
import ./pages { build, open_game, saves, tallies, top_floor }
import ./record { Record, Tally }

with test_tabs

// How many characters Chromium keeps for a site, counting the keys.
const quota = 5 * 1024 * 1024

// Unlike `set_storage_full`, this still lets through a save that needs no more room than is spare.
fn fill_storage(tab: BrowserTab, spare: Int = 0) {
  tab.store(:local, "filler", "")
  var used = 0
  for key, text in saves(tab) { used += key.size + text.size }
  tab.store(:local, "filler", "x".repeat(quota - used - spare))
}

fn free_storage(tab: BrowserTab) { tab.store(:local, "filler", none) }

fn open_in_chromium(words: Str) -> BrowserTab {
  tab = open_game(words)

  // This moves the test out of the simulated browser, which has no quota.
  tab.set_reduced_motion(true)
  tab
}

fn store_one_loss(tab: BrowserTab) {
  tab.store(:local, "record", json.encode(Record { spire: Tally { lost: 1, best_height: 1 } }))
}

fn says_unsaved(tab: BrowserTab) -> Bool {
  tab.count(css("[role=alert]"), showing: "couldn't be saved") == 1
}

test "a win whose last floor couldn't be saved is counted once" {
  set_time_limit(120s)
  tab = open_in_chromium("DATE EASE SOWS VOWS")
  store_one_loss(tab)
  fill_storage(tab)
  for _ in 0..4 {
    expect top_floor(tab) == "SOWS"
    build(tab, "WOWS")
    expect says_unsaved(tab)
    tab.reload()
    expect tallies(tab)[2] == "Won 0, lost 1, drawn 0. Your best: 1 floor"
  }

  free_storage(tab)
  tab.reload()
  build(tab, "WOWS")
  expect not says_unsaved(tab)
  tab.reload()
  expect tallies(tab)[2] == "Won 1, lost 1, drawn 0. Your best: 3 floors"
}
