// That the game is kept as it's played. See also full_storage, odd_saves, record and two_windows.
import test_tabs { BrowserTab, css, open_tab, wait }
import ./pages {
  build, choose_rival, drawn, heights, open_copy, open_game, tallies, top_floor, with_idle_window,
}
import ./rival { Rival }

with test_tabs

test "the first town is kept, even before a floor is built" {
  tab = open_tab("/")
  dealt = drawn(tab, ".tower")
  tab.reload()
  expect drawn(tab, ".tower") == dealt and drawn(open_tab("/"), ".tower") == dealt
}

test "a reload keeps the game, even while the rival is thinking" {
  tab = open_game("CAMP HALL")
  build(tab, "DAMP")
  tab.reload()
  wait(5s)
  expect top_floor(tab) == "DAMP" and heights(tab) == ["2 floors", "2 floors"]
}

type Step = build | hint | top_out | pause | reload | go_back | choose(Rival)
type Steps = List<Step> where it.size <= 6

fn click_if_offered(tab: BrowserTab, button: Str) -> Bool {
  is_offered = tab.count(css(".actions button:enabled"), showing: button) == 1
  if is_offered { tab.click(css(".actions button", showing: button)) }
  is_offered
}

fn perform(tab: BrowserTab, step: Step) {
  match step {
    :build => {
      while tab.texts(css(".lit")).first() is some(letter) { tab.click(letter) }
      _ = click_if_offered(tab, "Build")
    }
    :hint => _ = click_if_offered(tab, "Hint")
    :top_out => if click_if_offered(tab, "Top out") { tab.click("Stop here") }
    :pause => wait(2s)
    :reload => tab.reload()
    :go_back => {
      tab.click("Logbook")
      tab.click(
        css(
          if tab.count(css(".moves button")) > 0 {
            "tbody tr:first-child button"
          } else {
            ".heading button"
          }
        )
      )
      if tab.count(css("dialog.confirm")) > 0 { tab.click("Go back and practice") }
    }
    :choose(rival) => choose_rival(tab, rival)
  }
}

// The towers, the names, the rooms, the hints that are left, and whether it's practice.
fn game_shown(tab: BrowserTab) -> List<Text> {
  [drawn(tab, ".tower")] + tab.texts(css(".score, .actions button, .practice"))
}

test "from the first visit on, the game on the screen is the one that's kept" (steps: Steps) {
  tab = open_tab("/")
  for step in steps { perform(tab, step) }
  expect game_shown(open_tab("/")) == game_shown(tab)
}

type FewSteps = List<Step> where it.size <= 3

// In each of these short games, the rival is about to build.
table Position  | words: Str {
  racing        | "POTS LOTS ROTS"
  alone         | "SOWS POTS TOYS"
  on_last_floor | "SOWS VOWS TOYS"
}

test "an idle window changes nothing that the player does, however late it hears" (
  position: Position,
  first: Step,
  rest: FewSteps,
  lag_in_tenths: u8,
) {
  set_time_limit(120s)
  tab = open_game(position.words)
  var undisturbed = tab
  idle = with_idle_window(tab, () => {
    for step in [first] + rest { perform(tab, step) }
    wait(100ms * Int(lag_in_tenths))
    undisturbed = open_copy(tab, "undisturbed")
  })

  // That's long enough for the rival to build all that it's going to.
  wait(20s)
  for shown in [tab, idle] {
    expect game_shown(shown) == game_shown(undisturbed) and tallies(shown) == tallies(undisturbed)
  }
}
