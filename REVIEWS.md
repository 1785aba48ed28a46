# Reviews

## 2027-01-09, at 5d10433

One bug was found. All of this was seen in the page as `stet build` makes it, in Chromium, unless it says otherwise.

### Bug: an idle second window can undo going back or New game, and the old game then counts as a loss

**Input.** Open the page in two windows that are both showing, and touch only one. Against the Grand Spire, on CAMP and HALL, top out at once. While it builds on alone, do either of these:

- Open the Logbook, go back to before topping out, and press **Go back and practice**.
- Press **New game**, and choose Lady Dovecote.

**The right answer.** The first gives a practice game at the ground floors, and the second a new game. Neither changes the record. README.md says that going back "makes the game practice for good", that a practice game never changes your record, and that an abandoned game isn't counted.

**What it did.** Now and then the choice was saved, and up to 45 ms later the other window saved the old game over it. With no warning, both windows ended up on the old game, which wasn't practice. It ran on to "The Grand Spire wins by 22 floors", and the record gained a loss.

It depends on timing, so it takes many tries. README.md did warn of two tabs saving at once, but only as a risk to counting a result once. Here the player does just one thing, in one window.

| The second window | Going back was lost | New game was lost |
|-|-|-|
| Showing, with three browsers on the machine | 3 of 103 | 5 of 120 |
| Showing, with one browser | 0 of 80 | 1 of 80 |
| A hidden tab | 0 of 102 | 0 of 120 |
| None | not tried | 0 of 132 |

### Known gaps, for the owner to decide

1. **Build my ghost can fall far short of the height that the ending gave.** Against Lady Dovecote, with seed 30 (BARK and CAMP), top out at once. The ending says "You could have reached 23 floors", and the button builds 12, since she takes 11 of the words first. The ending warns that words may be skipped, but afterward nothing says that any were. Running the rules alone, with seeds 0 to 59 and topping out at once, it fell short in 23 games against her, 12 against Baron Belfry and 5 against the Grand Spire. This bears on README.md's open question.
2. **With storage full, one game can be counted again and again.** With a record already saved, on DATE SOWS against EASE VOWS, fill the site's storage and build WOWS. The page says that it couldn't save, but the win is kept and the last floor isn't. Reload and build WOWS again, and it's a second win, and then a third. The rules say that no game is counted twice.
3. **The rules for phones fail on small ones.** They're tested only at 390 by 700 and 800 by 380. Held sideways at 568 by 320, the towers are above the controls and not beside them, so they're off the screen when Build is on it. With a touch screen, the page scrolls by 34 pixels at 740 by 300, by 161 at 375 by 553, and by 14 at 390 by 700, where only the switch for the lit keys is cut off.

### Tried, with nothing wrong

- 42 dealt games against all three rivals, played through the page and compared with a separate model: the advice for every word, the logbook's rows, both accounts, the drawn towers, your ghost's height and words, and the number of games in the record. In each, Build my ghost gave the same game and logbook as going back and typing its words, and left the record alone.
- Three windows watching a game end, 40 times, which counted it once each time. A frozen tab, a tab brought back with Back, and Build my ghost pressed in two windows at once.
- Double taps on New game, Go back, Next town and Retry this town, Enter and Space held down, typing in each dialog, and typing on the rival's turn.
- Saves with extreme hints and figures, a bad seed and an unknown rival, and a record that was cut short.
- A search of 630,000 modeled games for slow ghosts. The slowest that it found loads in 1.4 seconds.
