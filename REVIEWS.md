# Reviews

## 2027-01-09, at 5d10433

One bug was found. All of this was seen in the page as `stet build` makes it, in Chromium, unless it says otherwise.

### Bug: an idle second window can undo going back or New game, and the old game then counts as a loss

**Input.** Open the page in two windows that are both showing, and touch only one. Against the Grand Spire, on CAMP and HALL, top out at once. While it builds on alone, do either of these:

- Open the Logbook, go back to before topping out, and press **Go back and practice**.
- Press **New game**, and choose Lady Dovecote.

**The right answer.** The first gives a practice game at the ground floors, and the second a new game. Neither changes the record. README.md says that going back "makes the game practice for good", that a practice game never changes your record, and that an abandoned game isn't counted.

**What it did.** Now and then the choice was saved, and up to 45 ms later the other window saved the old game over it. With no warning, both windows ended up on the old game, which wasn't practice. It ran on to "The Grand Spire wins by 22 floors", and the record gained a loss.

It depends on timing, so it takes many tries. README.md did warn of two tabs saving at once, but only as a risk to counting a result once. Here the player does just one thing, in one window.

| The second window | Going back was lost | New game was lost |
|-|-|-|
| Showing, with three browsers on the machine | 3 of 103 | 5 of 120 |
| Showing, with one browser | 0 of 80 | 1 of 80 |
| A hidden tab | 0 of 102 | 0 of 120 |
| None | not tried | 0 of 132 |

### Known gaps, for the owner to decide

1. **Build my ghost can fall far short of the height that the ending gave.** Against Lady Dovecote, with seed 30 (BARK and CAMP), top out at once. The ending says "You could have reached 23 floors", and the button builds 12, since she takes 11 of the words first. The ending warns that words may be skipped, but afterward nothing says that any were. Running the rules alone, with seeds 0 to 59 and topping out at once, it fell short in 23 games against her, 12 against Baron Belfry and 5 against the Grand Spire. This bears on README.md's open question.
2. **With storage full, one game can be counted again and again.** With a record already saved, on DATE SOWS against EASE VOWS, fill the site's storage and build WOWS. The page says that it couldn't save, but the win is kept and the last floor isn't. Reload and build WOWS again, and it's a second win, and then a third. The rules say that no game is counted twice.
3. **The rules for phones fail on small ones.** They're tested only at 390 by 700 and 800 by 380. Held sideways at 568 by 320, the towers are above the controls and not beside them, so they're off the screen when Build is on it. With a touch screen, the page scrolls by 34 pixels at 740 by 300, by 161 at 375 by 553, and by 14 at 390 by 700, where only the switch for the lit keys is cut off.

### Tried, with nothing wrong

- 42 dealt games against all three rivals, played through the page and compared with a separate model: the advice for every word, the logbook's rows, both accounts, the drawn towers, your ghost's height and words, and the number of games in the record. In each, Build my ghost gave the same game and logbook as going back and typing its words, and left the record alone.
- Three windows watching a game end, 40 times, which counted it once each time. A frozen tab, a tab brought back with Back, and Build my ghost pressed in two windows at once.
- Double taps on New game, Go back, Next town and Retry this town, Enter and Space held down, typing in each dialog, and typing on the rival's turn.
- Saves with extreme hints and figures, a bad seed and an unknown rival, and a record that was cut short.
- A search of 630,000 modeled games for slow ghosts. The slowest that it found loads in 1.4 seconds.

## 2027-01-09, at c60b88d

No new bug was found. This review looked where the one above didn't. The code hasn't changed since, so that review's bug and gaps are still open. All of this was seen in the page as `stet build` makes it, in Chromium, unless it says otherwise.

### Gaps, for the owner to decide

1. **A tab that's left open across an update can put a practice game in the record.** Open the page as built at acfe52c, from before there was practice, and build two floors against the Grand Spire. Serve today's page at the same address, open it in a second window, and go back to before your first word, as practice. The old window follows. Top out there. It says only that changes couldn't be saved, and the record gains a loss, while the saved game is still unfinished practice. It takes an old version of the page, so it isn't counted as a bug in this one. As with full storage above, a result is kept though its game isn't.
2. **In a high-contrast theme, no key looks lit.** With forced colors on, light or dark, and CAMS as your top floor, P leads to a word and Q and X don't, but all three look the same. The switch for the lights is still shown as on. The gauges under the scores vanish too, though their figures remain.
3. **Stop here can do nothing, without saying so.** Press Top out, take a hint in a second window, and press **Stop here** in the first. The question closes and you're still building, though neither tower has changed. Topping out has to be asked for again.
4. **A crash of the browser can lose the latest moves.** On DATE SOWS against EASE VOWS, build WOWS and kill the browser a second later. The floor and the win are both gone, so the game and the record still agree. Both were kept when it was killed after 8 seconds, or closed normally at once.

### Tried, with nothing wrong

- 146 dealt games against all three rivals, played through the page by a player who often took the rival's words, and compared with a separate model. That covered 2,185 of the rivals' choices, their boasts of taking a floor, 237 hints (some asked for again after a reload), the lit keys at every letter, the count of words that fit, both ghosts' heights and words, and every figure of the record.
- In each of those games, going back to a random move and playing the same moves again. The rival's words and remarks were the same, and the hints and the record didn't change.
- Double clicks or taps on 13 buttons at 11 sizes, among them Build my ghost, Top out and the answers to both questions. The second never pressed anything. Quick taps on one key, as in MOOT, and on Erase all counted.
- Typing after a button had been disabled or a dialog closed, and Escape on the question over the logbook.
- Six towns, two of them endings, at 15 sizes from 320 by 640 to 2560 by 1300. No top floor or ghost was cut off, or covered by the panel or the rival's remark. Also dark mode, and a default font of 24 pixels.
- A whole game with storage blocked, site data cleared with two windows open, and a game saved by the page at acfe52c.
- A search that steered toward slow ghosts, over 81,000 games run by the rules alone with the real rivals. The slowest ending loads in 0.6 seconds, or 3 with the processor slowed six times.
