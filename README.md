# Towers on Tiptoe

Towers on Tiptoe is a word game for one player, in a web page. You and a vain rival take turns to stack four-letter words, and the taller tower wins. No letter may come earlier in the alphabet than the one beneath it. So DAMP can stand on CAMP, but DARK can't, since K comes before P. A greedy jump toward Z leaves little room above.

## Start it and play a move

You need Stet, and Node 22.15 or later. Stet's pages are experimental, and this one has been tried only in Chromium. Run this command in the project's folder, and open http://127.0.0.1:8080.

    stet run --watch

Your first game is against Lady Dovecote. The ground floors are dealt by chance, but these steps work on all of them.

1. Type `TUTU`. The page says "TUTU would be your last floor. That wastes 21 floors." So don't build it.
2. Press **Hint (3)**. It spells a better word, which "leaves room for 21 more. That wastes nothing." In some towns, the page adds that a word costs Lady Dovecote a floor.
3. Press Enter or **Build**. Your tower now has 2 floors, and Lady Dovecote answers a second later.

From there, type your own words or tap them out on the keys. The keys that lead to a word are lit, unless you switch that off. **New game** offers three rivals, and **How to play** has a short guide.

## The rules

### Building

- Every floor is a word from the list, every column is in alphabetical order from the ground up, and no word appears twice in town. The list stays as it is, with a few clipped and obscure words such as CHEM, PREV and SIVE.
- Each ground floor could start a tower of exactly 23 floors, and you go first.
- A tower *tops out* when no word fits on it, and you may top out early. The other then builds on alone. Once both have stopped, the taller wins, and equal heights are a draw.
- A tower's *room* is how many more floors could still be stacked on it. A word *wastes* the floors that a better word would have kept, and *costs* the other tower a floor if it takes away some of that tower's room. The advice tells you all three before you build.
- You have three hints, which take no account of the rival.

### The rivals

- A rival scores each word that it thinks of by the room that it leaves, plus the floor that it may cost you. Lady Dovecote never trades away her own room, while the other two will give up one floor to cost you one.
- Lady Dovecote thinks of 9 words a turn, Baron Belfry of 45, and the Grand Spire of all of them. Each also notices any word that would cost you a floor.

### The logbook and going back

- The **Logbook** has a row for each floor above the ground, in the order built, and one for topping out early. Each says what its move really did, and is marked as costly if either tower lost room by it. A tower that has topped out loses nothing more.
- Each tower's account gives its floors built (with the ground), its room, and the floors wasted, taken by the other and given up. In a dealt game these add up to 23. The ending names your most wasteful word, if any wasted a floor, and the earliest on a tie.
- You can go back to before any move of yours. That gives exactly the town, the logbook and the remark that stood then, and the rival answers the same moves in the same way. The draft is cleared in every tab, and spent hints stay spent.
- You're asked first if the game is unfinished and would still count. The rival builds on while you decide, and your answer holds for as long as that move still stands.

### Ghosts

- At the end, each tower that could have gone higher gets a *ghost*. That's a legal chain of words, which branches off whichever real floor lets it go highest. The two ghosts share no word, and use none that stands in either tower. Yours is as tall as it can be, and the rival's is as tall as that allows.
- **Build my ghost** is offered for your own ghost, in a counted game or in practice, if the logbook reaches back to its branch. It goes back there without asking, builds the words at once from the lowest up, and scrolls up to show the tower. The rival answers between them just as if you'd typed them, and any word that it has taken is skipped. Your hints stay as they were. After the last word, or once you've topped out, the game goes at its usual pace.
- If words were skipped, that tab says how many, above the towers and always in view. This stays until you type, move, take a hint, go back, start a game or reload.

### What counts in your record

- New game, Next town and Retry this town each start a game that counts. Going back, or building your ghost, makes it *practice* for good. Only a finished game that isn't practice is counted, and a result that's been counted stays.
- No game is counted twice, whichever saves fail. A result waits until its game has been saved, and until then the page says that it couldn't save. If you leave the game while it still can't, that result isn't counted.
- An unfinished game that you abandon or make practice never comes back to count. If leaving it can't be saved, it's erased, so a reload deals a new one.

### Saving

- The game and your record are kept in the browser, and every tab shows the same ones. A window that nobody touches never undoes what you do in another.
- The rival builds in every open window, so its floors are saved apart, and hold only for the game as you left it. If they can't be read, it builds them again. If it ends a game, the result shows at once, but is only saved when you go back or start another, and is lost if the game becomes unreadable before then.
- A saved game that breaks the rules is replaced by a new one, though it stays in storage until your first move. Odd figures in a hand-edited save, such as 99 hints or −4 wins, may be shown, but mustn't crash the page. A hand-edited town's logbook goes back only as far as real moves could.

### The screen

- A phone may be as small as 360 by 553 upright, or 568 by 300 sideways, where the towers are beside the controls. Until the game ends, it shows the top four floors of each tower, the scores, the draft, the advice, the keys, Build, Hint and Top out all at once. Only the switch for the lights may need scrolling, and not at 390 by 700 or 800 by 380.
- Letters are 11 pixels or more, and keys 24 or more each way. To allow that, the lower floors slide out of the picture, and a tower that's far behind is drawn higher than it stands. New game, Logbook and How to play always have visible labels.
- In a high-contrast theme, a lit key is filled, an unlit one is outlined, and one that isn't allowed is a bare letter. In a gauge, a built floor is solid, room is hollow, and a lost floor is a dash. The score of whoever has the turn, and the next blank, have bolder borders.
- The ending's buttons can't be pressed for 0.8 seconds, so a double click on Build doesn't press one.
- In the middle of a sentence, the Grand Spire's name has a small "the".

## Known limits

- **Stop here** does nothing if another window took a hint while the question was open.
- A browser that's killed just after a move can lose that move.
- A tab that's left open on an older version keeps that version's faults until it's reloaded.
- A game that has ended isn't erased if leaving it can't be saved. It comes back after a reload as it was last saved, and can still count, once.

## What's proved

`stet prove` shows that these hold in every game. The proofs cover the rules, and stop where the page takes over.

- **The towers** keep their columns in order, use only listed words, never repeat or share one, and take turns while both are building.
- **A move** is accepted exactly when it's allowed. A refused one changes nothing, and the reason found for refusing a word is true. An accepted word goes on that tower alone, and either tower then tops out just if no word fits.
- **Every game ends,** unless you keep going back. Building, taking a hint and topping out never crash or hang.
- **Room** is the length of the longest chain of unused words that fits on a tower that's still building. A word leaves, wastes and costs just what was worked out for the advice, and costs one floor at most.
- **A hint** is a legal word that wastes nothing. You get just three, and asking again before the next floor is free.
- **The rival** builds the best word that it thought of, by the rule above. It thinks of every word that would cost you a floor, and the Grand Spire of every word.
- **The logbook** of a dealt game gains a true row with each floor or early topping out, and keeps its earlier rows. Each account adds up to the height that its tower could have reached at first, and the most wasteful word is rightly picked.
- **Going back** is accepted for just your own moves in the logbook, and gives exactly the town and the rows that stood then. It refunds no hint, and makes the game practice, which no move ends.
- **The ghosts** are legal, share no word, and are as tall as the rules above say. The search for them ends.
- **Building your ghost** keeps your floors up to its branch, and adds its words in order, less those that the rival took, which are rightly counted. The rival chooses as usual, the logbook stays true, your hints are unchanged, and the game is practice.
- **The record** ignores a game that's unfinished or practice, and counting a game twice running is the same as counting it once. Adding a result to a tally gives the right win, loss or draw and best height. No saved figure can make that crash, and a count that can go no higher stays as it is.

## What's checked as it runs

Saved towers are checked against the rules whenever they're read, and a new game checks that its ground floors are two different listed words. All else that's saved, such as the hints, the rival's choices and the record, is taken on trust.

## What's only tested

- Tests check that the deal is fair, that any ground floor may be dealt, and that you go first. They also check that dealing, going back and building your ghost don't crash.
- They check that Lady Dovecote thinks of 9 words and Baron Belfry of 45, that those come by chance and change with the game and the turn, that more words make a stronger rival, and that the Grand Spire can be beaten.
- They check that each account adds up to 23, with each figure under the right heading.
- They check that the rival's remark and answers are the same after going back, that a real game's logbook always reaches your ghost, and that building the ghost gives the same game as typing its words.
- They check all of saving, including that each finished game is counted once under the right rival, and that nothing else changes your record. They try reloads, two tabs, an idle window that hears late, full storage, and older and damaged saves.
- They check all that the page shows and does, including the drawn towers, the dialogs, the keyboard, high-contrast themes, and over 30 sizes of phone with touch and with a mouse.

The search for ghosts isn't proved to be quick, or never to run out of stack. The slowest dealt town found so far takes a little over a second.

## Working on it

    stet test              # runs the tests, some of them in Chromium
    stet test --scripts    # also looks at the page in high contrast
    stet prove             # proves the claims
    stet release           # writes the site to site/dist

The code is in site/src, and a view's styles are beside it. The sizes at which those styles change are named in site/layouts.css.

| Part | Files |
|-|-|
| The rules, with no state or views | `word`, `dictionary`, `chain`, `town`, `rival`, `ghosts`, `logbook`, `game` and its parts in game/, `reply`, `record` |
| Wording and geometry, likewise | `draft`, `banter`, `layout` |
| The state | `play` for what the player does, `saving` for how that's kept, and `settings` |
| The panel | `app`, `builder`, `scores`, `ending`, `account`, `logbook_sheet`, `rival_picker`, `help` |
| The picture | `scene`, `tower_art`, `faces`, `ghost_art`, `backdrop` |

A file's tests are beside it. The page tests that span several files are in `practice`, `ghost_building`, `phone`, `two_windows`, `full_storage` and `odd_saves`, and their shared steps are in `pages`.

words.txt has about 2,500 words. They come from Vim's English spell checker, with a few added, and with slurs and most obscure words taken out. Changing the list can reset a saved game, so `stet check` stops that until it's accepted.

The page uses Stet's look, icons, dialogs and data table. It leaves extra/undo, since going back has to outlast a reload and work on older saves. It also leaves widgets/shortcuts, since the keys spell words and aren't commands, and widgets/toasts, since its messages have to stay beside the word that they're about.
