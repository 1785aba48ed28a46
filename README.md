# Towers on Tiptoe

Two vain towers race to be the tallest in town. Each floor is a four-letter word, and no letter may come earlier in the alphabet than the one beneath it, so a greedy jump toward Z leaves little room above.

    stet run --watch    # serves it at http://127.0.0.1:8080 (needs Node 22.15 or later)
    stet test           # runs the tests, a few of them in Chromium
                        # with --scripts, also looks at it in high contrast
    stet prove          # proves the claims
    stet release        # writes the site to site/dist

It's written in Stet, whose pages are experimental. This one has been tried only in Chromium.

## How to play

Type a word, or tap it out on the keys, and press Enter or **Build**. Before you commit to it, the page says how much *room* it leaves, which is how many more floors could still be stacked, and whether it costs your rival a floor. The keys that lead to a word are lit, unless you turn that off, and you have three hints.

When no word fits on a tower, it *tops out*, and the other builds on alone. You can also top out early. Once both have, the taller wins, night falls, and ghost floors show how high each could have gone.

The **Logbook** shows where each tower's floors went, and lets you go back to before any move of yours. That makes the game *practice*.

If your ghost has floors, the ending offers **Build my ghost**, which goes back to where it branches off and builds its words for you, as practice.

**New game** offers three rivals. The game and your record are kept in the browser.

## The rules

- Every column is in alphabetical order from the ground up. Every floor is a word from the list, and no word appears twice in town.
- The ground floors are dealt, and each could start a tower of exactly 23 floors. You go first. Equal heights are a draw.
- The rival scores each word that it thinks of by the room that it leaves on its own tower, plus the floors that taking it denies you. Lady Dovecote thinks of 9 words a turn, Baron Belfry of 45 and the Grand Spire of all of them, and each also notices any word that would cost you a floor. She never trades away her own room, while the other two will give up one floor to deny you one.
- A ghost branches off whichever real floor lets it go highest, and is a legal chain of words. The two ghosts share no word, and use none that stands in either tower. If one couldn't beat the real tower, there's no ghost. Yours is as tall as it can be, and the rival's is as tall as that allows.
- The advice says how many floors your word wastes, and whether it costs the rival one. Hints take no account of the rival.
- The logbook has a row for each floor above the ground, in the order built, and one for topping out early. Each says what its move really did, which for your words is what the advice foretold. A row is marked as costly if either tower lost room by it: a floor wasted, taken or given up. A tower that has topped out loses nothing more.
- Each tower's account is its floors built (with the ground), room left, and floors wasted, taken by the other and given up. In a dealt game these always add up to 23. The ending names your most wasteful word, if any wasted a floor, and the earliest on a tie.
- Going back to before one of your moves gives exactly the town, the logbook and the remark that stood then. The draft is cleared in every tab, spent hints stay spent, and the rival answers the same moves in the same way.
- Going back makes the game practice for good. You're asked first if it's unfinished and would still count. The rival builds on while you decide, and your answer holds for as long as that move still stands.
- Build my ghost is offered when your ghost has floors, in a counted game or in practice, and never for the rival's. It goes back, without asking, to before your move that followed the floor that the ghost branches from, whether that was a word or topping out. It then builds the listed words at once, lowest first, and skips any that the rival has taken by then. The rival answers between them just as if you'd typed them. After the last word, or once you've topped out, the game goes at its usual pace. It spends no hints and gives none back, and the page scrolls up to show the tower. It isn't offered in a hand-edited town whose logbook doesn't go back that far.
- If Build my ghost skipped any words, the page says how many, above the towers and always in view. That stays until you next type, move, take a hint, go back or start a game. It's shown only in that tab, and doesn't outlast a reload.
- The ending's buttons can't be pressed for its first 0.8 seconds, so a double click on Build doesn't press one.
- A practice game never changes your record. A result that's been counted stays, and a game that's abandoned isn't counted. New game, Next town and Retry this town start a game that counts.
- No game is counted twice, whichever saves fail. A result is only counted once its game has been saved. Until then the page says that it couldn't save, and the result is lost if you leave that game while it still can't.
- An unfinished game that you've abandoned or made practice never comes back to change your record. If even that choice can't be saved, the old game is erased, so a reload deals a new one.
- A window that nobody touches never undoes what you do in another. The rival builds in every open window, so its floors are saved apart from your moves, and hold only for the game as you left it. If the rival ends a game, the result shows in your record at once, and is saved there when you go back or start another.
- A phone may be as small as 360 by 553 upright, or 568 by 300 sideways. Until the game ends, it shows the top four floors of each tower, the scores, the draft, the advice, the keys, Build, Hint and Top out all at once. Letters are 11 pixels or more, and keys 24 or more each way. Only the switch for the lights may need scrolling, and not at 390 by 700 or 800 by 380. The lower floors slide out of the picture, and a tower that's far behind is drawn higher than it stands. Held sideways, a phone shows the towers beside the controls. New game, Logbook and How to play always have visible labels.
- In a high-contrast theme, a lit key is filled, an unlit one is outlined, and one that isn't allowed is a bare letter. In a gauge, a built floor is solid, room is hollow, and a lost floor is a dash. The score of whoever has the turn, and the next blank in the draft, have bolder borders.
- In the middle of a sentence, the Grand Spire's name has a small "the".
- Odd figures in a hand-edited save, such as 99 hints or −4 wins, may be shown, but mustn't crash the page.
- The word list stays as it is, so a few clipped and obscure words remain, such as CHEM, PREV and SIVE.

## Known limits

- **Stop here** does nothing if another window took a hint while the question was open.
- A browser that's killed just after a move can lose that move.
- A tab that's left open on an older version keeps that version's faults until it's reloaded.
- If you leave a game that has ended, and that can't be saved, the game isn't erased. It comes back after a reload as it was last saved, and can still count, once.

## What's proved

These hold for every game, by `stet prove`. The proofs cover the rules, and stop where the page takes over: what it shows, what it saves, and how two tabs share a game are only tested.

- **The towers** always have their columns in order, use only listed words, and never repeat or share one. While both are building, they take turns. A tower that isn't topped out has a word that fits, and the rival's tops out only when none does. (`town.stet`)
- **A move is accepted** exactly when it's allowed, and a refused one changes nothing. A word is allowed on your turn if it's listed, unused and no earlier in any column, and the reason found for refusing one is true. An accepted word is added to that tower alone. Either tower then tops out just if no word is left that fits on it. (`town.stet`, `game.stet`)
- **Every game ends,** unless you keep going back. Whoever has the turn has a word to build, and each floor, or topping out, brings the end nearer. Building a floor, taking a hint and topping out never crash or hang. For dealing a game, going back and building your ghost, that's only tested. (`game.stet`)
- **The room** of a tower that's still building is the length of the longest chain of unused words that fits on it. Building a word does just what was worked out for the advice: the room that it leaves, the floors that it wastes, and what it costs the rival, which is one floor at most. (`chain.stet`, `game.stet`)
- **The logbook** gains one row with each floor, or with topping out early, and its earlier rows stay as they were. Each row has the room that each tower really lost by that move. This holds from any new game on, but not from a hand-edited save whose turns are out of order. (`game.stet`, `logbook.stet`)
- **Each account** adds up to the height that its tower could have reached when the logbook began. That this is 23 in a dealt game, and that each figure is under the right heading, is only tested. The word that's picked as your most wasteful is the one of yours that wasted the most, if any wasted a floor, and the earliest on a tie. (`logbook.stet`)
- **Going back** is accepted for just those moves of yours that are in the logbook. It gives exactly the town in which that move was made, with your turn, the same rival and just the earlier rows. It clears the hint and refunds none. That the rival then answers the same moves in the same way, and that its remark is as it was, is only tested. (`game.stet`)
- **Building your ghost** gives you the real floors up to where it branches off, and then the ghost's words in order, less any that the rival took first. So it may not reach the ghost's height, and the count of words taken is just the number of floors that are missing. The logbook keeps its earlier rows and gains only true ones, and the rival chooses each of its words by its usual rule. The game is practice, and your hints are as they were. It's accepted just when the game is over and the logbook reaches back to the branch. That a real game's logbook always does, and that the whole game is the same as if you'd typed the words, is only tested. (`game.stet`)
- **Practice** begins with going back, and no move ends it. Only a finished game that isn't practice is ever counted, and it takes no more moves unless it becomes practice. That nothing else changes your record is only tested. (`game.stet`, `record.stet`)
- **A hint** is a legal word that wastes nothing. A game starts with three, and asking again before the next floor is free. No other move gives one. (`game.stet`)
- **The rival builds** the best of the words that it thought of, going by the room that each would really leave it and the floor that it might really deny you. To deny you a floor, Lady Dovecote gives up no room, and the others give up one floor but not two. Every rival thinks of each word that would cost you a floor, and the Grand Spire of every word. The other two think of a limited number besides. That those numbers are 9 and 45, and that the words come by chance, is only tested. (`rival.stet`, `game.stet`)
- **The taller tower wins,** and counting a game adds one win, loss or draw to match, and keeps your best height. No figure in a saved record can make counting or summing it up crash, and a count that can go no higher stays as it is. Counting a game twice running is the same as counting it once. That each finished game is counted once through reloads and failed saves, and under the right rival, is only tested. (`town.stet`, `record.stet`)
- **Each ghost,** with the real floors beneath it, keeps every column in order and uses only listed words that neither tower built. The two share no word. No chain of such words from any of your floors goes higher than your ghost, and the rival's could only be taller if yours were lower. A ghost has floors just when it's taller than the real tower. The search for them ends, but it isn't proved to be quick, or never to run out of stack. The slowest town found so far, on dealt ground floors, takes a little over a second. (`ghosts.stet`)

## What's checked as it runs

- A saved game is checked against the towers' rules above whenever it's read, and one that breaks them is replaced by a new game. The unreadable save is left in storage until the first move. Adding or removing a word in words.txt can reset a saved game, so `stet check` stops such a change until it's accepted. The rival's latest floors are saved apart and checked in the same way, and if they can't be read it builds them again. A result that the rival brought about is lost if its game becomes unreadable before you've moved on. A save's hints, its figures for the latest turn, whether it's practice, that the rival's saved floors are the ones it chose, and the record are taken on trust. The logbook isn't saved, but worked out from the towers, and for a hand-edited town it goes back only as far as real moves could.
- A new game checks that its ground floors are two different words from the list.

## What's only tested

- That the start is fair, that any ground floor may be dealt, and that you go first.
- That Lady Dovecote thinks of 9 different words and Baron Belfry of 45, that each word is about as likely as another, and that their luck changes with the game and the turn.
- That thinking of more words makes a stronger rival, and that the Grand Spire can be beaten.
- That the page starts a game against the rival that you chose, has it build on its turn, and counts the result once.
- All else that the page shows and does: the figures and the advice, the logbook's table, the question before going back, the Build my ghost button, the drafts that it clears and what it says of words taken, the rival's remarks, the drawn towers and ghosts, the keys and holding Enter, the dialogs, reloads, two tabs at once, an idle window that hears late, older saves, full storage, high-contrast themes, and a phone's layout, with a touch screen, at over 30 sizes.

## The code

It's all in site/src, and a view's styles are beside it.

| Part | Files |
|-|-|
| The rules, with no state or views | `word`, `dictionary`, `chain`, `town`, `rival`, `ghosts`, `logbook`, `game` and its parts in game/, `reply`, `record` |
| Wording and geometry, likewise | `draft`, `banter`, `layout` |
| The state | `play`, `saving`, `settings` |
| The panel | `app`, `builder`, `scores`, `ending`, `account`, `logbook_sheet`, `rival_picker`, `help` |
| The picture | `scene`, `tower_art`, `faces`, `ghost_art`, `backdrop` |

words.txt has about 2,500 words. They're the four-letter words that Vim's English spell checker accepts, with a few added, and with slurs and most of the clipped and obscure words taken out by hand.

The page uses Stet's look, icons, dialogs and data table. It leaves extra/undo, since going back has to outlast a reload and work on older saves, and the towers already tell their own history. It also leaves widgets/shortcuts, since the keys spell words and aren't commands, and widgets/toasts, since its messages have to stay beside the word that they're about.
