# Towers on Tiptoe

Two vain towers race to be the tallest in town. Each floor is a four-letter word, and no letter may come earlier in the alphabet than the one beneath it, so a greedy jump toward Z leaves little room above.

    stet run --watch    # serves it at http://127.0.0.1:8080 (needs Node 22.15 or later)
    stet test           # runs the tests, a few of them in Chromium
    stet prove          # proves the claims
    stet release        # writes the site to site/dist

It's written in Stet, whose pages are experimental. This one has been tried only in Chromium.

## How to play

Type a word, or tap it out on the keys, and press Enter or **Build**. Before you commit to it, the page says how much *room* it leaves, which is how many more floors could still be stacked. The keys that lead to a word are lit, unless you turn that off, and you have three hints.

When no word fits on a tower, it *tops out*, and the other builds on alone. You can also top out early. Once both have, the taller wins, night falls, and ghost floors show how high each could have gone.

**New game** offers three rivals. The game and your record are kept in the browser.

## Open question

The brief says that no word appears twice in town, and also that ghosts show how high each tower could have gone. Both ghosts often want the same words, so these can conflict. Here ghosts count as part of the town: yours picks first, and the rival's makes do with the rest. So the rival's ghost can be a few floors lower than it would be alone.

## The rules

- Every column is in alphabetical order from the ground up. Every floor is a word from the list, and no word appears twice in town.
- The ground floors are dealt, and each could start a tower of exactly 23 floors. You go first. Equal heights are a draw.
- The rival scores each word that it thinks of by the room that it leaves on its own tower, plus the floors that taking it denies you. Lady Dovecote thinks of 9 words a turn, Baron Belfry of 45 and the Grand Spire of all of them, and each also notices any word that would cost you a floor. She never trades away her own room, while the other two will give up one floor to deny you one.
- A ghost branches off whichever real floor lets it go highest, and is a legal chain of words that neither tower used. If it couldn't beat the real tower, there's no ghost.
- A game that's abandoned isn't counted in your record.

## What's proved

These hold for every game, by `stet prove`.

- **The towers** always have their columns in order, use only listed words, and never repeat or share one. A saved game is checked against the same rules when it's read. (`town.stet`)
- **A word is accepted** exactly when it's that side's turn and the word is listed, unused and no earlier in any column. It's added to that tower alone, the turn passes unless the other has topped out, and a refused word changes nothing. A build tops a tower out just when no word fits on it. (`town.stet`)
- **The search for the longest chain,** from which a tower's room comes, returns a legal chain, and there's none longer. (`chain.stet`)
- **The rival** chooses a legal word whenever there is one, and it's the best-scoring of those that it thought of. The figures that go into each score are only tested. (`rival.stet`)
- **Each ghost,** with the real floors beneath it, keeps every column in order and uses only listed, unused words. The two share no word. No chain of unused words from any of your floors goes higher than your ghost, and the same holds for the rival's, among the words that your ghost left. (`ghosts.stet`)

## What's only tested

- That the start is fair, that a hint wastes nothing, that games end, and that the Grand Spire can be beaten.
- The room and the denial that the rival sees in each word, against building that word and measuring again.
- Who has won, and the record.
- All that the page shows and does: the figures, the drawn towers and ghosts, the keys, the dialogs, reloads, two tabs at once, full storage and a phone's layout.

## The code

It's all in site/src, and a view's styles are beside it.

| Part | Files |
|-|-|
| The rules, with no state or views | `word`, `dictionary`, `chain`, `town`, `rival`, `ghosts`, `game`, `record` |
| Wording and geometry, likewise | `draft`, `banter`, `layout` |
| The state | `play`, `settings` |
| The panel | `app`, `builder`, `scores`, `ending`, `rival_picker`, `help` |
| The picture | `scene`, `tower_art`, `faces`, `ghost_art`, `backdrop` |

words.txt has about 2,500 words. They're the four-letter words that Vim's English spell checker accepts, with a few added, and with abbreviations, slurs and the most obscure taken out by hand.

The page uses Stet's look, icons and dialogs. It leaves widgets/shortcuts, since the keys spell words and aren't commands, and widgets/toasts, since its messages have to stay beside the word that they're about.
