// Building the player's ghost.
part of game

// Goes back to where the player's ghost branches off a finished game, and builds the ghost's words.
// The rival answers afresh, so it may take one of them first, and that one is skipped.
pub fn Game.build_ghost(edit self, ghost: Ghost) {
  spec ended = old @town
  claim succeeds == (ended.is_finished() and Logbook(ended).move_at(ghost.kept) is not none)
  claim if fails { identical(self, old self) } else { @is_practice and @hint is none }
  claim @rival == old @rival and @seed == old @seed and @hints_left == old @hints_left
  claim if succeeds and Logbook(ended).move_at(ghost.kept) is some(fork) {
    @town.is_in_step() and is_sequel(@town, fork.before, @rival, @seed)
  }

  // The tower is the ghost, and lacks only words that the rival has.
  claim if succeeds and is_legal(ghost, ended.player, ended) {
    @town.player.floors
      == ended.player.floors[..ghost.kept]
        + ghost.floors.filter(word => not @town.rival.floors.has(word))
  }

  // So the words taken account for every floor that's missing.
  claim if succeeds and is_legal(ghost, ended.player, ended) {
    @town.player.floors.size + @words_taken(ghost) == ghost.kept + ghost.floors.size
  }

  if not @town.is_finished() { fail NoSuchMove {} }
  fork = Logbook(@town).move_at(ghost.kept) else fail NoSuchMove {}
  @go_back(fork)
  spec is_sound_ghost = is_legal(ghost, ended.player, ended)
  prove if is_sound_ghost {
    fork.before.player.floors == ended.player.floors[..ghost.kept]
      and can_build(ghost.floors, fork.before.player.top(), fork.before.open_words())
  } by {
    logbook.floors_stay(Logbook(ended), Logbook(ended).entries.find(fork) else never)
    ghost_fits_fork(ghost, ended, fork.before)
  }

  @build_each(ghost.floors)
}

// How many of the ghost's words stand in the rival's tower.
pub fn Game.words_taken(self, ghost: Ghost) -> Int {
  claim result
    == ghost.floors.size - ghost.floors.filter(word => not @town.rival.floors.has(word)).size

  ghost.floors.count(word => @town.rival.floors.has(word))
}

// Builds the words that still fit, with the rival answering in between.
fn Game.build_each(edit self, words: [Word]) {
  spec fork = old @town
  spec is_chain = can_build(words, fork.player.top(), fork.open_words())
  proved require @town.turn == :player and @town.is_in_step() and @hint is none
  claim succeeds
  claim @is_practice == old @is_practice and @hint is none and @hints_left == old @hints_left
  claim @rival == old @rival and @seed == old @seed
  claim @town.is_in_step() and is_sequel(@town, fork, @rival, @seed)
  claim if is_chain {
    @town.player.floors
      == fork.player.floors + words.filter(word => not @town.rival.floors.has(word))
  }

  proof is_own_sequel(fork, @rival, @seed)
  for i, word in words {
    invariant @is_practice == old @is_practice and @hint is none and @hints_left == old @hints_left
    invariant @town.is_in_step() and is_honestly_stuck(@town)

    // The logbook has only gained true rows since the fork.
    invariant is_sequel(@town, fork, @rival, @seed)

    // A chain still climbs with some of its words left out, so only a taken word is ever refused.
    invariant if is_chain { has_tried(@town, fork, words[..i]) }

    spec waiting = self
    if @town.turn == :rival and not @town.player.is_topped_out {
      @make(:rival_builds)
      proof floor_is_built_on(waiting, :rival_builds, @town, fork)
      proof stays_honestly_stuck(waiting.town, @town, :rival, @town.rival.top())
      prove if is_chain { has_tried(@town, fork, words[..i]) } by {
        answer_spares_the_tried(waiting.town, @town, fork, words[..i], @town.rival.top())
      }
    }

    spec ready = self
    if @town.refusal(:player, word) is none {
      @make(:build(word))
      proof floor_is_built_on(ready, :build(word), @town, fork)
      proof stays_honestly_stuck(ready.town, @town, :player, word)
    }

    prove if is_chain { has_tried(@town, fork, words[..i + 1]) } by {
      word_is_tried(ready.town, @town, fork, words, i)
    }
  }
}

// Whether the entry is the true one for a word of the player's, or for the very word that this
// rival, with this seed, chooses in that town.
spec fn is_true_floor(entry: Entry, rival: Rival, seed: u32) -> Bool {
  entry.word is not none and any game: Game {
    game.rival == rival
      and game.seed == seed
      and any move: Move { game.allows(move) and game.foretells(move, entry) }
  }
}

// Whether the later town's logbook has the earlier one's entries, and then just true ones for
// floors.
spec fn is_sequel(later: Town, earlier: Town, rival: Rival, seed: u32) -> Bool {
  opaque

  every was: Logbook {
    every now: Logbook {
      if was.town == earlier and now.town == later {
        now.entries.starts_with(was.entries) and every i in was.entries.size..now.entries.size {
          is_true_floor(now.entries[i], rival, seed)
        }
      }
    }
  }
}

// Whether the player is only topped out if no word fits.
spec fn is_honestly_stuck(town: Town) -> Bool {
  not town.player.is_topped_out or not any word: Word { town.fits(:player, word) }
}

// Whether each of these words has gone on the player's tower since the fork, unless the rival has
// it.
spec fn has_tried(town: Town, fork: Town, words: [Word]) -> Bool {
  town.player.floors == fork.player.floors + words.filter(word => not town.rival.floors.has(word))
}

proof fn ghost_fits_fork(ghost: Ghost, ended: Town, fork: Town) {
  require is_legal(ghost, ended.player, ended) and grew_from(ended, fork)
  require fork.player.floors.size == ghost.kept
  claim fork.player.floors == ended.player.floors[..ghost.kept]
  claim can_build(ghost.floors, fork.player.top(), fork.open_words())
}

proof fn is_own_sequel(town: Town, rival: Rival, seed: u32) {
  claim is_sequel(town, town, rival, seed)

  prove every was: Logbook {
    every now: Logbook {
      if was.town == now.town { was.entries == now.entries }
    }
  } by {
    if was.town == now.town { logbook.is_unique(was, now) }
  }
}

proof fn floor_is_built_on(game: Game, move: Move, after: Town, fork: Town) {
  spec entry = logbook.entry_between(game.town, after)

  require move is :build(_) | :rival_builds
  require game.allows(move)
  require game.foretells(move, entry) and after.previous() == game.town
  require is_sequel(game.town, fork, game.rival, game.seed)

  claim is_sequel(after, fork, game.rival, game.seed)

  prove is_true_floor(entry, game.rival, game.seed)
  prove every now: Logbook {
    if now.town == after {
      any book: Logbook {
        book.town == game.town and now.entries == book.entries + [entry]
      }
    }
  } by {
    if now.town == after { logbook.has_earlier_logbook(now, game.town) }
  }
}

proof fn stays_honestly_stuck(before: Town, after: Town, side: Side, word: Word) {
  require not before.player.is_topped_out and has_gained(before, after, side, word)
  claim is_honestly_stuck(after)
}

proof fn answer_spares_the_tried(
  before: Town,
  after: Town,
  fork: Town,
  words: [Word],
  answer: Word,
) {
  require has_tried(before, fork, words) and has_gained(before, after, :rival, answer)
  claim has_tried(after, fork, words)

  prove every word in words {
    before.rival.floors.has(word) == after.rival.floors.has(word)
  }
}

proof fn word_is_tried(before: Town, after: Town, fork: Town, words: [Word], i: Int) {
  require 0 <= i < words.size and can_build(words, fork.player.top(), fork.open_words())
  require has_tried(before, fork, words[..i])
  require if before.fits(:player, words[i]) {
    has_gained(before, after, :player, words[i])
  } else {
    after == before
  }

  claim has_tried(after, fork, words[..i + 1])

  prove before.player.top().carries(words[i])
}
