// One game: a town, its rival, and what happened on the latest turns.
import json { Json }
import random
import ./chain { can_build, is_room }
import ./ghosts { Ghost, is_legal }
import ./logbook { Entry, Logbook }
import ./rival { Idea, Rival, is_true }
import ./town { Refusal, Side, Tower, Town, grew_from, stops_only_the_stuck }
import ./word { Word }

// On an empty plot, each of these can start a tower of exactly this height, so the start is fair.
pub const dream_height = 23

const grounds = """
  AGES AGOG ALOE ARCH BANS BARK BEGS BIDS BRAG BRIE CAMP CRAB DANK DATE DEEP DING DOCK DONE EASE
  EBBS FARE FEAR FILL FLAN FOAL FOOD GAGS GANG GARB GLOB HALL HEAP HEEL HOLE INCH JABS LANE LEAN
  LEEK LIME LOAF LOBE MEAL MEND MILE NECK NICE PACK PAGE PAID PEAK RACE READ
  """.words()
  .list()
  .filter_map(text => Word.parse(text))

const hints_per_game = 3

pub type Game {
  pub readonly rival: Rival,
  // This decides the ground floors, and which words come to the rival's mind.
  pub readonly seed: u32,
  pub readonly town: Town,
  // How many floors of room the player's latest word threw away.
  pub readonly wasted: Int = 0,
  // How many floors of room the rival's latest word took from the player.
  pub readonly cost_to_player: Int = 0,
  pub readonly hints_left: Int = hints_per_game,
  // The hint that has been given for the player's next floor, if any.
  pub readonly hint: Word? = none,
  // Whether the player has ever gone back in this game.
  pub readonly is_practice: Bool = false,
  // This tells the game from any other, even in the same town. saving.stet says how it's given.
  pub readonly id: Int? = none,
}

// Saved games have this field under its older name.
pub Game is Json { cost_to_player as "denied" }

pub fn Game.new(rival: Rival, seed: u32) -> Game {
  claim result.rival == rival and result.seed == seed
  claim result.town.player.floors.size == 1 and result.town.rival.floors.size == 1
  claim result.hints_left == 3 and result.hint is none
  claim not result.is_practice and result.town.is_in_step()

  var rng = random.new(seed)
  pair = rng.sample(grounds, 2)
  Game { rival, seed, town: Town(pair[0], pair[1]) }
}

pub fn new_seed() -> u32 { u32(Random.below(1_000_000)) }

// A game that already has an id keeps it.
pub fn Game.identify(edit self, id: Int) {
  claim identical(self, Game { ..old self, id: old @id else id })

  if @id is none { @id = id }
}

pub fn Game.room(self, side: Side) -> Int { @town.room(side) }

// The room that the player would have left after building this word.
pub fn Game.room_after(self, word: Word) -> Int {
  claim if @town.fits(:player, word) { is_room(result, word, @town.open_words()) }

  chain.room(word, @town.choices(:player))
}

// How many floors lower the player's best tower would be with this word than with the best one.
pub fn Game.waste(self, word: Word) -> Int {
  claim if @town.fits(:player, word) and not @town.player.is_topped_out { result >= 0 }

  (room, room_after) = (@room(:player), @room_after(word))
  prove if @town.fits(:player, word) and not @town.player.is_topped_out { room_after < room } by {
    chain.room_shrinks(room, @town.player.top(), room_after, word, @town.open_words())
  }

  room - 1 - room_after
}

// How many floors of room the rival would lose if the player built this word.
pub fn Game.cost_to_rival(self, word: Word) -> Int {
  spec top = @town.rival.top()
  spec stock = @town.open_words()
  claim 0 <= result <= 1
  claim if not @town.rival.is_topped_out {
    is_room(@room(:rival) - result, top, stock.filter(other => other != word))
  }

  if @town.rival.is_topped_out { return 0 }
  rest = @town.choices(:rival).filter(other => other != word)
  (room, room_after) = (@room(:rival), chain.room(@town.rival.top(), rest))
  proof chain.room_is_shared(room_after, top, rest, stock.filter(other => other != word))
  proof chain.one_word_costs_one_floor(room, room_after, top, stock, word)
  room - room_after
}

pub type Move = build(Word) | take_hint | top_out | rival_builds

type NoHint {}

spec fn Game.allows(self, move: Move) -> Bool {
  match move {
    :build(word) => @town.turn == :player and @town.fits(:player, word)
    :take_hint => @town.turn == :player and (@hints_left > 0 or @hint is not none)
    :top_out => @town.turn == :player
    :rival_builds => @town.turn == :rival
  }
}

// Whether the town has gained just this floor. Its own rules then settle whose turn it is.
spec fn has_gained(before: Town, after: Town, side: Side, word: Word) -> Bool {
  after.tower(side).floors == before.tower(side).floors + [word]
    and after.tower(side.other()).floors == before.tower(side.other()).floors
    and stops_only_the_stuck(before, after)
}

// Whether the entry says of this move what the advice did, or the rival's own reckoning.
spec fn Game.foretells(self, move: Move, entry: Entry) -> Bool {
  figures = (entry.wasted, entry.given_up, entry.cost_to_other)
  entry.before == @town and @town.turn == entry.side and match move {
    :build(word) => entry.word == word and figures == (@waste(word), 0, @cost_to_rival(word))
    :top_out => entry.word is none and figures == (0, @room(:player), 0)
    :rival_builds => @rival.choose(@town, @turn_seed()) is some(idea)
      and entry.word == idea.word
      and figures == (@room(:rival) - 1 - idea.room, 0, idea.cost_to_player)
    :take_hint => false
  }
}

spec fn is_logged(before: Game, move: Move, after: Town) -> Bool {
  entry = logbook.entry_between(before.town, after)
  after.previous() == before.town
    and before.foretells(move, entry)
    and Logbook(after).entries == Logbook(before.town).entries + [entry]
}

// The most moves that the game could still last, leaving out hints. A floor is heavier than the one
// below it, and none is heavier than ZZZZ.
spec fn moves_left(town: Town) -> Int {
  claim result >= 0

  climb_left = 2 * 4 * Int('Z') - town.player.top().weight() - town.rival.top().weight()
  climb_left + if town.player.is_topped_out { 0 } else { 1 }
}

// Fails, and changes nothing, if the move isn't allowed.
pub fn Game.make(edit self, move: Move) {
  spec before = old self
  claim never panics
  claim terminates
  claim succeeds == before.allows(move)
  claim if fails { identical(self, old self) }
  claim if old @town.is_finished() { fails }
  claim @rival == old @rival and @seed == old @seed and @is_practice == old @is_practice
  claim if succeeds {
    match move {
      :build(word) => has_gained(before.town, @town, :player, word)
      :take_hint => identical(@town, before.town)
      :top_out => @town.player == Tower { ..before.town.player, is_topped_out: true }
        and @town.rival == before.town.rival
      :rival_builds => @rival.choose(before.town, before.turn_seed()) is some(idea)
        and has_gained(before.town, @town, :rival, idea.word)
    }
  }

  // What the page says about a move is what the move does.
  claim if succeeds and move is :build(word) {
    @room(:player) == before.room_after(word)
      and @wasted == before.waste(word)
      and @wasted == before.room(:player) - 1 - @room(:player)
      and @cost_to_player == 0
  }

  claim if succeeds and move is :build(word) {
    before.cost_to_rival(word) == before.room(:rival) - @room(:rival)
  }

  claim if succeeds and move == :rival_builds {
    @cost_to_player == before.room(:player) - @room(:player)
  }

  // The move gets a true entry in the logbook, and the earlier entries stay as they were.
  claim if succeeds and before.town.is_in_step() { @town.is_in_step() }
  claim if succeeds and before.town.is_in_step() and move != :take_hint {
    is_logged(before, move, @town)
  }

  // A hint is a legal word that wastes nothing. It's paid for once, and lasts until a floor is
  // built.
  claim if succeeds and move == :take_hint {
    @hint is some(word) and @town.fits(:player, word) and @waste(word) == 0
  }

  claim if succeeds {
    @hints_left
      == before.hints_left - if move == :take_hint and before.hint is none { 1 } else { 0 }
  }

  claim if succeeds and move is :build(_) { @hint is none }
  claim if move is :top_out | :rival_builds { @hint == before.hint }

  // Every game ends.
  claim if succeeds and move != :take_hint { moves_left(@town) < moves_left(before.town) }

  match move {
    :build(word) => {
      @build(word)
      proof preview_is_kept(before, self, word)
      prove if before.town.is_in_step() {
        @town.is_in_step() and is_logged(before, move, @town)
      } by {
        word_is_logged(before, self, word)
      }
    }
    :take_hint => {
      @take_hint()
      proof hint_wastes_nothing(self)
    }
    :top_out => {
      @top_out()
      prove if before.town.is_in_step() {
        @town.is_in_step() and is_logged(before, move, @town)
      } by {
        topping_out_is_logged(before, self)
      }
    }
    :rival_builds => {
      @let_rival_build()
      proof cost_to_player_is_kept(
        before,
        self,
        @rival.choose(before.town, before.turn_seed()) else never,
      )
      prove if before.town.is_in_step() {
        @town.is_in_step() and is_logged(before, move, @town)
      } by {
        answer_is_logged(before, self, @rival.choose(before.town, before.turn_seed()) else never)
      }
    }
  }
}

fn Game.build(edit self, word: Word) {
  wasted = @waste(word)
  @town.build(:player, word)
  @wasted = wasted
  @hint = none
  @cost_to_player = 0
}

// A hint can be seen again for nothing, until the next floor is built.
pub fn Game.can_hint(self) -> Bool {
  @town.turn == :player and (@hints_left > 0 or @hint is not none)
}

fn Game.take_hint(edit self) {
  if not @can_hint() { fail NoHint {} }
  if @hint is none { @hints_left -= 1 }
  @hint = chain.longest(@town.player.top(), @town.choices(:player)).first()
}

fn Game.top_out(edit self) {
  @town.top_out()
  @cost_to_player = 0
}

// The rival's luck is new on each turn, and the same again if the game is replayed.
fn Game.turn_seed(self) -> Int { Int(@seed) * 100 + @town.rival.height() }

fn Game.let_rival_build(edit self) {
  if @town.turn != :rival { fail Refusal.out_of_turn }
  idea =
    @rival.choose(@town, @turn_seed()) else panic("some word fits, or it would have topped out")
  @town.build(:rival, idea.word)
  @cost_to_player = idea.cost_to_player
}

// Whether the game is still going on, and will count when it ends.
pub fn Game.is_at_stake(self) -> Bool { not @is_practice and not @town.is_finished() }

type NoSuchMove {}

// Undoes one of the player's moves, and all that came after it. It fails if that move no longer
// stands, as when another tab has begun a new game.
pub fn Game.go_back(edit self, undone: Entry) {
  claim succeeds == (undone.side == :player and Logbook(old @town).entries.has(undone))
  claim if fails { identical(self, old self) }
  claim if succeeds { @town == undone.before and @town.turn == :player }
  claim if succeeds { @is_practice and @hint is none and @town.is_in_step() }
  claim if succeeds {
    Logbook(old @town).entries.find(undone) is some(at)
      and Logbook(@town).entries == Logbook(old @town).entries[..at]
  }

  claim @rival == old @rival and @seed == old @seed and @hints_left == old @hints_left

  book = Logbook(@town)
  if undone.side != :player { fail NoSuchMove {} }
  kept = book.entries[..(book.entries.find(undone) else fail NoSuchMove {})]
  proof logbook.logbook_shrinks(book, Logbook(undone.before), kept.size)
  @town = undone.before
  @wasted = kept.last_where(entry => entry.side == :player)?.wasted else 0
  @cost_to_player = if kept.last() is some(last) and last.side == :rival {
    last.cost_to_other
  } else {
    0
  }

  @hint = none
  @is_practice = true
}

// Whether the entry is the true one for a word of the player's, or for the very word that this
// rival, with this seed, chooses in that town.
spec fn is_true_floor(entry: Entry, rival: Rival, seed: u32) -> Bool {
  entry.word is not none and any game: Game {
    game.rival == rival
      and game.seed == seed
      and any move: Move { game.allows(move) and game.foretells(move, entry) }
  }
}

// Whether the later town's logbook has the earlier one's entries, and then just true ones for
// floors.
spec fn is_sequel(later: Town, earlier: Town, rival: Rival, seed: u32) -> Bool {
  opaque

  every was: Logbook {
    every now: Logbook {
      if was.town == earlier and now.town == later {
        now.entries.starts_with(was.entries) and every i in was.entries.size..now.entries.size {
          is_true_floor(now.entries[i], rival, seed)
        }
      }
    }
  }
}

// Goes back to where the player's ghost branches off a finished game, and builds the ghost's words.
// The rival answers afresh, so it may take one of them first, and that one is skipped.
pub fn Game.build_ghost(edit self, ghost: Ghost) {
  spec ended = old @town
  claim succeeds == (ended.is_finished() and Logbook(ended).move_at(ghost.kept) is not none)
  claim if fails { identical(self, old self) } else { @is_practice and @hint is none }
  claim @rival == old @rival and @seed == old @seed and @hints_left == old @hints_left
  claim if succeeds and Logbook(ended).move_at(ghost.kept) is some(fork) {
    @town.is_in_step() and is_sequel(@town, fork.before, @rival, @seed)
  }

  // The tower is the ghost, and lacks only words that the rival has.
  claim if succeeds and is_legal(ghost, ended.player, ended) {
    @town.player.floors
      == ended.player.floors[..ghost.kept]
        + ghost.floors.filter(word => not @town.rival.floors.has(word))
  }

  // So the words taken account for every floor that's missing.
  claim if succeeds and is_legal(ghost, ended.player, ended) {
    @town.player.floors.size + @words_taken(ghost) == ghost.kept + ghost.floors.size
  }

  if not @town.is_finished() { fail NoSuchMove {} }
  fork = Logbook(@town).move_at(ghost.kept) else fail NoSuchMove {}
  @go_back(fork)
  spec is_sound_ghost = is_legal(ghost, ended.player, ended)
  prove if is_sound_ghost {
    fork.before.player.floors == ended.player.floors[..ghost.kept]
      and can_build(ghost.floors, fork.before.player.top(), fork.before.open_words())
  } by {
    logbook.floors_stay(Logbook(ended), Logbook(ended).entries.find(fork) else never)
    ghost_fits_fork(ghost, ended, fork.before)
  }

  @build_each(ghost.floors)
}

// How many of the ghost's words stand in the rival's tower.
pub fn Game.words_taken(self, ghost: Ghost) -> Int {
  claim result
    == ghost.floors.size - ghost.floors.filter(word => not @town.rival.floors.has(word)).size

  ghost.floors.count(word => @town.rival.floors.has(word))
}

// Builds the words that still fit, with the rival answering in between.
fn Game.build_each(edit self, words: [Word]) {
  spec fork = old @town
  spec is_chain = can_build(words, fork.player.top(), fork.open_words())
  proved require @town.turn == :player and @town.is_in_step() and @hint is none
  claim succeeds
  claim @is_practice == old @is_practice and @hint is none and @hints_left == old @hints_left
  claim @rival == old @rival and @seed == old @seed
  claim @town.is_in_step() and is_sequel(@town, fork, @rival, @seed)
  claim if is_chain {
    @town.player.floors
      == fork.player.floors + words.filter(word => not @town.rival.floors.has(word))
  }

  proof is_own_sequel(fork, @rival, @seed)
  for i, word in words {
    invariant @is_practice == old @is_practice and @hint is none and @hints_left == old @hints_left
    invariant @town.is_in_step() and is_honestly_stuck(@town)
    invariant is_sequel(@town, fork, @rival, @seed)

    // A chain still climbs with some of its words left out, so only a taken word is ever refused.
    invariant if is_chain { has_tried(@town, fork, words[..i]) }

    spec waiting = self
    if @town.turn == :rival and not @town.player.is_topped_out {
      @make(:rival_builds)
      proof floor_is_built_on(waiting, :rival_builds, @town, fork)
      proof stays_honestly_stuck(waiting.town, @town, :rival, @town.rival.top())
      prove if is_chain { has_tried(@town, fork, words[..i]) } by {
        answer_spares_the_tried(waiting.town, @town, fork, words[..i], @town.rival.top())
      }
    }

    spec ready = self
    if @town.refusal(:player, word) is none {
      @make(:build(word))
      proof floor_is_built_on(ready, :build(word), @town, fork)
      proof stays_honestly_stuck(ready.town, @town, :player, word)
    }

    prove if is_chain { has_tried(@town, fork, words[..i + 1]) } by {
      word_is_tried(ready.town, @town, fork, words, i)
    }
  }
}

// Whether the player is only topped out if no word fits.
spec fn is_honestly_stuck(town: Town) -> Bool {
  not town.player.is_topped_out or not any word: Word { town.fits(:player, word) }
}

// Whether each of these words has gone on the player's tower since the fork, unless the rival has
// it.
spec fn has_tried(town: Town, fork: Town, words: [Word]) -> Bool {
  town.player.floors == fork.player.floors + words.filter(word => not town.rival.floors.has(word))
}

proof fn ghost_fits_fork(ghost: Ghost, ended: Town, fork: Town) {
  require is_legal(ghost, ended.player, ended) and grew_from(ended, fork)
  require fork.player.floors.size == ghost.kept
  claim fork.player.floors == ended.player.floors[..ghost.kept]
  claim can_build(ghost.floors, fork.player.top(), fork.open_words())
}

proof fn is_own_sequel(town: Town, rival: Rival, seed: u32) {
  claim is_sequel(town, town, rival, seed)

  prove every was: Logbook {
    every now: Logbook {
      if was.town == now.town { was.entries == now.entries }
    }
  } by {
    if was.town == now.town { logbook.is_unique(was, now) }
  }
}

proof fn floor_is_built_on(game: Game, move: Move, after: Town, fork: Town) {
  spec entry = logbook.entry_between(game.town, after)

  require move is :build(_) | :rival_builds
  require game.allows(move)
  require game.foretells(move, entry) and after.previous() == game.town
  require is_sequel(game.town, fork, game.rival, game.seed)

  claim is_sequel(after, fork, game.rival, game.seed)

  prove is_true_floor(entry, game.rival, game.seed)
  prove every now: Logbook {
    if now.town == after {
      any book: Logbook {
        book.town == game.town and now.entries == book.entries + [entry]
      }
    }
  } by {
    if now.town == after { logbook.has_earlier_logbook(now, game.town) }
  }
}

proof fn stays_honestly_stuck(before: Town, after: Town, side: Side, word: Word) {
  require not before.player.is_topped_out and has_gained(before, after, side, word)
  claim is_honestly_stuck(after)
}

proof fn answer_spares_the_tried(
  before: Town,
  after: Town,
  fork: Town,
  words: [Word],
  answer: Word,
) {
  require has_tried(before, fork, words) and has_gained(before, after, :rival, answer)
  claim has_tried(after, fork, words)

  prove every word in words {
    before.rival.floors.has(word) == after.rival.floors.has(word)
  }
}

proof fn word_is_tried(before: Town, after: Town, fork: Town, words: [Word], i: Int) {
  require 0 <= i < words.size and can_build(words, fork.player.top(), fork.open_words())
  require has_tried(before, fork, words[..i])
  require if before.fits(:player, words[i]) {
    has_gained(before, after, :player, words[i])
  } else {
    after == before
  }

  claim has_tried(after, fork, words[..i + 1])

  prove before.player.top().carries(words[i])
}

// Unless the side has given up, `room` is the only true room, even of a tower that's stuck.
proof fn is_sides_room(game: Game, side: Side, room: Int) {
  require is_room(room, game.town.tower(side).top(), game.town.open_words())
  require not game.town.tower(side).is_topped_out
    or not any word: Word { game.town.fits(side, word) }
  claim game.room(side) == room

  (top, stock) = (game.town.tower(side).top(), game.town.open_words())
  if game.town.tower(side).is_topped_out {
    prove every word in stock {
      if top.carries(word) { game.town.fits(side, word) }
    }
  }
}

proof fn preview_is_kept(before: Game, after: Game, word: Word) {
  require before.allows(:build(word)) and has_gained(before.town, after.town, :player, word)
  claim after.room(:player) == before.room_after(word)

  room = before.room_after(word)
  chain.room_is_shared(room, word, before.town.open_words(), after.town.open_words())
  is_sides_room(after, :player, room)
}

proof fn cost_to_rival_is_kept(before: Game, after: Game, word: Word) {
  require has_gained(before.town, after.town, :player, word)
  claim before.cost_to_rival(word) == before.room(:rival) - after.room(:rival)

  if before.town.rival.is_topped_out { return }
  (top, room) = (before.town.rival.top(), before.room(:rival) - before.cost_to_rival(word))
  rest = before.town.open_words().filter(other => other != word)
  chain.room_is_shared(room, top, rest, after.town.open_words())
  is_sides_room(after, :rival, room)
}

proof fn cost_to_player_is_kept(before: Game, after: Game, idea: Idea) {
  require is_true(idea, before.town) and has_gained(before.town, after.town, :rival, idea.word)
  claim idea.cost_to_player == before.room(:player) - after.room(:player)

  if before.town.player.is_topped_out { return }
  (top, room) = (before.town.player.top(), before.room(:player) - idea.cost_to_player)
  rest = before.town.open_words().filter(other => other != idea.word)
  chain.room_is_shared(room, top, rest, after.town.open_words())
  is_sides_room(after, :player, room)
}

proof fn hint_wastes_nothing(game: Game) {
  require game.town.turn == :player
  require game.hint == chain.longest(game.town.player.top(), game.town.choices(:player)).first()
  claim game.hint is some(word) and game.town.fits(:player, word) and game.waste(word) == 0

  (top, choices) = (game.town.player.top(), game.town.choices(:player))
  plan = chain.longest(top, choices)
  prove plan.size == chain.room(top, choices) == game.room(:player)
  chain.fits_in_room(plan[1..], game.room_after(plan[0]), plan[0], game.town.open_words())
}

proof fn word_is_logged(before: Game, after: Game, word: Word) {
  require before.town.is_in_step()
  require before.allows(:build(word)) and has_gained(before.town, after.town, :player, word)
  claim after.town.is_in_step() and is_logged(before, :build(word), after.town)

  preview_is_kept(before, after, word)
  cost_to_rival_is_kept(before, after, word)
  town.floor_is_taken_back(before.town, after.town, :player, word)
  logbook.logbook_grows(Logbook(before.town), Logbook(after.town))
}

proof fn topping_out_is_logged(before: Game, after: Game) {
  require before.town.is_in_step() and before.allows(:top_out)
  require after.town.player == Tower { ..before.town.player, is_topped_out: true }
  require after.town.rival == before.town.rival
  claim after.town.is_in_step() and is_logged(before, :top_out, after.town)

  town.topping_out_is_taken_back(before.town, after.town)
  logbook.logbook_grows(Logbook(before.town), Logbook(after.town))
}

proof fn answer_is_logged(before: Game, after: Game, idea: Idea) {
  require before.town.is_in_step() and before.allows(:rival_builds)
  require before.rival.choose(before.town, before.turn_seed()) == idea
  require has_gained(before.town, after.town, :rival, idea.word)
  claim after.town.is_in_step() and is_logged(before, :rival_builds, after.town)

  cost_to_player_is_kept(before, after, idea)
  chain.room_is_shared(idea.room, idea.word, before.town.open_words(), after.town.open_words())
  is_sides_room(after, :rival, idea.room)
  town.floor_is_taken_back(before.town, after.town, :rival, idea.word)
  logbook.logbook_grows(Logbook(before.town), Logbook(after.town))
}
