// The four kinds of move. The code comes first, and then the specs and lemmas that it uses.
part of game

pub type Move = build(Word) | take_hint | top_out | rival_builds

type NoHint {}

// Fails, and changes nothing, if the move isn't allowed.
pub fn Game.make(edit self, move: Move) {
  spec before = old self
  claim never panics
  claim terminates
  claim succeeds == before.allows(move)
  claim if fails { identical(self, old self) }
  claim if old @town.is_finished() { fails }
  claim @rival == old @rival and @seed == old @seed and @is_practice == old @is_practice
  claim if succeeds { before.leads_to(move, @town) }

  // What the page says about a move is what the move does.
  claim if succeeds and move is :build(word) {
    @room(:player) == before.room_after(word)
      and @wasted == before.waste(word)
      and @wasted == before.room(:player) - 1 - @room(:player)
      and @cost_to_player == 0
  }

  claim if succeeds and move is :build(word) {
    before.cost_to_rival(word) == before.room(:rival) - @room(:rival)
  }

  claim if succeeds and move == :rival_builds {
    @cost_to_player == before.room(:player) - @room(:player)
  }

  // The move gets a true entry in the logbook, and the earlier entries stay as they were.
  claim if succeeds and before.town.is_in_step() { @town.is_in_step() }
  claim if succeeds and before.town.is_in_step() and move != :take_hint {
    is_logged(before, move, @town)
  }

  // A hint is a legal word that wastes nothing. It's paid for once, and lasts until a floor is
  // built.
  claim if succeeds and move == :take_hint {
    @hint is some(word) and @town.fits(:player, word) and @waste(word) == 0
  }

  claim if succeeds {
    @hints_left
      == before.hints_left - if move == :take_hint and before.hint is none { 1 } else { 0 }
  }

  claim if succeeds and move is :build(_) { @hint is none }
  claim if move is :top_out | :rival_builds { @hint == before.hint }

  // Every game ends.
  claim if succeeds and move != :take_hint { moves_left(@town) < moves_left(before.town) }

  match move {
    :build(word) => @build(word)
    :take_hint => @take_hint()
    :top_out => @top_out()
    :rival_builds => @let_rival_build()
  }

  proof figures_are_kept(before, move, self)
  proof move_is_logged(before, move, self)
}

fn Game.build(edit self, word: Word) {
  wasted = @waste(word)
  @town.build(:player, word)
  @wasted = wasted
  @hint = none
  @cost_to_player = 0
}

// A hint can be seen again for nothing, until the next floor is built.
pub fn Game.can_hint(self) -> Bool {
  @town.turn == :player and (@hints_left > 0 or @hint is not none)
}

fn Game.take_hint(edit self) {
  if not @can_hint() { fail NoHint {} }
  if @hint is none { @hints_left -= 1 }
  @hint = chain.longest(@town.player.top(), @town.choices(:player)).first()
  proof hint_wastes_nothing(self)
}

fn Game.top_out(edit self) {
  @town.top_out()
  @cost_to_player = 0
}

// The rival's luck is new on each turn, and the same again if the game is replayed.
fn Game.turn_seed(self) -> Int { Int(@seed) * 100 + @town.rival.height() }

fn Game.let_rival_build(edit self) {
  if @town.turn != :rival { fail Refusal.out_of_turn }
  idea =
    @rival.choose(@town, @turn_seed()) else panic("some word fits, or it would have topped out")
  @town.build(:rival, idea.word)
  @cost_to_player = idea.cost_to_player
}

spec fn Game.allows(self, move: Move) -> Bool {
  match move {
    :build(word) => @town.turn == :player and @town.fits(:player, word)
    :take_hint => @town.turn == :player and (@hints_left > 0 or @hint is not none)
    :top_out => @town.turn == :player
    :rival_builds => @town.turn == :rival
  }
}

// Whether the town has gained just this floor. Its own rules then settle whose turn it is.
spec fn has_gained(before: Town, after: Town, side: Side, word: Word) -> Bool {
  after.tower(side).floors == before.tower(side).floors + [word]
    and after.tower(side.other()).floors == before.tower(side.other()).floors
    and stops_only_the_stuck(before, after)
}

// Whether the town has changed by just this move.
spec fn Game.leads_to(self, move: Move, after: Town) -> Bool {
  match move {
    :build(word) => has_gained(@town, after, :player, word)
    :take_hint => identical(after, @town)
    :top_out =>
      after.player == Tower { ..@town.player, is_topped_out: true } and after.rival == @town.rival
    :rival_builds => @rival.choose(@town, @turn_seed()) is some(idea)
      and has_gained(@town, after, :rival, idea.word)
  }
}

// Whether the entry says of this move what the advice did, or the rival's own reckoning.
spec fn Game.foretells(self, move: Move, entry: Entry) -> Bool {
  figures = (entry.wasted, entry.given_up, entry.cost_to_other)
  entry.before == @town and @town.turn == entry.side and match move {
    :build(word) => entry.word == word and figures == (@waste(word), 0, @cost_to_rival(word))
    :top_out => entry.word is none and figures == (0, @room(:player), 0)
    :rival_builds => @rival.choose(@town, @turn_seed()) is some(idea)
      and entry.word == idea.word
      and figures == (@room(:rival) - 1 - idea.room, 0, idea.cost_to_player)
    :take_hint => false
  }
}

spec fn is_logged(before: Game, move: Move, after: Town) -> Bool {
  entry = logbook.entry_between(before.town, after)
  after.previous() == before.town
    and before.foretells(move, entry)
    and Logbook(after).entries == Logbook(before.town).entries + [entry]
}

// The most moves that the game could still last, leaving out hints. A floor is heavier than the one
// below it, and none is heavier than ZZZZ.
spec fn moves_left(town: Town) -> Int {
  claim result >= 0

  climb_left = 2 * 4 * Int('Z') - town.player.top().weight() - town.rival.top().weight()
  climb_left + if town.player.is_topped_out { 0 } else { 1 }
}

// Unless the side has given up, `room` is the only true room, even of a tower that's stuck.
proof fn is_sides_room(game: Game, side: Side, room: Int) {
  require is_room(room, game.town.tower(side).top(), game.town.open_words())
  require not game.town.tower(side).is_topped_out
    or not any word: Word { game.town.fits(side, word) }
  claim game.room(side) == room

  (top, stock) = (game.town.tower(side).top(), game.town.open_words())
  if game.town.tower(side).is_topped_out {
    prove every word in stock {
      if top.carries(word) { game.town.fits(side, word) }
    }
  }
}

// A word changes the rooms by just what the advice, or the rival, worked out beforehand.
proof fn figures_are_kept(before: Game, move: Move, after: Game) {
  require before.allows(move) and before.leads_to(move, after.town)
  claim if move is :build(word) {
    after.room(:player) == before.room_after(word)
      and before.cost_to_rival(word) == before.room(:rival) - after.room(:rival)
  }

  claim if move == :rival_builds
      and before.rival.choose(before.town, before.turn_seed()) is some(idea) {
    idea.cost_to_player == before.room(:player) - after.room(:player)
  }

  if move is :build(word) {
    preview_is_kept(before, after, word)
    cost_to_rival_is_kept(before, after, word)
  }

  if move == :rival_builds and before.rival.choose(before.town, before.turn_seed()) is some(idea) {
    cost_to_player_is_kept(before, after, idea)
  }
}

proof fn preview_is_kept(before: Game, after: Game, word: Word) {
  require before.allows(:build(word)) and has_gained(before.town, after.town, :player, word)
  claim after.room(:player) == before.room_after(word)

  room = before.room_after(word)
  chain.room_is_shared(room, word, before.town.open_words(), after.town.open_words())
  is_sides_room(after, :player, room)
}

proof fn cost_to_rival_is_kept(before: Game, after: Game, word: Word) {
  require has_gained(before.town, after.town, :player, word)
  claim before.cost_to_rival(word) == before.room(:rival) - after.room(:rival)

  if before.town.rival.is_topped_out { return }
  (top, room) = (before.town.rival.top(), before.room(:rival) - before.cost_to_rival(word))
  rest = before.town.open_words().filter(other => other != word)
  chain.room_is_shared(room, top, rest, after.town.open_words())
  is_sides_room(after, :rival, room)
}

proof fn cost_to_player_is_kept(before: Game, after: Game, idea: Idea) {
  require is_true(idea, before.town) and has_gained(before.town, after.town, :rival, idea.word)
  claim idea.cost_to_player == before.room(:player) - after.room(:player)

  if before.town.player.is_topped_out { return }
  (top, room) = (before.town.player.top(), before.room(:player) - idea.cost_to_player)
  rest = before.town.open_words().filter(other => other != idea.word)
  chain.room_is_shared(room, top, rest, after.town.open_words())
  is_sides_room(after, :player, room)
}

proof fn hint_wastes_nothing(game: Game) {
  require game.town.turn == :player
  require game.hint == chain.longest(game.town.player.top(), game.town.choices(:player)).first()
  claim game.hint is some(word) and game.town.fits(:player, word) and game.waste(word) == 0

  (top, choices) = (game.town.player.top(), game.town.choices(:player))
  plan = chain.longest(top, choices)
  prove plan.size == chain.room(top, choices) == game.room(:player)
  chain.fits_in_room(plan[1..], game.room_after(plan[0]), plan[0], game.town.open_words())
}

// Any move but a hint gets a true entry, unless the town was edited out of step.
proof fn move_is_logged(before: Game, move: Move, after: Game) {
  require before.allows(move) and before.leads_to(move, after.town)
  claim if before.town.is_in_step() and move != :take_hint {
    after.town.is_in_step() and is_logged(before, move, after.town)
  }

  if not before.town.is_in_step() { return }
  figures_are_kept(before, move, after)
  match move {
    :build(word) => town.floor_is_taken_back(before.town, after.town, :player, word)
    :take_hint => return
    :top_out => town.topping_out_is_taken_back(before.town, after.town)
    :rival_builds => {
      idea = before.rival.choose(before.town, before.turn_seed()) else never
      chain.room_is_shared(idea.room, idea.word, before.town.open_words(), after.town.open_words())
      is_sides_room(after, :rival, idea.room)
      town.floor_is_taken_back(before.town, after.town, :rival, idea.word)
    }
  }

  logbook.logbook_grows(Logbook(before.town), Logbook(after.town))
}
