// The rules of the race: two towers, whose turn it is, and which words may be built.
import json { Json }
import ./chain { is_room }
import ./dictionary
import ./word { Word, width }

pub type Side = player | rival
Side is Json

pub fn Side.other(self) -> Side {
  claim result != self

  if self == :player { :rival } else { :player }
}

// `floors` starts with the ground floor. A tower that's topped out takes no more floors.
pub data Tower { floors: List<Word>, is_topped_out: Bool = false } where floors.size > 0
Tower is Json

pub fn Tower.height(self) -> Int { @floors.size }

pub fn Tower.top(self) -> Word {
  claim result == @floors.last()

  @floors[@floors.size - 1]
}

// Whether the earlier tower could have become this one without a move being undone.
pub fn Tower.continues(self, earlier: Tower) -> Bool {
  if earlier.is_topped_out { self == earlier } else { @floors.starts_with(earlier.floors) }
}

// Every column is in alphabetical order from the ground up, and no word is repeated.
pub spec fn is_sound(floors: [Word]) -> Bool {
  every upper in 0..floors.size {
    every lower in 0..upper {
      floors[lower] != floors[upper] and every column in 0..width {
        floors[lower].letters[column] <= floors[upper].letters[column]
      }
    }
  }
}

// Whether some unused word of the list fits on `tower`.
fn has_next_floor(tower: Tower, neighbor: Tower) -> Bool {
  top = tower.top()
  dictionary.all.any(word => {
    top.carries(word) and not tower.floors.has(word) and not neighbor.floors.has(word)
  })
}

pub type Town {
  pub readonly player: Tower,
  pub readonly rival: Tower,
  // This is none once both towers are finished.
  pub readonly turn: Side?,
}
  // allow(slow-guard): the longest chain in the list has only 34 words.
  claim is_sound(@player.floors) and is_sound(@rival.floors)
  // allow(slow-guard): as above.
  claim every word in @player.floors { not @rival.floors.has(word) }
  claim every word in @player.floors { dictionary.all.has(word) }
  claim every word in @rival.floors { dictionary.all.has(word) }
  claim match @turn {
    none => @player.is_topped_out and @rival.is_topped_out
    some(:player) => not @player.is_topped_out
    some(:rival) => not @rival.is_topped_out
  }
  // Whoever has the turn has a word to build, and only the player may stop while a word fits.
  claim @player.is_topped_out or has_next_floor(@player, @rival)
  claim @rival.is_topped_out == not has_next_floor(@rival, @player)
  // While both are building, neither has had two turns in a row.
  claim if not @player.is_topped_out and not @rival.is_topped_out {
    @player.floors.size - @rival.floors.size == if @turn == :rival { 1 } else { 0 }
  }

pub Town is Json

// Why a word can't be built.
pub type Refusal = out_of_turn | dips(column: Int) | taken(by: Side) | unlisted

pub fn Town.new(player_ground: Word, rival_ground: Word) -> Town {
  require player_ground != rival_ground
  require dictionary.all.has(player_ground) and dictionary.all.has(rival_ground)
  claim result.player.floors == [player_ground] and result.rival.floors == [rival_ground]
  claim (result.turn == :player) == any word: Word { result.fits(:player, word) }

  var player = Tower { floors: [player_ground] }, rival = Tower { floors: [rival_ground] }
  turn = pass_turn(edit player, edit rival, to: :player)
  Town { player, rival, turn }
}

pub fn Town.tower(self, side: Side) -> read Tower {
  claim if side == :player { result == @player }
  claim if side == :rival { result == @rival }

  if side == :player { @player } else { @rival }
}

pub fn Town.is_finished(self) -> Bool { @turn is none }

pub fn Town.greatest_height(self) -> Int { max(@player.height(), @rival.height()) }

// The side with the taller tower, or none if they're level.
pub fn Town.leader(self) -> Side? {
  claim (result == :player) == (@player.floors.size > @rival.floors.size)
  claim (result == :rival) == (@rival.floors.size > @player.floors.size)

  if @player.height() == @rival.height() { return none }
  if @player.height() > @rival.height() { Side.player } else { Side.rival }
}

fn Town.is_open(self, word: Word) -> Bool {
  not @player.floors.has(word) and not @rival.floors.has(word)
}

// The words of the list that neither tower has used.
pub fn Town.open_words(self) -> List<Word> {
  claim every word: Word {
    result.has(word)
      == (dictionary.all.has(word) and not @player.floors.has(word) and not @rival.floors.has(word))
  }

  dictionary.all.filter(word => @is_open(word))
}

// The words that could be this side's next floor.
pub fn Town.choices(self, side: Side) -> List<Word> {
  claim every word: Word { result.has(word) == @fits(side, word) }

  top = @tower(side).top()
  dictionary.all.filter(word => top.carries(word) and @is_open(word))
}

pub spec fn Town.fits(self, side: Side, word: Word) -> Bool {
  dictionary.all.has(word)
    and not @player.floors.has(word)
    and not @rival.floors.has(word)
    and every column in 0..width { @tower(side).top().letters[column] <= word.letters[column] }
}

// How many more floors this side could build, if the other took no more words.
pub fn Town.room(self, side: Side) -> Int {
  claim if @tower(side).is_topped_out {
    result == 0
  } else {
    is_room(result, @tower(side).top(), @open_words())
  }

  // A tower that's still building is never shown as having no room.
  claim (result > 0) == not @tower(side).is_topped_out

  tower = @tower(side)
  if tower.is_topped_out { 0 } else { chain.room(tower.top(), @choices(side)) }
}

// What's wrong with this word as the side's next floor, whoever's turn it is.
pub fn Town.refusal(self, side: Side, word: Word) -> Refusal? {
  claim (result is none) == @fits(side, word)
  claim if result is some(refusal) {
    match refusal {
      :dips(column) =>
        0 <= column < width and word.letters[column] < @tower(side).top().letters[column]
      :taken(by) => @tower(by).floors.has(word)
      :unlisted => not dictionary.all.has(word)
      :out_of_turn => false
    }
  }

  top = @tower(side).top()
  for column in 0..width {
    if word.letters[column] < top.letters[column] { return :dips(column) }
  }

  if @player.floors.has(word) { return :taken(:player) }
  if @rival.floors.has(word) { return :taken(:rival) }
  if not dictionary.all.has(word) { return :unlisted }
  none
}

pub fn Town.build(edit self, side: Side, word: Word) {
  claim succeeds == (old @turn == side and (old self).fits(side, word))
  claim if fails { identical(self, old self) }
  claim if succeeds {
    @tower(side).floors == (old self).tower(side).floors + [word]
  }

  claim @tower(side.other()).floors == (old self).tower(side.other()).floors
  claim if succeeds and not @tower(side.other()).is_topped_out { @turn == side.other() }
  claim if succeeds { stops_only_the_stuck(old self, self) }

  if @turn != side { fail Refusal.out_of_turn }
  if @refusal(side, word) is some(refusal) { fail refusal }
  match side {
    :player => @player.floors.push(word)
    :rival => @rival.floors.push(word)
  }

  @turn = pass_turn(edit @player, edit @rival, to: side.other())
}

// The player gives up building, and leaves the rival to finish alone.
pub fn Town.top_out(edit self) {
  claim succeeds == (old @turn == :player)
  claim if fails { identical(self, old self) } else { @player.is_topped_out }
  claim @player.floors == old @player.floors and @rival.floors == old @rival.floors

  if @turn != :player { fail Refusal.out_of_turn }
  @player.is_topped_out = true
  @turn = if @rival.is_topped_out { none } else { Side.rival }
}

// The town as it stood before the latest move. The turns come in a fixed order, so the two towers
// are enough to tell. It's none at the start, and for a hand-edited town that no move could lead
// to.
pub fn Town.previous(self) -> Town? {
  claim if result is some(before) { is_one_move_on(before, self) }
  claim if result is some(before) { grew_from(self, before) }
  claim if result is some(before) and before.turn == :player { before.is_in_step() }

  lead = @player.height() - @rival.height()
  var player = @player, rival = @rival, mover = Side.player
  if lead >= 0 and @has_given_up() {
    player.is_topped_out = false
  } else if lead > 0 {
    player = Tower { floors: @player.floors[..@player.height() - 1] }
    proof top_would_fit(@player, @rival, player)
  } else if @rival.height() > 1 {
    rival = Tower { floors: @rival.floors[..@rival.height() - 1] }
    player.is_topped_out = @player.is_topped_out and lead < 0
    mover = :rival
    proof top_would_fit(@rival, @player, rival)
  } else {
    return none
  }

  rival.is_topped_out = false
  turn = pass_turn(edit player, edit rival, to: mover)
  is_race = not player.is_topped_out and not rival.is_topped_out
  if is_race and player.height() - rival.height() != Int(mover == :rival) { return none }
  Town { player, rival, turn }
}

// Whether the side whose turn it was has added a floor, or else the player has topped out.
pub spec fn is_one_move_on(before: Town, after: Town) -> Bool {
  side = before.turn else return false
  (was, now) = (before.tower(side), after.tower(side))
  after.tower(side.other()).floors == before.tower(side.other()).floors
    and (now.floors.size == was.floors.size + 1
      or (side == :player and now.floors == was.floors and now.is_topped_out))
    and every each_side: Side {
      if before.tower(each_side).is_topped_out { after.tower(each_side).is_topped_out }
    }
}

// Whether each tower still has the floors that it had before, in their places.
pub spec fn grew_from(after: Town, before: Town) -> Bool {
  after.player.floors.starts_with(before.player.floors)
    and after.rival.floors.starts_with(before.rival.floors)
}

// Whether the heights agree with the order of the turns. Only a hand-edited save can break this.
pub spec fn Town.is_in_step(self) -> Bool {
  lead = @player.floors.size - @rival.floors.size
  match @turn {
    some(:player) => lead >= 0
    some(:rival) => lead <= 0 or (lead == 1 and not @has_given_up())
    none => true
  }
}

fn Town.has_given_up(self) -> Bool { @player.is_topped_out and has_next_floor(@player, @rival) }

// Afterward, a tower is topped out just if it was before, or if no word fits on it.
pub spec fn stops_only_the_stuck(before: Town, after: Town) -> Bool {
  every side: Side {
    after.tower(side).is_topped_out
      == (before.tower(side).is_topped_out or not any word: Word { after.fits(side, word) })
  }
}

// Tops out any tower on which nothing fits, and returns whose turn it is. If `to` is then finished,
// the other side goes again.
fn pass_turn(edit player: Tower, edit rival: Tower, to: Side) -> Side? {
  if not has_next_floor(player, rival) { player.is_topped_out = true }
  if not has_next_floor(rival, player) { rival.is_topped_out = true }
  match (player.is_topped_out, rival.is_topped_out) {
    (false, false) => to
    (false, true) => Side.player
    (true, false) => Side.rival
    (true, true) => none
  }
}

// Whoever has the turn can build.
pub proof fn is_never_stuck(town: Town, side: Side) {
  claim if town.turn == side {
    any word: Word { town.fits(side, word) }
  }
}

// Without its top floor, a tower has a word that fits, and its neighbor has lost none.
proof fn top_would_fit(tower: Tower, neighbor: Tower, lower: Tower) {
  require is_sound(tower.floors) and lower.floors == tower.floors[..tower.floors.size - 1]
  require dictionary.all.has(tower.top()) and not neighbor.floors.has(tower.top())
  claim has_next_floor(lower, neighbor)
  claim if has_next_floor(neighbor, tower) { has_next_floor(neighbor, lower) }
}

proof fn next_floor_fits(town: Town, side: Side) {
  claim has_next_floor(town.tower(side), town.tower(side.other()))
    == any word: Word { town.fits(side, word) }
}

// Taking back a floor gives exactly the town that it was built in.
pub proof fn floor_is_taken_back(before: Town, after: Town, side: Side, word: Word) {
  require before.is_in_step() and before.turn == side
  require after.tower(side).floors == before.tower(side).floors + [word]
  require after.tower(side.other()).floors == before.tower(side.other()).floors
  require stops_only_the_stuck(before, after)
  claim after.is_in_step() and after.previous() == before

  next_floor_fits(after, :player)
  prove after.tower(side).floors[..after.tower(side).height() - 1] == before.tower(side).floors
}

// And so does taking back topping out.
pub proof fn topping_out_is_taken_back(before: Town, after: Town) {
  require before.is_in_step() and before.turn == :player
  require after.player == Tower { ..before.player, is_topped_out: true }
    and after.rival == before.rival
  claim after.is_in_step() and after.previous() == before
}
