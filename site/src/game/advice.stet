// The figures that the advice gives for a word, before it's built.
part of game

// The room that the player would have left after building this word.
pub fn Game.room_after(self, word: Word) -> Int {
  claim if @town.fits(:player, word) { is_room(result, word, @town.open_words()) }

  chain.room(word, @town.choices(:player))
}

// How many floors lower the player's best tower would be with this word than with the best one.
pub fn Game.waste(self, word: Word) -> Int {
  claim if @town.fits(:player, word) and not @town.player.is_topped_out { result >= 0 }

  (room, room_after) = (@room(:player), @room_after(word))
  prove if @town.fits(:player, word) and not @town.player.is_topped_out { room_after < room } by {
    chain.room_shrinks(room, @town.player.top(), room_after, word, @town.open_words())
  }

  room - 1 - room_after
}

// How many floors of room the rival would lose if the player built this word.
pub fn Game.cost_to_rival(self, word: Word) -> Int {
  spec top = @town.rival.top()
  spec stock = @town.open_words()
  claim 0 <= result <= 1
  claim if not @town.rival.is_topped_out {
    is_room(@room(:rival) - result, top, stock.filter(other => other != word))
  }

  if @town.rival.is_topped_out { return 0 }
  rest = @town.choices(:rival).filter(other => other != word)
  (room, room_after) = (@room(:rival), chain.room(@town.rival.top(), rest))
  proof chain.room_is_shared(room_after, top, rest, stock.filter(other => other != word))
  proof chain.one_word_costs_one_floor(room, room_after, top, stock, word)
  room - room_after
}
