// One game: a town, its rival, and what happened on the latest turns.
import json { Json }
import random
import ./chain { can_build, is_room }
import ./ghosts { Ghost, is_legal }
import ./logbook { Entry, Logbook }
import ./rival { Idea, Rival, is_true }
import ./town { Refusal, Side, Tower, Town, grew_from, stops_only_the_stuck }
import ./word { Word }

part game/dealing, game/advice, game/moves, game/going_back, game/ghost

pub type Game {
  pub readonly rival: Rival,
  // This decides the ground floors, and which words come to the rival's mind.
  pub readonly seed: u32,
  pub readonly town: Town,
  // How many floors of room the player's latest word threw away.
  pub readonly wasted: Int = 0,
  // How many floors of room the rival's latest word took from the player.
  pub readonly cost_to_player: Int = 0,
  pub readonly hints_left: Int = hints_per_game,
  // The hint that has been given for the player's next floor, if any.
  pub readonly hint: Word? = none,
  // Whether the player has ever gone back in this game.
  pub readonly is_practice: Bool = false,
  // This tells the game from any other, even in the same town. saving.stet says how it's given.
  pub readonly id: Int? = none,
}

// Saved games have this field under its older name.
pub Game is Json { cost_to_player as "denied" }

// A game that already has an id keeps it.
pub fn Game.identify(edit self, id: Int) {
  claim identical(self, Game { ..old self, id: old @id else id })

  if @id is none { @id = id }
}

pub fn Game.room(self, side: Side) -> Int { @town.room(side) }

// Whether the game is still going on, and will count when it ends.
pub fn Game.is_at_stake(self) -> Bool { not @is_practice and not @town.is_finished() }
