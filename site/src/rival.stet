// How the computer chooses its next floor.
import json { Json }
import random
import ./chain { Survey }
import ./town { Town }
import ./word { Word }

// A floor of its own is worth this much to any rival. `spite` is what it's worth to deny you one.
const vanity = 2

// `ideas` is how many words come to a rival's mind on each turn.
pub table Rival | title: Str        | ideas: Int | spite: Int {
  dovecote      | "Lady Dovecote"   | 9          | 1
  belfry        | "Baron Belfry"    | 45         | 3
  spire         | "The Grand Spire" | 10_000     | 3
}

Rival is Json

// `room` is how many floors would still fit above the word, and `denied` is how many the player
// would lose by its being taken.
pub data Idea { word: Word, room: Int, denied: Int }

pub fn Rival.score(self, idea: Idea) -> Int { vanity * idea.room + @spite * idea.denied }

// The same seed gives the same choice. It's none if nothing fits.
pub fn Rival.choose(self, town: Town, seed: Int) -> Idea? {
  claim if result is some(idea) { town.fits(:rival, idea.word) }
  claim every word: Word {
    if town.fits(:rival, word) { result is not none }
  }

  @favorite(@think(town, seed))
}

fn Rival.favorite(self, ideas: [Idea]) -> Idea? {
  claim (result is none) == ideas.is_empty()
  claim if result is some(best) {
    ideas.has(best) and every idea in ideas { @score(idea) <= @score(best) }
  }

  ideas.max_by(idea => @score(idea))
}

// A few words come to mind by chance, and a rival always notices those that would hurt the player.
fn Rival.think(self, town: Town, seed: Int) -> List<Idea> {
  claim every idea in result { town.fits(:rival, idea.word) }
  claim every word: Word {
    if town.fits(:rival, word) { not result.is_empty() }
  }

  survey = Survey(town.rival.top(), town.open_words())
  losses = player_losses(town)
  var ideas = List<Idea>()
  for i, word in survey.words {
    invariant ideas.size == i and every idea in ideas { town.fits(:rival, idea.word) }

    ideas.push(Idea { word, room: survey.rooms[i], denied: losses.get(word) else 0 })
  }

  var rng = random.new(seed)
  rng.shuffle(edit ideas)
  count = min(@ideas, ideas.size)
  ideas[..count] + ideas[count..].filter(idea => idea.denied > 0)
}

// The floors that the player would lose for each word, if any. A word that's missing from one of
// the player's longest chains can't cost anything, so only the words of that chain are tried.
fn player_losses(town: Town) -> Map<Word, Int> {
  var losses = Map<Word, Int>()
  if town.player.is_topped_out { return losses }

  (top, choices) = (town.player.top(), town.choices(:player))
  plan = chain.longest(top, choices)
  for word in plan.filter(word => town.rival.top().carries(word)) {
    losses[word] = plan.size - chain.room(top, choices.filter(other => other != word))
  }

  losses
}
