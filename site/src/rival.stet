// How the computer chooses its next floor.
import json { Json }
import random
import ./chain { Survey, is_room }
import ./dictionary
import ./town { Town }
import ./word { Word }

// A floor of its own is worth this much to any rival. `spite` is what it's worth to cost you one.
const vanity = 2

// `ideas` is how many words come to a rival's mind on each turn.
pub table Rival | title: Str        | title_mid_sentence: Str | ideas: Int | spite: Int {
  dovecote      | "Lady Dovecote"   | "Lady Dovecote"         | 9          | 1
  belfry        | "Baron Belfry"    | "Baron Belfry"          | 45         | 3
  spire         | "The Grand Spire" | "the Grand Spire"       | 10_000     | 3
}

Rival is Json

// `room` is how many floors would still fit above the word, and `cost_to_player` is how many the
// player would lose by its being taken.
pub data Idea { word: Word, room: Int, cost_to_player: Int }

spec fn is_in_range(idea: Idea) -> Bool { 0 <= idea.room <= 100 and 0 <= idea.cost_to_player <= 1 }

// Whether the rival may build the idea's word, and would get just what the idea says.
pub spec fn is_true(idea: Idea, town: Town) -> Bool {
  town.fits(:rival, idea.word)
    and is_room(idea.room, idea.word, town.open_words())
    and is_cost_to_player(idea.cost_to_player, idea.word, town)
}

// Whether the player would have this much less room once the word was gone.
spec fn is_cost_to_player(cost: Int, word: Word, town: Town) -> Bool {
  if town.player.is_topped_out { return cost == 0 }
  (top, stock) = (town.player.top(), town.open_words())
  any room: Int {
    is_room(room, top, stock) and is_room(room - cost, top, stock.filter(other => other != word))
  }
}

pub fn Rival.score(self, idea: Idea) -> Int { vanity * idea.room + @spite * idea.cost_to_player }

// The README's rule, with no scores in it. More room is better, and so is costing the player a
// floor. For that, Lady Dovecote gives up no room, and the others one floor.
spec fn Rival.prefers(self, better: Idea, worse: Idea) -> Bool {
  sacrifice = if self == :dovecote { 0 } else { 1 }
  if better.cost_to_player == worse.cost_to_player { return better.room > worse.room }
  if better.cost_to_player > worse.cost_to_player {
    better.room >= worse.room - sacrifice
  } else {
    better.room > worse.room + sacrifice
  }
}

// Whether the rival is sure to think of this, whatever its luck.
spec fn Rival.notices(self, idea: Idea) -> Bool { self == :spire or idea.cost_to_player > 0 }

// The same seed gives the same choice. It's none if nothing fits.
pub fn Rival.choose(self, town: Town, seed: Int) -> Idea? {
  claim if result is some(idea) { is_true(idea, town) }
  claim every word: Word {
    if town.fits(:rival, word) { result is not none }
  }

  // It's the best of the words that came to mind.
  claim if result is some(best) {
    @think(town, seed).has(best) and every idea in @think(town, seed) {
      @score(idea) <= @score(best) and not @prefers(idea, best)
    }
  }

  // No rival overlooks a better word that would hurt the player, and the Grand Spire overlooks
  // none.
  claim if result is some(best) {
    every idea: Idea {
      if is_true(idea, town) and @notices(idea) { not @prefers(idea, best) }
    }
  }

  @favorite(@think(town, seed))
}

fn Rival.favorite(self, ideas: [Idea]) -> Idea? {
  proved require every idea in ideas { is_in_range(idea) }
  claim (result is none) == ideas.is_empty()
  claim if result is some(best) {
    ideas.has(best) and every idea in ideas { @score(idea) <= @score(best) }
  }

  ideas.max_by(idea => @score(idea))
}

// A few words come to mind by chance, and a rival always notices those that would hurt the player.
fn Rival.think(self, town: Town, seed: Int) -> List<Idea> {
  claim every idea in result { is_true(idea, town) and is_in_range(idea) }
  claim every word: Word {
    if town.fits(:rival, word) { not result.is_empty() }
  }

  // It thinks of no more harmless words than its number, and of fewer only if it has run out.
  claim result.count(idea => idea.cost_to_player == 0) <= @ideas
  claim every idea: Idea {
    if is_true(idea, town) and (@notices(idea) or result.size < @ideas) { result.has(idea) }
  }

  var ideas = all_ideas(town), rng = random.new(seed)
  rng.shuffle(edit ideas)
  count = min(@ideas, ideas.size)
  (lucky, hurtful) = (ideas[..count], ideas[count..].filter(idea => idea.cost_to_player > 0))
  proof count_join(lucky, hurtful, idea => idea.cost_to_player == 0)
  prove hurtful.count(idea => idea.cost_to_player == 0) == 0
  lucky + hurtful
}

// An idea for each word that fits on the rival's tower.
fn all_ideas(town: Town) -> List<Idea> {
  claim every idea: Idea { result.has(idea) == is_true(idea, town) }
  claim every idea in result { is_in_range(idea) }
  claim every word: Word {
    if town.fits(:rival, word) { not result.is_empty() }
  }

  claim result.size <= dictionary.all.size

  stock = town.open_words()
  survey = Survey(town.rival.top(), stock)
  costs = costs_to_player(town)
  var ideas = List<Idea>()
  for i, word in survey.words {
    invariant ideas.size == i and every idea in ideas { is_true(idea, town) }
    invariant every done in 0..i { ideas[done].word == survey.words[done] }

    proof chain.survey_is_true(survey, i)
    proof chain.room_is_shared(survey.rooms[i], word, survey.words, stock)
    ideas.push(Idea { word, room: survey.rooms[i], cost_to_player: costs.get(word) else 0 })
  }

  prove every idea in ideas { is_in_range(idea) } by { true_ideas_are_in_range(idea, town) }
  prove every idea: Idea {
    if is_true(idea, town) { ideas.has(idea) }
  } by {
    if survey.words.find(idea.word) is some(i) { has_one_truth(idea, ideas[i], town) }
  }

  ideas
}

// The floors that the player would lose for each word, if any. A word that's missing from one of
// the player's longest chains can't cost anything, so only the words of that chain are tried.
fn costs_to_player(town: Town) -> Map<Word, Int> {
  claim every word: Word {
    if town.rival.top().carries(word) { is_cost_to_player(result.get(word) else 0, word, town) }
  }

  var costs = Map<Word, Int>()
  if town.player.is_topped_out { return costs }

  (top, choices) = (town.player.top(), town.choices(:player))
  plan = chain.longest(top, choices)
  spec stock = town.open_words()
  proof chain.room_is_shared(plan.size, top, choices, stock)
  wanted = plan.filter(word => town.rival.top().carries(word))
  for i, word in wanted {
    invariant every done in wanted[..i] { costs.has(done) }
    invariant every taken, cost in costs { is_cost_to_player(cost, taken, town) }

    rest = choices.filter(other => other != word)
    room = chain.room(top, rest)
    proof chain.room_is_shared(room, top, rest, stock.filter(other => other != word))
    costs[word] = plan.size - room
  }

  prove every word: Word {
    if not plan.has(word) { is_cost_to_player(0, word, town) }
  } by {
    chain.has_chain(plan, top, stock.filter(other => other != word))
    prove is_room(plan.size, top, stock.filter(other => other != word))
  }

  costs
}

proof fn true_ideas_are_in_range(idea: Idea, town: Town) {
  require is_true(idea, town)
  claim is_in_range(idea)

  (top, stock) = (town.player.top(), town.open_words())
  chain.room_is_limited(idea.room, idea.word, stock)
  prove every room: Int {
    if is_room(room, top, stock)
        and is_room(room - idea.cost_to_player, top, stock.filter(other => other != idea.word)) {
      0 <= idea.cost_to_player <= 1
    }
  } by {
    chain.one_word_costs_one_floor(room, room - idea.cost_to_player, top, stock, idea.word)
  }
}

proof fn has_one_truth(idea: Idea, other: Idea, town: Town) {
  require is_true(idea, town) and is_true(other, town) and idea.word == other.word
  claim idea == other
}
