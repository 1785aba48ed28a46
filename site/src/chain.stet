// Finds the longest chain of words that can be stacked on a floor.
import ./word { Word }

// Whether each word may stand on all those before it. So no word of a chain is repeated.
pub spec fn is_chain(words: [Word]) -> Bool {
  every upper in 0..words.size {
    every lower in 0..upper { words[lower].carries(words[upper]) }
  }
}

// Whether `chain` can be built on `base`, using only the words in `stock`.
pub spec fn can_build(chain: [Word], base: Word, stock: [Word]) -> Bool {
  is_chain(chain) and every word in chain { base.carries(word) and stock.has(word) }
}

// Whether a chain of this many words can be built on `base` from `stock`.
pub spec fn reaches(count: Int, base: Word, stock: [Word]) -> Bool {
  any chain: List<Word> { can_build(chain, base, stock) and chain.size == count }
}

// Whether this is the size of the longest chain that can be built on `base` from `stock`.
pub spec fn is_room(count: Int, base: Word, stock: [Word]) -> Bool {
  reaches(count, base, stock) and every chain: List<Word> {
    if can_build(chain, base, stock) { chain.size <= count }
  }
}

// The words that fit on some floor. `rooms[i]` is how many more could be stacked on `words[i]`.
pub type Survey { pub readonly words: List<Word>, pub readonly rooms: List<Int> }
  claim @rooms.size == @words.size
  claim every i in 0..@words.size { has_true_room(@words, @rooms, i) }

// A word has more room than any that it carries, and just one more than the best of them.
spec fn has_true_room(words: [Word], rooms: [Int], i: Int) -> Bool {
  require 0 <= i < rooms.size <= words.size

  0 <= rooms[i] <= i
    and (every j in 0..words.size {
      if words[i].carries(words[j]) { j < i and rooms[j] < rooms[i] }
    })
    and (rooms[i] == 0 or any j in 0..i { words[i].carries(words[j]) and rooms[j] == rooms[i] - 1 })
}

pub fn Survey.new(base: Word, stock: [Word]) -> Survey {
  claim every word in result.words { base.carries(word) and stock.has(word) }
  claim every word in stock {
    if base.carries(word) { result.words.has(word) }
  }

  claim result.words.size <= stock.size

  // With the heaviest first, each word comes after all those that it can carry.
  words = stock.filter(word => base.carries(word)).sorted_by(word => -word.weight())
  var rooms = List<Int>()
  for i, word in words {
    invariant rooms.size == i and every done in 0..i { has_true_room(words, rooms, done) }

    rooms.push(room_among(word, words, rooms))
  }

  Survey { words, rooms }
}

// The room above `base`, going by those of `words` that have been measured so far.
fn room_among(base: Word, words: [Word], rooms: [Int]) -> Int {
  require rooms.size <= words.size
  proved require every j, room in rooms { room <= j }
  claim result >= 0
  claim every j in 0..rooms.size {
    if base.carries(words[j]) { rooms[j] < result }
  }

  claim result == 0 or any j in 0..rooms.size { base.carries(words[j]) and rooms[j] == result - 1 }

  var best = 0
  for j, room in rooms {
    if room >= best and base.carries(words[j]) { best = room + 1 }
  }

  best
}

// No chain that can be built on `base` from `stock` is longer than this one.
pub fn longest(base: Word, stock: [Word]) -> List<Word> {
  claim can_build(result, base, stock)
  claim every other: List<Word> {
    if can_build(other, base, stock) { other.size <= result.size }
  }

  survey = Survey(base, stock)
  height = room_among(base, survey.words, survey.rooms)
  var chain = List<Word>(), top = base
  while chain.size < height {
    invariant chain.size <= height and can_build(chain, base, stock)
    invariant every word in chain + [base] { word == top or word.carries(top) }
    invariant chain.size == height or survey.has_step(top, height - chain.size - 1)

    top = survey.words[survey.step_up(top, height - chain.size - 1)]
    chain.push(top)
  }

  prove every other: List<Word> {
    if can_build(other, base, stock) { other.size <= height }
  } by {
    if can_build(other, base, stock) { room_limits_chain(survey, base, height, other) }
  }

  chain
}

spec fn Survey.has_step(self, top: Word, room: Int) -> Bool {
  any j in 0..@words.size { top.carries(@words[j]) and @rooms[j] == room }
}

// Finds a word that stands on `top` and has exactly this much room.
fn Survey.step_up(self, top: Word, room: Int) -> Int {
  proved require @has_step(top, room)
  claim 0 <= result < @words.size and top.carries(@words[result]) and @rooms[result] == room

  for j in reverse 0..@words.size {
    if @rooms[j] == room and top.carries(@words[j]) { return j }
  }

  panic("the survey promised a word with this much room")
}

// How many more floors could be built on `base` from `stock`.
pub fn room(base: Word, stock: [Word]) -> Int {
  claim is_room(result, base, stock)
  claim (result > 0) == any word in stock { base.carries(word) }

  count = longest(base, stock).size
  prove every word in stock {
    if base.carries(word) { count > 0 }
  } by {
    fits_in_room([word], count, base, stock)
  }

  count
}

// Four letters can climb only so far.
pub proof fn room_is_limited(count: Int, base: Word, stock: [Word]) {
  require is_room(count, base, stock)
  claim 0 <= count <= 100

  prove every chain: List<Word> {
    if can_build(chain, base, stock) { chain.size <= 100 }
  } by {
    chains_are_short(chain, base, stock)
  }
}

// The words that don't fit on `base` make no difference to its room.
pub proof fn room_is_shared(count: Int, base: Word, stock: [Word], other: [Word]) {
  require is_room(count, base, stock)
  require every word: Word {
    if base.carries(word) { stock.has(word) == other.has(word) }
  }

  claim is_room(count, base, other)
}

// A word that's built takes up at least its own floor.
pub proof fn room_shrinks(below: Int, base: Word, above: Int, word: Word, stock: [Word]) {
  require is_room(below, base, stock) and is_room(above, word, stock)
  require base.carries(word) and stock.has(word)
  claim above < below

  reaches_further(above, base, word, stock)
}

// Taking one word away costs a floor at most, since the rest of a chain can do without it.
pub proof fn one_word_costs_one_floor(
  before: Int,
  after: Int,
  base: Word,
  stock: [Word],
  word: Word,
) {
  require is_room(before, base, stock)
    and is_room(after, base, stock.filter(other => other != word))
  claim before - 1 <= after <= before

  rest = stock.filter(other => other != word)
  prove every chain: List<Word> {
    if can_build(chain, base, stock) { chain.size - 1 <= after }
  } by {
    if chain.find(word) is some(at) {
      fits_in_room(chain[..at] + chain[at + 1..], after, base, rest)
    }
  }
}

proof fn reaches_further(count: Int, base: Word, word: Word, stock: [Word]) {
  require reaches(count, word, stock) and base.carries(word) and stock.has(word)
  claim reaches(count + 1, base, stock)

  prove every chain: List<Word> {
    if can_build(chain, word, stock) { reaches(chain.size + 1, base, stock) }
  } by {
    has_chain([word] + chain, base, stock)
  }
}

pub proof fn has_chain(chain: [Word], base: Word, stock: [Word]) {
  require can_build(chain, base, stock)
  claim reaches(chain.size, base, stock)

  chains_are_short(chain, base, stock)
}

pub proof fn fits_in_room(chain: [Word], count: Int, base: Word, stock: [Word]) {
  require is_room(count, base, stock) and can_build(chain, base, stock)
  claim chain.size <= count

  chains_are_short(chain, base, stock)
}

// Each floor is heavier than the last, and none is heavier than ZZZZ.
proof fn chains_are_short(chain: [Word], base: Word, stock: [Word]) {
  require can_build(chain, base, stock)
  claim base.weight() + chain.size <= 4 * Int('Z')

  if not chain.is_empty() { chains_are_short(chain[1..], chain[0], stock) }
}

// The room that a survey gives a word is its true room.
pub proof fn survey_is_true(survey: Survey, i: Int) {
  require 0 <= i < survey.words.size
  claim is_room(survey.rooms[i], survey.words[i], survey.words)
  decreases i

  (word, room) = (survey.words[i], survey.rooms[i])
  prove every chain: List<Word> {
    if can_build(chain, word, survey.words) { chain.size <= room }
  } by {
    room_limits_chain(survey, word, room, chain)
  }

  if room == 0 {
    has_chain([], word, survey.words)
    return
  }

  prove every next in 0..i {
    if word.carries(survey.words[next]) and survey.rooms[next] == room - 1 {
      reaches(room, word, survey.words)
    }
  } by {
    survey_is_true(survey, next)
    reaches_further(room - 1, word, survey.words[next], survey.words)
  }
}

// Each floor of a chain has less room than the one below it, so the chain runs out in time.
proof fn room_limits_chain(survey: Survey, base: Word, limit: Int, chain: [Word]) {
  require limit >= 0 and can_build(chain, base, survey.words)
  require every j, word in survey.words {
    if base.carries(word) { survey.rooms[j] < limit }
  }

  claim chain.size <= limit

  if chain.is_empty() { return }
  first = survey.words.find(chain[0]) else return
  room_limits_chain(survey, chain[0], survey.rooms[first], chain[1..])
}
