import ./dictionary
import ./helpers { spelled, word, words }

// Tries every chain, with no cleverness.
fn room_by_search(base: Word, stock: [Word]) -> Int {
  var best = 0
  for next in stock {
    is_no_earlier = every column in 0..4 { base.letters[column] <= next.letters[column] }
    if is_no_earlier and next != base { best = max(best, 1 + room_by_search(next, stock)) }
  }

  best
}

// Words made from a few letters often fit on each other, and often tie.
type Rank = u8 where it < 3

fn small_word(ranks: [Rank; 4]) -> Word {
  Word { letters: ['A' + ranks[0], 'A' + ranks[1], 'A' + ranks[2], 'A' + ranks[3]] }
}

test "the longest chain passes over a greedy jump" {
  stock = words("ZZZA LAME CAKE MATE LAKE BABE")
  expect spelled(longest(word("BAKE"), stock)) == "CAKE LAKE LAME MATE"
}

test "there's no chain when nothing fits" {
  expect longest(word("FUZZ"), dictionary.all).is_empty()
  expect longest(word("CAKE"), []).is_empty()
  expect longest(word("CAKE"), words("CAKE")).is_empty()
}

// These figures came from a separate program.
test "the room above some words of the real list" {
  expect room(word("BABE"), dictionary.all) == 33
  expect room(word("ACES"), dictionary.all) == 24
  expect room(word("FOUR"), dictionary.all) == 9
  expect room(word("JAZZ"), dictionary.all) == 1
}

test "every room matches a search of all chains" (ranks: List<[Rank; 4]>) {
  stock = ranks[..min(ranks.size, 12)].map(small_word)
  base = word("AAAA")
  expect room(base, stock) == room_by_search(base, stock)

  survey = Survey(base, stock)
  for i, word in survey.words { expect survey.rooms[i] == room_by_search(word, stock) }
}
