// Ghost floors, which show how high each tower could have gone.
import ./chain { can_build }
import ./dictionary
import ./town { Tower, Town, is_sound }
import ./word { Word }

// A tower that might have been. It keeps the real tower's lowest `kept` floors, and then has these.
pub data Ghost { kept: Size, floors: List<Word> }

pub fn Ghost.height(self) -> Int { @kept + @floors.size }

pub data Ghosts { player: Ghost, rival: Ghost }

pub fn Ghosts.greatest_height(self) -> Int { max(@player.height(), @rival.height()) }

// No word may show twice in town. So the player's ghost is as tall as it can be, and the rival's is
// as tall as that allows.
pub fn haunt(town: Town) -> Ghosts {
  claim never panics except ["deep recursion"]
  claim terminates
  claim is_legal(result.player, town.player, town) and is_legal(result.rival, town.rival, town)
  claim every word in result.player.floors { not result.rival.floors.has(word) }
  claim is_tallest(result.player, town.player, town.open_words())
  claim is_tallest(result.rival, town.rival, without(town.open_words(), result.player.floors))
  claim is_worth_showing(result.player, town.player) and is_worth_showing(result.rival, town.rival)
  claim spares_the_rival(result, town, town.open_words(), town.open_words())

  unused = town.open_words()
  player = tallest(town.player, unused)
  first_pick = Ghosts { player, rival: tallest(town.rival, without(unused, player.floors)) }
  ghosts = share_out(town, unused, unused, first_pick)
  proof rival_makes_do(ghosts, town, unused)
  ghosts
}

// Looks in these stocks for a pair of ghosts in which the rival's is taller than in `best`, and the
// player's no lower. If both want a word, one of them has to do without it, so each is tried.
fn share_out(town: Town, yours: [Word], theirs: [Word], take best: Ghosts) -> Ghosts {
  claim result == best
    or (is_pair(result, town, yours, theirs)
      and is_worth_showing(result.player, town.player)
      and is_worth_showing(result.rival, town.rival))
  claim not is_taller(best.player, result.player) and not is_taller(best.rival, result.rival)
  claim spares_the_rival(result, town, yours, theirs)
  claim terminates
  decreases yours.size + theirs.size

  player = tallest(town.player, yours)
  if player.height() < best.player.height() { return best }
  rival = tallest(town.rival, theirs)
  if rival.height() <= best.rival.height() { return best }

  // Any shared word would do, but starting with the hardest to give up keeps the search short.
  shared = player.floors.filter(word => rival.floors.has(word)).reversed()
  disputed = shared.min_by(word => {
    Int(tallest(town.player, without(yours, [word])).height() >= best.player.height())
      + Int(tallest(town.rival, without(theirs, [word])).height() > best.rival.height())
  }) else return Ghosts { player, rival }

  prove yours.has(disputed) and theirs.has(disputed)
  yielded = share_out(town, without(yours, [disputed]), theirs, best)
  share_out(town, yours, without(theirs, [disputed]), yielded)
}

fn without(stock: [Word], taken: [Word]) -> List<Word> {
  claim every word: Word {
    result.has(word) == (stock.has(word) and not taken.has(word))
  }

  claim if taken.any(word => stock.has(word)) { result.size < stock.size }

  stock.filter(word => not taken.has(word))
}

// With the real floors beneath it, the ghost makes a sound tower, and only of words that are
// unused.
pub spec fn is_legal(ghost: Ghost, tower: Tower, town: Town) -> Bool {
  1 <= ghost.kept <= tower.floors.size
    and is_sound(tower.floors[..ghost.kept] + ghost.floors)
    and every word in ghost.floors {
      dictionary.all.has(word)
        and not town.player.floors.has(word)
        and not town.rival.floors.has(word)
    }
}

// No chain of words from `stock`, built on any floor of the tower, would reach above the ghost.
spec fn is_tallest(ghost: Ghost, tower: Tower, stock: [Word]) -> Bool {
  every below, floor in tower.floors {
    every other: List<Word> {
      if can_build(other, floor, stock) { below + 1 + other.size <= ghost.kept + ghost.floors.size }
    }
  }
}

// A ghost has floors just if it's taller than the real tower.
spec fn is_worth_showing(ghost: Ghost, tower: Tower) -> Bool {
  (ghost.floors.size > 0) == (ghost.kept + ghost.floors.size > tower.floors.size)
}

// Whether the ghost is a chain of words from `stock`, built on a floor of the tower.
spec fn branches_off(ghost: Ghost, tower: Tower, stock: [Word]) -> Bool {
  1 <= ghost.kept <= tower.floors.size
    and can_build(ghost.floors, tower.floors[ghost.kept - 1], stock)
}

// Whether these are ghosts of the two towers, each from its own stock, with no word in common.
spec fn is_pair(ghosts: Ghosts, town: Town, yours: [Word], theirs: [Word]) -> Bool {
  branches_off(ghosts.player, town.player, yours)
    and branches_off(ghosts.rival, town.rival, theirs)
    and every word in ghosts.player.floors { not ghosts.rival.floors.has(word) }
}

spec fn is_taller(ghost: Ghost, other: Ghost) -> Bool {
  ghost.kept + ghost.floors.size > other.kept + other.floors.size
}

// However the words were shared out, the rival's ghost could only be taller if yours were lower.
spec fn spares_the_rival(ghosts: Ghosts, town: Town, yours: [Word], theirs: [Word]) -> Bool {
  every other: Ghosts {
    if is_pair(other, town, yours, theirs) and is_taller(other.rival, ghosts.rival) {
      is_taller(ghosts.player, other.player)
    }
  }
}

// Of equally tall ghosts, this gives the one that keeps the most of the real tower.
fn tallest(tower: Tower, stock: [Word]) -> Ghost {
  claim 1 <= result.kept <= tower.floors.size
  claim can_build(result.floors, tower.floors[result.kept - 1], stock)
  claim is_tallest(result, tower, stock)
  claim is_worth_showing(result, tower)

  var best = Ghost { kept: 1, floors: [] }
  for below, floor in tower.floors {
    ghost = Ghost { kept: below + 1, floors: chain.longest(floor, stock) }
    if ghost.height() >= best.height() { best = ghost }
  }

  best
}

proof fn rival_makes_do(ghosts: Ghosts, town: Town, stock: [Word]) {
  require is_pair(ghosts, town, stock, stock) and spares_the_rival(ghosts, town, stock, stock)
  claim is_tallest(ghosts.rival, town.rival, without(stock, ghosts.player.floors))

  best = tallest(town.rival, without(stock, ghosts.player.floors))
  prove is_pair(Ghosts { ..ghosts, rival: best }, town, stock, stock)
}
