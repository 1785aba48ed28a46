// The word that the player is spelling, and what to tell them about it.
import ./game { Game }
import ./word { Letter, Word, width }

pub type Draft { pub readonly letters: List<Letter> = [] }
  claim @letters.size <= width

pub fn Draft.new() -> Draft { Draft {} }

pub fn Draft.of_word(word: Word) -> Draft { Draft { letters: word.letters[..] } }

// A fifth letter is ignored.
pub fn Draft.add(edit self, letter: Letter) {
  if @letters.size < width { @letters.push(letter) }
}

pub fn Draft.erase(edit self) { _ = @letters.pop() }

pub fn Draft.word(self) -> Word? {
  [a, b, c, d] = @letters else return none
  Word { letters: [a, b, c, d] }
}

// Whether this letter could come next without dipping below the floor beneath.
pub fn Draft.allows(self, letter: Letter, beneath: Word) -> Bool {
  @letters.size < width and letter >= beneath.letters[@letters.size]
}

// The letters that could come next, on the way to one of these words.
pub fn Draft.leads(self, choices: [Word]) -> Set<Letter> {
  typed = @letters.size
  if typed == width { return Set() }
  Set.of(choices.filter(word => word.letters[..typed] == @letters).map(word => word.letters[typed]))
}

pub type Tone = plain | good | costly | bad
pub data Advice { tone: Tone, text: Text }

pub fn Draft.advice(self, game: Game) -> Advice {
  top = game.town.player.top()
  for column, letter in @letters {
    if letter < top.letters[column] { return dip_advice(letter, top.letters[column]) }
  }

  word = @word() else return unfinished_advice(game)
  match game.town.refusal(:player, word) {
    none => room_advice(game, word)
    some(:taken(:player)) => bad("You've already used {word.text()}.")
    some(:taken(:rival)) => bad("{game.rival.title} has already used {word.text()}.")
    some(_) => bad("{word.text()} isn't in the town's word list.")
  }
}

fn bad(text: Text) -> Advice { Advice { tone: :bad, text } }

fn dip_advice(letter: Letter, beneath: Letter) -> Advice {
  bad("{Char(letter)} can't stand on {Char(beneath)}. It comes earlier in the alphabet.")
}

fn unfinished_advice(game: Game) -> Advice {
  top = game.town.player.top().text()
  if game.town.player.height() == 1 {
    text = "Spell a word to stand on {top}. Each letter has to match the one below, or come later."
    return Advice { tone: :plain, text }
  }

  count = game.town.choices(:player).size
  subject = if count == 1 { "Just 1 word fits" } else { "{count.with_commas()} words fit" }
  Advice { tone: :plain, text: "{subject} on {top}." }
}

fn room_advice(game: Game, word: Word) -> Advice {
  (room, wasted) = (game.room_after(word), game.waste(word))
  outlook = if room == 0 { "would be your last floor" } else { "leaves room for {room} more" }
  waste = if wasted == 0 { "nothing" } else { wasted.with_noun("floor", "floors") }
  harm = if game.cost_to_rival(word) > 0 {
    " It costs {game.rival.title_mid_sentence} a floor."
  } else {
    ""
  }

  Advice {
    tone: if wasted <= 1 { :good } else { :costly },
    text: "{word.text()} {outlook}. That wastes {waste}.{harm}",
  }
}
