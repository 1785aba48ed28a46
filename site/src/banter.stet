// What the rival has to say.
import ./game { Game }
import ./rival { Rival }

// A word that throws away this many floors gets laughed at.
const greedy_waste = 4

type Occasion = greeting | theft | gloat | praise | boast | alone | stuck | won | lost | drawn

// This is none while the rival is working out its answer to the player.
pub fn remark(game: Game) -> Text? {
  town = game.town
  if town.turn == :rival and not town.player.is_topped_out { return none }

  occasion = occasion_of(game)
  choices = lines(game.rival, occasion)
  line = choices[town.rival.height() % choices.size]
  is_about_its_word = occasion is :theft | :gloat | :praise | :boast
  if is_about_its_word { "{town.rival.top().text()}. {line}" } else { line }
}

fn occasion_of(game: Game) -> Occasion {
  town = game.town
  if town.is_finished() {
    return match town.leader() {
      some(:rival) => :won
      some(:player) => :lost
      none => :drawn
    }
  }

  if town.player.is_topped_out { return :alone }
  if game.cost_to_player > 0 { return :theft }
  if town.rival.is_topped_out { return :stuck }
  if town.rival.height() == 1 { return :greeting }
  if game.wasted >= greedy_waste { return :gloat }
  if game.wasted == 0 { :praise } else { :boast }
}

table lines(rival: Rival, occasion: Occasion) -> List<Text> {
  :dovecote | :greeting => ["After you, dear. Small steps, now."]
  :dovecote | :theft    => ["Oh, did you need that? There goes a floor."]
  :dovecote | :gloat    => ["My, what a leap. Was that wise?", "Rushing toward Z, are we, dear?"]
  :dovecote | :praise   => ["How dainty of you. I hate it.", "You've ruffled my doves."]
  :dovecote | :boast    => ["Isn't it becoming?", "The doves chose it.", "I do look slender today."]
  :dovecote | :alone    => ["Don't mind me, dear."]
  :dovecote | :stuck    => ["I'm quite tall enough, thank you."]
  :dovecote | :won      => ["Do let me know if my shadow is chilly."]
  :dovecote | :lost     => ["Height is so vulgar, I always think."]
  :dovecote | :drawn    => ["But my hat is nicer."]
  :belfry   | :greeting => ["You call that a tower? Begin!"]
  :belfry   | :theft    => ["Mine! And it costs you a floor. Bong!"]
  :belfry   | :gloat    => ["Ha! Hear that? Your ceiling falling.", "Greedy, greedy. Ding dong!"]
  :belfry   | :praise   => ["Hmph. A lucky step.", "Stop that. It's unsporting."]
  :belfry   | :boast    => ["It has a ring to it.", "Let the bells announce it!", "Magnificent, as ever."]
  :belfry   | :alone    => ["Finished? I've barely warmed my bell."]
  :belfry   | :stuck    => ["I could go on. I choose not to."]
  :belfry   | :won      => ["Ring out! I can see your roof from here."]
  :belfry   | :lost     => ["The ground is lower on my side."]
  :belfry   | :drawn    => ["I demand to be measured again."]
  :spire    | :greeting => ["I have already counted my floors."]
  :spire    | :theft    => ["You needed that. One floor fewer."]
  :spire    | :gloat    => ["I saw that, and so did the town.", "Such waste. How bungalow of you."]
  :spire    | :praise   => ["Correct. Now do it again.", "Adequate. I am almost curious."]
  :spire    | :boast    => ["Inevitable.", "As foreseen.", "The air is finer up here."]
  :spire    | :alone    => ["Stay and watch. It is educational."]
  :spire    | :stuck    => ["There are no words above me."]
  :spire    | :won      => ["Look up. No, further."]
  :spire    | :lost     => ["This will not be in the guidebook."]
  :spire    | :drawn    => ["An equal. How disagreeable."]
}
