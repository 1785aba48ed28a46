// The player's results against each rival.
import json { Json }
import ./game { Game }
import ./rival { Rival }
import ./town { Town }

pub data Tally { won: Int = 0, lost: Int = 0, drawn: Int = 0, best_height: Int = 0 }
Tally is Json

pub data Record {
  dovecote: Tally = Tally {},
  belfry: Tally = Tally {},
  spire: Tally = Tally {},
  // The game and the record are saved one by one, and either save may fail. So the record itself
  // says whether it has the latest game.
  last_counted: Int? = none,
}

Record is Json

pub fn Record.against(self, rival: Rival) -> edit Tally {
  match rival {
    :dovecote => @dovecote
    :belfry => @belfry
    :spire => @spire
  }
}

// Whether the game has a result that has yet to go in the record.
pub fn Record.is_owed(self, game: Game) -> Bool {
  game.town.is_finished() and not game.is_practice and game.id is some(id) and @last_counted != id
}

// Adds the game's result if it's owed. Nothing else changes the tallies.
pub fn Record.count(edit self, game: Game) {
  claim never panics
  claim if game.is_practice or not game.town.is_finished() { identical(self, old self) }
  claim if game.id is none or game.id == old @last_counted { identical(self, old self) }
  claim if game.town.is_finished() and not game.is_practice and game.id is not none {
    @last_counted == game.id
  }

  if not @is_owed(game) { return }
  @against(game.rival).count(game.town)
  @last_counted = game.id
}

pub proof fn counting_again_changes_nothing(record: Record, game: Game) {
  claim record.with_result(game).with_result(game) == record.with_result(game)
}

pub fn Record.with_result(self, game: Game) -> Record {
  var after = copy self
  after.count(game)
  after
}

fn Tally.count(edit self, town: Town) {
  spec margin = town.player.floors.size - town.rival.floors.size
  claim never panics
  claim @won == min(old @won + Int(margin > 0), Int.max_value())
  claim @lost == min(old @lost + Int(margin < 0), Int.max_value())
  claim @drawn == min(old @drawn + Int(margin == 0), Int.max_value())
  claim @best_height == max(old @best_height, town.player.floors.size)

  match town.leader() {
    some(:player) => add_one(edit @won)
    some(:rival) => add_one(edit @lost)
    none => add_one(edit @drawn)
  }

  @best_height = max(@best_height, town.player.height())
}

// A saved count may have been edited to the largest Int, and then it stays there.
fn add_one(edit count: Int) {
  if count < Int.max_value() { count += 1 }
}

pub fn Tally.summary(self) -> Text {
  claim never panics

  if @won == 0 and @lost == 0 and @drawn == 0 { return "Not met yet" }
  "Won {@won}, lost {@lost}, drawn {@drawn}. Your best: {@best_height.with_noun("floor", "floors")}"
}
