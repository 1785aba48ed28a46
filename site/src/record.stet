// The player's results against each rival.
import json { Json }
import ./game { Game }
import ./rival { Rival }
import ./town { Town }

pub data Tally { won: Int = 0, lost: Int = 0, drawn: Int = 0, best_height: Int = 0 }
Tally is Json

pub data Record { dovecote: Tally = Tally {}, belfry: Tally = Tally {}, spire: Tally = Tally {} }
Record is Json

pub fn Record.against(self, rival: Rival) -> edit Tally {
  match rival {
    :dovecote => @dovecote
    :belfry => @belfry
    :spire => @spire
  }
}

// Nothing else changes the record, and each caller has to prove that its game counts.
pub fn Record.count(edit self, game: Game) {
  proved require game.town.is_finished() and not game.is_practice
  claim never panics

  @against(game.rival).count(game.town)
}

fn Tally.count(edit self, town: Town) {
  spec margin = town.player.floors.size - town.rival.floors.size
  claim never panics
  claim @won == min(old @won + Int(margin > 0), Int.max_value())
  claim @lost == min(old @lost + Int(margin < 0), Int.max_value())
  claim @drawn == min(old @drawn + Int(margin == 0), Int.max_value())
  claim @best_height == max(old @best_height, town.player.floors.size)

  match town.leader() {
    some(:player) => add_one(edit @won)
    some(:rival) => add_one(edit @lost)
    none => add_one(edit @drawn)
  }

  @best_height = max(@best_height, town.player.height())
}

// A saved count may have been edited to the largest Int, and then it stays there.
fn add_one(edit count: Int) {
  if count < Int.max_value() { count += 1 }
}

pub fn Tally.summary(self) -> Text {
  claim never panics

  if @won == 0 and @lost == 0 and @drawn == 0 { return "Not met yet" }
  "Won {@won}, lost {@lost}, drawn {@drawn}. Your best: {@best_height.with_noun("floor", "floors")}"
}
