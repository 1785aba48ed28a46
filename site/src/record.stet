// The player's results against each rival.
import json { Json }
import ./rival { Rival }
import ./town { Town }

pub data Tally { won: Int = 0, lost: Int = 0, drawn: Int = 0, best_height: Int = 0 }
Tally is Json

pub data Record { dovecote: Tally = Tally {}, belfry: Tally = Tally {}, spire: Tally = Tally {} }
Record is Json

pub fn Record.against(self, rival: Rival) -> edit Tally {
  match rival {
    :dovecote => @dovecote
    :belfry => @belfry
    :spire => @spire
  }
}

pub fn Tally.count(edit self, town: Town) {
  spec margin = town.player.floors.size - town.rival.floors.size
  claim never panics
  claim @won == old @won + Int(margin > 0)
  claim @lost == old @lost + Int(margin < 0)
  claim @drawn == old @drawn + Int(margin == 0)
  claim @best_height == max(old @best_height, town.player.floors.size)

  match town.leader() {
    some(:player) => @won += 1
    some(:rival) => @lost += 1
    none => @drawn += 1
  }

  @best_height = max(@best_height, town.player.height())
}

pub fn Tally.summary(self) -> Text {
  claim never panics

  if @won == 0 and @lost == 0 and @drawn == 0 { return "Not met yet" }
  "Won {@won}, lost {@lost}, drawn {@drawn}. Your best: {@best_height.with_noun("floor", "floors")}"
}
