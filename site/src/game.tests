// Each part's tests are beside it in game/, and share this.

// Each floor is checked against the one beneath it, in the brief's own terms.
fn keeps_the_rules(town: Town) -> Bool {
  floors = town.player.floors + town.rival.floors
  is_in_order = [town.player, town.rival].all(tower => {
    every i in 1..tower.height() {
      every column in 0..4 {
        tower.floors[i - 1].text()[column] <= tower.floors[i].text()[column]
      }
    }
  })

  is_in_order and Set.of(floors).size == floors.size
}
