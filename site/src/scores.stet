// How tall each tower is, and how much taller it could still get.
import ./game { Game, dream_height }
import ./town { Side }

pub view Scores(game: Game) {
  <div class="scores">
    <Score game={game} side={:player} name="You"/>
    <Score game={game} side={:rival} name={game.rival.title}/>
  </div>
}

view Score(game: Game, side: Side, name: Str) {
  live tower = game.town.tower(side)
  live room = game.room(side)

  <div class="score {side.name}" class.on-turn={game.town.turn == side}>
    <h2>{name}</h2>
    <p class="height">
      <b>{@tower.height()}</b>
      if @tower.height() == 1 { " floor" } else { " floors" }
    </p>
    <div class="gauge" aria-hidden="true">
      for level in 0..dream_height {
        <i
          class.built={level < @tower.height()}
          class.free={0 <= level - @tower.height() < @room}
        ></i>
      }
    </div>
    <p class="room">
      if @tower.is_topped_out { "Topped out" } else { "Room for {@room} more" }
    </p>
  </div>
}
