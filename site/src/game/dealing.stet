// How a game begins.
part of game

// On an empty plot, each of these can start a tower of exactly this height, so the start is fair.
pub const dream_height = 23

const grounds = """
  AGES AGOG ALOE ARCH BANS BARK BEGS BIDS BRAG BRIE CAMP CRAB DANK DATE DEEP DING DOCK DONE EASE
  EBBS FARE FEAR FILL FLAN FOAL FOOD GAGS GANG GARB GLOB HALL HEAP HEEL HOLE INCH JABS LANE LEAN
  LEEK LIME LOAF LOBE MEAL MEND MILE NECK NICE PACK PAGE PAID PEAK RACE READ
  """.words()
  .list()
  .filter_map(text => Word.parse(text))

const hints_per_game = 3

pub fn new_seed() -> u32 { u32(Random.below(1_000_000)) }

pub fn Game.new(rival: Rival, seed: u32) -> Game {
  claim result.rival == rival and result.seed == seed
  claim result.town.player.floors.size == 1 and result.town.rival.floors.size == 1
  claim result.hints_left == 3 and result.hint is none
  claim not result.is_practice and result.town.is_in_step()

  var rng = random.new(seed)
  pair = rng.sample(grounds, 2)
  Game { rival, seed, town: Town(pair[0], pair[1]) }
}
