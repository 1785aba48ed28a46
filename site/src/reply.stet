// What the rival has built since the player last did anything.
import json { Json }
import ./game { Game }

// `to` is the game as the player left it, and `after` has the rival's floors too.
pub data Reply { to: Game, after: Game }
Reply is Json

// A reply may come late, from a window that hadn't heard of the player's latest choice. Then it's
// to some other game, and changes nothing.
pub fn with_reply(chosen: Game, reply: Reply?) -> Game {
  if reply is some(made) and made.to == chosen { made.after } else { chosen }
}
