// The stop signal: who may give one, whom it goes to, and how long it lasts. All of that follows
// from the day's list of signals and its clock, so it counts play only. game.stet carries one out.
import ./game { Game, player }
import ./site { Site }

// Two bee lengths, from the middle of one bee to the middle of the other.
pub const reach = 72.0

// The seconds that the player has to wait between signals.
pub const recharge = 2.0

// The seconds for which a scout is silenced.
pub const silence = 10.0

pub data Signal { sender: Size, receiver: Size, time: F64 }

pub fn is_silenced(game: Game, number: Size) -> Bool {
  game.is_scout(number)
    and game.signals.any(it => it.receiver == number and game.time - it.time < silence)
}

// The seconds until a silenced scout dances again.
pub fn silence_left(game: Game, number: Size) -> F64? {
  if not is_silenced(game, number) { return none }
  latest = try game.signals.last_where(it => it.receiver == number)
  silence - (game.time - latest.time)
}

// The site that a bee is dancing for, whether she's waggling or looping back.
pub fn dancing_for(game: Game, number: Size) -> Site? {
  dancer = try game.bees[number].dancer
  if is_silenced(game, number) { none } else { dancer.dance.site }
}

fn is_recharged(game: Game) -> Bool {
  game.signals.all(it => it.sender != player or game.time - it.time >= recharge)
}

// The seconds until the player is ready to signal again, or none if she's ready now.
pub fn wait_left(game: Game) -> F64? {
  if is_recharged(game) { return none }
  latest = try game.signals.last_where(it => it.sender == player)
  recharge - (game.time - latest.time)
}

// The bee whom the player's signal would stop, if she gave it now.
pub fn target(game: Game) -> Size? {
  if game.swarm.choice is not none or game.player_dance().is_waggling() { return none }
  if not is_recharged(game) { return none }
  nearest(game, player, number => dancing_for(game, number) is some(site) and site != :oak)
}

// Of those in reach who are wanted, the one who is nearest to the sender. A tie goes to the lowest
// number.
fn nearest(game: Game, sender: Size, is_wanted: fn(Size) -> Bool) -> Size? {
  var found: Size? = none
  for number in 0..game.bees.size {
    if not (is_wanted(number) and gap(game, sender, number) <= reach) { continue }
    if found is some(best) and gap(game, sender, best) <= gap(game, sender, number) { continue }
    found = number
  }

  found
}

pub fn gap(game: Game, one: Size, other: Size) -> F64 {
  game.bees[one].body.position.distance_to(game.bees[other].body.position)
}
