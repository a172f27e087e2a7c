// The stop signal: who may give one, whom it goes to, and how long it lasts. All of that follows
// from the day's list of signals and its clock, so it counts play only. game.stet carries one out.
import ./game { Game, player }
import ./site { Site }

// Two bee lengths, from the middle of one bee to the middle of the other.
pub const reach = 72.0

// For this many seconds from when the player is stopped, rivals pass her over. That's her three
// of silence, and five more.
const respite = 8.0

pub data Signal { sender: Size, receiver: Size, time: F64 }

// The seconds that a scout has to wait between her signals.
pub fn recharge(scout: Size) -> F64 {
  if scout == player { 2.0 } else { 8.0 }
}

// The seconds for which a signal silences a scout.
pub fn silence(scout: Size) -> F64 {
  if scout == player { 3.0 } else { 10.0 }
}

pub fn is_silenced(game: Game, number: Size) -> Bool {
  game.is_scout(number)
    and game.signals.any(it => it.receiver == number and game.time - it.time < silence(number))
}

// The seconds until a silenced scout dances again.
pub fn silence_left(game: Game, number: Size) -> F64? {
  if not is_silenced(game, number) { return none }
  latest = try game.signals.last_where(it => it.receiver == number)
  silence(number) - (game.time - latest.time)
}

// The site that a bee is dancing for, whether she's waggling, looping back or hunting.
pub fn dancing_for(game: Game, number: Size) -> Site? {
  dancer = try game.bees[number].dancer
  if is_silenced(game, number) { none } else { dancer.dance.site }
}

fn is_recharged(game: Game, scout: Size) -> Bool {
  game.signals.all(it => it.sender != scout or game.time - it.time >= recharge(scout))
}

// The seconds until the player is ready to signal again, or none if she's ready now.
pub fn wait_left(game: Game) -> F64? {
  // She was stopped after her last signal, so her silence outlasts the wait for her next.
  if silence_left(game, player) is some(left) { return left }
  if is_recharged(game, player) { return none }
  latest = try game.signals.last_where(it => it.sender == player)
  recharge(player) - (game.time - latest.time)
}

// The bee whom a scout's signal would stop, if she gave it now.
pub fn target(game: Game, scout: Size) -> Size? {
  is_waggling = game.bees[scout].dancer?.dance.is_waggling() else false
  if game.swarm.choice is not none or is_waggling { return none }
  if is_silenced(game, scout) or not is_recharged(game, scout) { return none }

  // A warning has to mean the same to the player whoever else is near: get out of her reach.
  if is_open_to(game, scout, player) and gap(game, scout, player) <= reach { return player }
  nearest_open_to(game, scout, within: reach)
}

// The player stops any rival's dancers, and the rivals stop only the oak's.
fn is_open_to(game: Game, scout: Size, number: Size) -> Bool {
  site = dancing_for(game, number) else return false
  if scout == player { return site != :oak }
  site == :oak
    and (number != player
      or game.signals.all(it => it.receiver != player or game.time - it.time >= respite))
}

// A tie goes to the lowest number.
pub fn nearest_open_to(game: Game, scout: Size, within: F64 = F64.infinity()) -> Size? {
  var found: Size? = none
  for number in 0..game.bees.size {
    if not (is_open_to(game, scout, number) and gap(game, scout, number) <= within) { continue }
    if found is some(best) and gap(game, scout, best) <= gap(game, scout, number) { continue }
    found = number
  }

  found
}

pub fn gap(game: Game, one: Size, other: Size) -> F64 {
  game.bees[one].body.position.distance_to(game.bees[other].body.position)
}
