// The stop signal: who may give one, whom it goes to, and how long it lasts. All of that follows
// from the day's list of signals and its clock, so it counts play only. game/stopping.stet carries
// one out.
import ./game { Game, player }
import ./site { Site }

// Two bee lengths, from the middle of one bee to the middle of the other.
pub const reach = 72.0

// For this many seconds from when the player is stopped, rivals pass her over. That's her three
// of silence, and five more.
const respite = 8.0

pub data Signal { sender: Size, receiver: Size, time: F64 }

// The seconds that a scout has to wait between her signals.
pub fn recharge(scout: Size) -> F64 {
  if scout == player { 2.0 } else { 8.0 }
}

// The seconds for which a signal silences a scout.
pub fn silence(scout: Size) -> F64 {
  if scout == player { 3.0 } else { 10.0 }
}

pub fn is_silenced(game: Game, number: Size) -> Bool {
  game.is_scout(number)
    and game.signals.any(it => it.receiver == number and game.time - it.time < silence(number))
}

// The seconds until a silenced scout dances again.
pub fn silence_left(game: Game, number: Size) -> F64? {
  if not is_silenced(game, number) { return none }
  latest = try game.signals.last_where(it => it.receiver == number)
  silence(number) - (game.time - latest.time)
}

// The site that a bee is dancing for, whether she's waggling, looping back or hunting.
pub fn dancing_for(game: Game, number: Size) -> Site? {
  dancer = try game.bees[number].dancer
  if is_silenced(game, number) { none } else { dancer.dance.site }
}

fn is_recharged(game: Game, scout: Size) -> Bool {
  game.signals.all(it => it.sender != scout or game.time - it.time >= recharge(scout))
}

// The seconds until the player is ready to signal again, or none if she's ready now.
pub fn wait_left(game: Game) -> F64? {
  // She was stopped after her last signal, so her silence outlasts the wait for her next.
  if silence_left(game, player) is some(left) { return left }
  if is_recharged(game, player) { return none }
  latest = try game.signals.last_where(it => it.sender == player)
  recharge(player) - (game.time - latest.time)
}

// The rules again, for claims. They share only the geometry and `is_waggling` with the code.
pub spec fn may_stop(game: Game, sender: Size, receiver: Size) -> Bool {
  game.swarm.choice is none
    and sender <= game.level.rivals.size
    and receiver < game.bees.size
    and game.bees[sender].dancer is some(dancer)
    and not dancer.dance.is_waggling()
    and game.bees[receiver].dancer is not none
    and game.swarm.minds[sender] is :supporting(own)
    and game.swarm.minds[receiver] is :supporting(other)
    and own != other
    and (own == :oak or other == :oak)
    and gap(game, sender, receiver) <= 72.0
    and not is_silent(game, sender)
    and not is_silent(game, receiver)
    and every earlier in game.signals {
      seconds = game.time - earlier.time
      (earlier.sender != sender or seconds >= if sender == player { 2.0 } else { 8.0 })
        and (earlier.receiver != player or receiver != player or seconds >= 8.0)
    }
}

pub spec fn is_silent(game: Game, number: Size) -> Bool {
  number <= game.level.rivals.size and any it in game.signals {
    it.receiver == number and game.time - it.time < if number == player { 3.0 } else { 10.0 }
  }
}

// The bee whom a scout's signal would stop, if she gave it now.
pub fn target(game: Game, scout: Size) -> Size? {
  require game.is_scout(scout)
  claim if result is some(receiver) { may_stop(game, scout, receiver) }

  // It's the player if it can be. Otherwise nobody is nearer, or as near with a lower number.
  claim every other in 0..game.bees.size {
    if may_stop(game, scout, other) {
      result is some(receiver)
        and (receiver == player or (other != player and comes_first(game, scout, receiver, other)))
    }
  }

  if game.swarm.choice is not none or game.bees[scout].is_waggling() { return none }
  if is_silenced(game, scout) or not is_recharged(game, scout) { return none }

  // A warning has to mean the same to the player whoever else is near: get out of her reach.
  if is_open_to(game, scout, player) and gap(game, scout, player) <= reach { return player }
  nearest_open_to(game, scout, within: reach)
}

// The player stops any rival's dancers, and the rivals stop only the oak's.
fn is_open_to(game: Game, scout: Size, number: Size) -> Bool {
  site = dancing_for(game, number) else return false
  own = game.bees[scout].dancer?.dance.site else return false
  if site == own or (site != :oak and own != :oak) { return false }
  number != player
    or game.signals.all(it => it.receiver != player or game.time - it.time >= respite)
}

spec fn comes_first(game: Game, scout: Size, one: Size, other: Size) -> Bool {
  gap(game, scout, one) < gap(game, scout, other)
    or (gap(game, scout, one) == gap(game, scout, other) and one <= other)
}

// `found` is the nearest to the scout, of the first `count` bees, that's open to her and near
// enough.
spec fn is_nearest(game: Game, scout: Size, within: F64, count: Size, found: Size?) -> Bool {
  (if found is some(best) {
    best < count and is_open_to(game, scout, best) and gap(game, scout, best) <= within
  })
    and every other in 0..count {
      if is_open_to(game, scout, other) and gap(game, scout, other) <= within {
        found is some(best) and comes_first(game, scout, best, other)
      }
    }
}

// A tie goes to the lowest number.
pub fn nearest_open_to(game: Game, scout: Size, within: F64 = F64.infinity()) -> Size? {
  claim is_nearest(game, scout, within, game.bees.size, result)

  var found: Size? = none
  for number in 0..game.bees.size {
    invariant is_nearest(game, scout, within, number, found)

    if not (is_open_to(game, scout, number) and gap(game, scout, number) <= within) { continue }
    if found is some(best) and gap(game, scout, best) <= gap(game, scout, number) { continue }
    found = number
  }

  found
}

pub fn gap(game: Game, one: Size, other: Size) -> F64 {
  game.bees[one].body.position.distance_to(game.bees[other].body.position)
}
