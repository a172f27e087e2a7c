// The Short day switch.
part of game

pub fn Game.may_set_short(self, is_short: Bool) -> Bool {
  // Until the swarm chooses, a day can always be made full, and can be made short unless a home
  // has had enough supporters for that.
  claim result == (@swarm.choice is none and (not is_short or @swarm.peak < @level.quorum / 2))

  @swarm.may_set_quorum(@level.quorum_for(is_short))
}

// Makes the day short or full from now on, unless it's too late for that.
pub fn Game.set_short(edit self, is_short: Bool) {
  claim @is_short == if old @may_set_short(is_short) { is_short } else { old @is_short }

  // The day carries on from where it was, and the switch never decides it.
  claim is_same_but_for_length(self, old self)

  if not @may_set_short(is_short) { return }
  @swarm.set_quorum(@level.quorum_for(is_short))
  @is_short = is_short
}

// They differ in nothing but whether they're short, and so in their quorums.
pub spec fn is_same_but_for_length(game: Game, other: Game) -> Bool {
  identical(game, Game { ..other, is_short: game.is_short, swarm: game.swarm })
    and identical(game.swarm.minds, other.swarm.minds)
    and game.swarm.choice == other.swarm.choice
    and game.swarm.peak == other.swarm.peak
}
