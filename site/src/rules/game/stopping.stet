// Carrying out a stop signal, whether it's the player's or a rival's. signal.stet says whom it goes
// to.
part of game

// The player presses Stop. If that reaches nobody, nothing at all comes of it.
pub fn Game.give_signal(edit self) {
  spec aim = signal.target(old self, player)
  claim Game.stop.calls.size == if aim is none { 0 } else { 1 }
  claim before Game.stop(game, sender, receiver) {
    identical(game, old self) and sender == player and aim == some(receiver)
  }

  claim if aim is none { identical(self, old self) }
  claim is_as_signal_left(self, old self)

  // It costs her no flair, or anything else of her dance.
  claim identical(@bees[player], old @bees[player])

  receiver = signal.target(self, player) else return
  @stop(player, receiver)
}

// A hushed player can't begin a waggle. That lasts through her silence, and then for as long as she
// still holds a waggle that she held as it ended.
pub fn Game.is_player_hushed(self) -> Bool {
  signal.is_silenced(self, player) or @player_dance().hitch == some(:silence)
}

// Takes a rival's scout to the next stage of her hunt. She signals as her warning ends.
fn Game.hunt(edit self, scout: Size) {
  require player < scout < @scout_count
  claim Game.stop.calls.size <= 1
  claim before Game.stop(game, sender, receiver) {
    identical(game, old self)
      and sender == scout
      and signal.target(game, scout) == some(receiver)
      and game.bees[scout].dancer is some(dancer)
      and dancer.hunt is :warning(since)
      and game.time - since >= 1.0
  }

  claim is_as_signal_left(self, old self)

  stage = hunt.next_stage(self, scout)
  if stage == hunt.stage_of(self, scout) { return }
  if hunt.has_warned(self, scout) and signal.target(self, scout) is some(receiver) {
    @stop(scout, receiver)
  }

  if edit @bees[scout].dancer is some(dancer) { dancer.set_hunt_stage(stage) }
}

// A scout is silenced by the signal's being on the list. A recruit gives up her site.
fn Game.stop(edit self, sender: Size, receiver: Size) {
  proved require signal.may_stop(self, sender, receiver)
  claim @signals.size == old @signals.size + 1
    and identical(@signals[old @signals.size], Signal { sender, receiver, time: @time })
  claim if receiver < @scout_count {
    @swarm.minds[receiver] == old @swarm.minds[receiver]
      and @bees[receiver].dancer is some(dancer)
      and not dancer.dance.is_waggling()
      and dancer.dance.flair() == 0
  } else {
    @swarm.minds[receiver] == :undecided([]) and @bees[receiver].dancer is none
  }

  claim restarts_clocks(self, old self)

  // It affects just one bee, and her run isn't shown to anyone.
  claim every other, was in old @bees {
    other == receiver
      or (identical(@bees[other], was) and @swarm.minds[other] == old @swarm.minds[other])
  }

  claim identical(@performances, old @performances) and identical(@time, old @time)

  // It never adds a supporter, decides the day, or changes a watcher's beads or a flight.
  claim @swarm.choice is none
  claim every number, was in old @swarm.minds {
    @swarm.minds[number] == was
      or (was is :supporting(_) and @swarm.minds[number] == :undecided([]))
  }

  if @is_scout(receiver) {
    stage = hunt.after_stop(self, receiver)
    if edit @bees[receiver].dancer is some(dancer) {
      dancer.dance.start_afresh()
      dancer.set_hunt_stage(stage)
    }
  } else {
    @swarm.lose_interest(receiver)
    @bees[receiver].stop_dancing()
    @bees[receiver].clock = 0.0
  }

  @signals.push(Signal { sender, receiver, time: @time })
}
