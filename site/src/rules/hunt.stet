// How a rival's scout goes after the oak's dancers. She leaves her dance, walks up to one, warns
// for a second, and signals. game/stopping.stet moves her from each stage to the next.
import ./body { Steering }
import ./game { Game }
import ./signal

// The times are by the day's clock.
pub type Hunt = peaceful | due(time: F64) | seeking | warning(since: F64)

pub const warning_seconds = 1.0

// She comes this near before she begins her warning.
const warning_distance = 46.0

// As she warns she creeps on, at about three quarters of the speed of a waggle. So it takes walking
// to be sure of getting away.
const creeping_pace = 0.35

// After a silence, she dances for this many seconds before she hunts again.
const seconds_to_recover = 4.0

pub fn stage_of(game: Game, number: Size) -> Hunt { game.bees[number].dancer?.hunt else :peaceful }

// Her next stage, which is most often the same one.
pub fn next_stage(game: Game, scout: Size) -> Hunt {
  // A warning is timed from when it begins, and a scout who doesn't hunt never starts to.
  claim if result is :warning(since) {
    identical(since, game.time) or identical(result, stage_of(game, scout))
  }

  claim (result == :peaceful) == (stage_of(game, scout) == :peaceful)

  stage = stage_of(game, scout)
  is_waggling = game.bees[scout].is_waggling()
  match stage {
    :due(time) if game.time >= time and not is_waggling and quarry(game, scout) is not none => {
      :seeking
    }
    :seeking => match quarry(game, scout) {
      some(bee) if signal.gap(game, scout, bee) <= warning_distance => :warning(game.time)
      some(_) => :seeking
      none => :due(game.time)
    }
    :warning(_) if has_warned(game, scout) => :due(game.time + signal.recharge(scout))
    else => stage
  }
}

pub fn has_warned(game: Game, scout: Size) -> Bool {
  stage_of(game, scout) is :warning(since) and game.time - since >= warning_seconds
}

// What becomes of her hunt if she's stopped now.
pub fn after_stop(game: Game, scout: Size) -> Hunt {
  if stage_of(game, scout) == :peaceful { return :peaceful }
  :due(game.time + signal.silence(scout) + seconds_to_recover)
}

// Her steering while she hunts, or none if she's free to dance.
pub fn pursuit(game: Game, scout: Size) -> Steering? {
  pace = match stage_of(game, scout) {
    :peaceful | :due(_) => return none
    :seeking => 1.0
    :warning(_) => creeping_pace
  }

  bee = quarry(game, scout) else return Steering {}
  steering = game.bees[scout].body.steer_toward(game.bees[bee].body.position)
  Steering { ..steering, pace: steering.pace * pace }
}

fn quarry(game: Game, scout: Size) -> Size? {
  signal.target(game, scout) else signal.nearest_open_to(game, scout)
}
