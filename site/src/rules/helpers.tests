// Ways to play a day and to watch it, which use only what the page can see of a game.
import random
import ./controls { Controls }
import ./game { Game }
import ./place { Place }
import ./routine { Manner, Routine }
import ./run { Run }
import ./vector { Vector }

// The game takes one step in a frame this short.
pub const frame = 1.0 / 60.0

// Plays as someone who dances neatly for `target`, and calls `check` after each frame.
pub fn dance_for(edit game: Game, target: Place, seconds: F64, check: fn(Game)) {
  var rng = random.new(7)
  var routine = Routine(Vector {}, target, Manner { sloppiness: 25.0, pause: 0.3 }, edit rng)
  while game.time < seconds and game.swarm.choice is none {
    steering = routine.steer(game.player_body(), game.sun(), frame, edit rng)
    game.advance(frame, (_, _) => steering)
    check(game)
  }
}

// Plays one frame, in which the controls steer as they do on the page.
pub fn play_frame_by(edit game: Game, edit controls: Controls) {
  is_hushed = game.is_player_hushed()
  game.advance(frame, (body, step) => controls.steer(body, step, is_hushed: is_hushed))
}

// The run that a bee finished between two frames, if she did.
pub fn finished_run(before: Game, now: Game, number: Size) -> Run? {
  is_waggling = now.bees[number].dancer?.dance.is_waggling() else false
  if is_waggling or now.swarm.minds[number] is not :supporting(_) { return none }
  dancer = try before.bees[number].dancer
  sun = (now.level.sun + now.level.sun_speed * now.time).to_radians()
  run = try dancer.dance.run_so_far(before.bees[number].body, sun)
  if run.seconds >= 0.2 { run } else { none }
}
