// The proof that nothing changes a bee's mind or clock behind the rules' backs. None of this runs.
//
// Only the starred functions change one, and their claims say just how:
//
//     advance ── step ─┬─ take_turn* ─┬─ think*
//                      │              └─ move ── dance ── present*
//                      └─ hunt ── stop*
//     give_signal ── stop*
//
// A claim on Game rules out the methods that are off these paths. That leaves those along the way,
// which could slip in a change before, between or after their calls. So each claims that it hands
// minds and clocks on just as its latest call left them, or as it found them if it has made none.
//
// The five `is_as_…_left` functions all say that, and differ in which call they look back to. Each
// is given the game as it is now, and as it was when the claim's function began.
part of game

// Every bee knows and supports the same in both, and has done so for just as long.
pub spec fn has_same_minds(game: Game, other: Game) -> Bool {
  identical(game.swarm, other.swarm)
    and game.bees.size == other.bees.size
    and every number, bee in game.bees { identical(bee.clock, other.bees[number].clock) }
}

// A change of mind starts a bee's clock again, and nothing else does while the day lasts.
spec fn restarts_clocks(game: Game, earlier: Game) -> Bool {
  every number, was in earlier.bees {
    if game.swarm.minds[number] != earlier.swarm.minds[number] {
      game.bees[number].clock == 0.0
    } else {
      earlier.swarm.choice is not none or identical(game.bees[number].clock, was.clock)
    }
  }
}

// For `advance`.
spec fn is_as_last_step_left(game: Game, at_first: Game) -> Bool {
  if Game.step never called {
    has_same_minds(game, at_first)
  } else {
    last Game.step(left) returned _ and has_same_minds(game, left)
  }
}

// For `step`, while the bees take their turns.
spec fn is_as_last_turn_left(game: Game, at_first: Game) -> Bool {
  if Game.take_turn never called {
    has_same_minds(game, at_first)
  } else {
    last Game.take_turn(left) returned _ and has_same_minds(game, left)
  }
}

// For `step`, once the turns are over.
spec fn is_as_last_hunt_left(game: Game, at_first: Game) -> Bool {
  if Game.hunt never called {
    is_as_last_turn_left(game, at_first)
  } else {
    last Game.hunt(left) returned _ and has_same_minds(game, left)
  }
}

// For `move` and `dance`.
spec fn is_as_run_left(game: Game, at_first: Game) -> Bool {
  if Game.present never called {
    has_same_minds(game, at_first)
  } else {
    last Game.present(left) returned _ and has_same_minds(game, left)
  }
}

// For `hunt` and `give_signal`.
spec fn is_as_signal_left(game: Game, at_first: Game) -> Bool {
  if Game.stop never called {
    has_same_minds(game, at_first)
  } else {
    last Game.stop(left) returned _ and has_same_minds(game, left)
  }
}
