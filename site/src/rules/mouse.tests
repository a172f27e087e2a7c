// Whole days that are played with the mouse alone. Their endings were recorded from the game, so
// they don't say what's right. They show that a change which isn't meant to touch the mouse, the
// crowd or the rivals hasn't. After one that is, record them again.
import ./controls { Controls }
import ./game { Game }
import ./helpers { frame }
import ./level { Level, levels }
import ./run { directions_to }
import ./site { Site }
import ./vector { Vector }

// Dances figure eights with the mouse to a timetable, whatever the crowd does.
fn mouse_day(level: Level, seed: Int) -> Game {
  var game = Game(level, seed), controls = Controls(), frames = 0
  while game.swarm.choice is none and game.time < 200.0 {
    (angle, seconds) = directions_to(level.oak, game.sun())
    (run, beat) = (frames / 200, F64(frames % 200) * frame)
    is_running = beat < seconds + 0.2
    spot = if is_running {
      Vector.at_angle(angle, 280.0)
    } else if beat < seconds + 0.8 {
      Vector.at_angle(angle + if run % 2 == 0 { -0.8 } else { 0.8 }, 100.0)
    } else {
      Vector {}
    }

    controls.point_at(:mouse, spot)
    if is_running { controls.hold(:mouse, :waggle) } else { controls.let_go(:mouse) }
    game.advance(frame, (body, step) => controls.steer(body, step))
    frames += 1
  }

  game
}

test "the same seed and the same movements of the mouse end each day as they always have" {
  set_time_limit(2m)
  (day, seconds, tallies) = each(
    (0, "22.07", [20, 0, 0, 0]),
    (1, "28.50", [30, 7, 0, 0]),
    (2, "31.75", [30, 0, 8, 0]),
    (3, "66.27", [30, 16, 0, 11]),
    (4, "30.98", [30, 0, 0, 6]),
    (5, "91.05", [30, 16, 11, 25]),
    (6, "33.87", [30, 0, 21, 0]),
    (7, "200.00", [19, 16, 0, 21]),
    (8, "99.48", [1, 30, 20, 22]),
  )

  game = mouse_day(levels[day], 1)
  expect game.time.to_fixed(2) == seconds
  expect Site.all.map(site => game.swarm.support(site)) == tallies
}
