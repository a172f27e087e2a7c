// How hard the days are. Any change at all reshuffles a seeded day, so each test plays ten seeds
// and allows for bad luck. If only these fail, no rule is broken, and the game has become easier or
// harder. The rules are tested in game.tests, game/ and referee.tests.
import ./body { Steering }
import ./game { Game }
import ./helpers { dance_for }
import ./level { Level, levels }
import ./place { Place }

// Plays the day on each of ten seeds, and returns those on which `play` returns false.
fn failing_seeds(level: Level, play: fn(edit Game) -> Bool) -> List<Int> {
  var failing = List<Int>()
  for seed in 0..10 {
    var game = Game(level, seed)
    if not play(edit game) { failing.push(seed) }
  }

  failing
}

// On a hundred seeds, she won day 6 91 times, and each earlier one every time. keys.tests has a
// player who signals, for the days that call for it.
test "balance: a neat dancer wins day 6 more often than not, and nearly always those before it" {
  set_time_limit(2m)
  day = each(0..6)
  lost = failing_seeds(levels[day], (edit game) => {
    dance_for(edit game, levels[day].oak, 200.0, _ => {})
    game.swarm.choice == some(:oak)
  })

  expect lost.size <= if day == 5 { 4 } else { 1 }
}

test "balance: a neat dancer who never signals seldom wins day 9" {
  set_time_limit(2m)
  lost = failing_seeds(levels[8], (edit game) => {
    dance_for(edit game, levels[8].oak, 200.0, _ => {})
    game.swarm.choice == some(:oak)
  })

  expect lost.size >= 8
}

test "balance: a player who stands still loses to the rival within 200 seconds" {
  set_time_limit(2m)
  undecided = failing_seeds(levels[1], (edit game) => {
    game.advance(200.0, (_, _) => Steering {})
    expect game.swarm.support(:oak) == 1
    game.swarm.choice == some(:chimney)
  })

  expect undecided.size <= 1
}

test "balance: a player who dances the way to the chimney wins it the swarm within 40 seconds" {
  set_time_limit(2m)
  undecided = failing_seeds(levels[1], (edit game) => {
    dance_for(edit game, levels[1].rivals[0].hollow.place, 40.0, _ => {})
    expect game.swarm.support(:oak) == 1
    game.swarm.choice == some(:chimney)
  })

  expect undecided.size <= 1
}

test "balance: a dance for an empty field soon has ten recruits in the air, and wins none over" {
  set_time_limit(2m)
  quiet = failing_seeds(levels[0], (edit game) => {
    var most_away = 0
    dance_for(edit game, Place { north: -700 }, 25.0, now => {
      most_away = max(most_away, now.swarm.minds.count(it => it is :away(_)))
    })

    expect game.swarm.support(:oak) == 1
    most_away >= 10
  })

  expect quiet.size <= 2
}

test "balance: a dance for the oak soon has four bees waggling at once" {
  set_time_limit(2m)
  quiet = failing_seeds(levels[0], (edit game) => {
    var most_waggling = 0
    dance_for(edit game, levels[0].oak, 22.0, now => {
      waggling = now.bees.count(it => it.is_waggling())
      most_waggling = max(most_waggling, waggling)
    })

    most_waggling >= 4
  })

  expect quiet.size <= 1
}
