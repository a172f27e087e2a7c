// How a finished day went.
import ./game { Game, player }
import ./level { levels }
import ./site { Site, search_radius }

pub data Report {
  choice: Site,
  seconds: Int,
  // The player's runs, and how many of them pointed to the oak.
  runs: Int,
  true_runs: Int,
  // How many of the player's signals landed.
  dancers_stopped: Int,
  stars: Int,
  // Whether the day was short as the swarm chose, whatever it was earlier.
  is_short: Bool = false,
}

// There's no report until the swarm has chosen.
pub fn report_on(game: Game) -> Report? {
  claim result?.choice == game.swarm.choice
  claim if result is some(report) {
    report.is_short == game.is_short
      and (report.stars > 0) == (report.choice == :oak and not game.is_short)
  }

  choice = try game.swarm.choice
  seconds = game.time.to_int_clamped(0)
  Report {
    choice,
    seconds,
    runs: game.performances.size,
    true_runs: game.performances.count(
      it => it.run.points_to().is_within(search_radius, game.level.oak)
    ),
    dancers_stopped: game.signals.count(it => it.sender == player),
    stars: if choice == :oak and not game.is_short {
      stars_for(seconds, game.level.par)
    } else {
      0
    },
    is_short: game.is_short,
  }
}

// What follows a finished day. Days are counted from 0.
pub type Sequel = another_try | next_day(Int) | end_of_season

pub fn sequel_to(day: Int, choice: Site, is_short: Bool) -> Sequel {
  require 0 <= day < levels.size

  // Winning the ninth day in full ends the season, and winning any other leads to the one after it.
  claim (result == :end_of_season) == (choice == :oak and day == 8 and not is_short)
  claim (result == :another_try) == (choice != :oak or (day == 8 and is_short))
  claim if result is :next_day(next) { next == day + 1 and next < levels.size }

  if choice != :oak { return :another_try }
  if day + 1 < levels.size { return :next_day(day + 1) }
  if is_short { :another_try } else { :end_of_season }
}

pub fn stars_for(seconds: Int, par: Int) -> Int {
  if seconds <= par { 3 } else if seconds <= 2 * par { 2 } else { 1 }
}

expect [39, 40, 41, 80, 81].map(seconds => stars_for(seconds, 40)) == [3, 3, 2, 2, 1]
