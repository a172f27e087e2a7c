// How a finished day went.
import ./game { Game, player }
import ./level { levels }
import ./site { Site, search_radius }

pub data Report {
  choice: Site,
  seconds: Int,
  // The player's runs, and how many of them pointed to the oak.
  runs: Int,
  true_runs: Int,
  // How many of the player's signals landed.
  dancers_stopped: Int,
  stars: Int,
}

// There's no report until the swarm has chosen.
pub fn report_on(game: Game) -> Report? {
  claim result?.choice == game.swarm.choice
  claim if result is some(report) { (report.stars > 0) == (report.choice == :oak) }

  choice = try game.swarm.choice
  seconds = game.time.to_int_clamped(0)
  Report {
    choice,
    seconds,
    runs: game.performances.size,
    true_runs: game.performances.count(
      it => it.run.points_to().is_within(search_radius, game.level.oak)
    ),
    dancers_stopped: game.signals.count(it => it.sender == player),
    stars: if choice == :oak { stars_for(seconds, game.level.par) } else { 0 },
  }
}

// What follows a finished day. Days are counted from 0.
pub type Sequel = another_try | next_day(Int) | end_of_season

pub fn sequel_to(day: Int, choice: Site) -> Sequel {
  require 0 <= day < levels.size

  // Winning the ninth day ends the season, and winning any other leads to the one after it.
  claim (result == :end_of_season) == (choice == :oak and day == 8)
  claim (result == :another_try) == (choice != :oak)
  claim if result is :next_day(next) { next == day + 1 and next < levels.size }

  if choice != :oak { return :another_try }
  if day + 1 < levels.size { :next_day(day + 1) } else { :end_of_season }
}

pub fn stars_for(seconds: Int, par: Int) -> Int {
  if seconds <= par { 3 } else if seconds <= 2 * par { 2 } else { 1 }
}

expect [39, 40, 41, 80, 81].map(seconds => stars_for(seconds, 40)) == [3, 3, 2, 2, 1]
