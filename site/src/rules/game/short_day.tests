// Stages each rule of the short day at its edge.
import ../level { levels }
import ../report { Report, report_on }

// Enlists bees who haven't been, until the site has this many supporters.
fn Game.raise(edit self, site: Site, tally: Int) {
  while @swarm.support(site) < tally {
    number = @swarm.minds.find(:undecided([])) else panic("nobody is left to enlist")
    @enlist(number, site)
  }
}

test "a short day takes 10 supporters on day 1 and 15 on the others, and a full one 20 and 30" {
  day = each(0..levels.size)
  is_short = each(true, false)
  var game = Game(levels[day], 1)
  game.set_short(true)
  game.set_short(is_short)
  needed = (if day == 0 { 10 } else { 15 }) * if is_short { 1 } else { 2 }
  game.raise(:oak, needed - 1)
  expect game.swarm.quorum == needed and game.swarm.choice is none
  game.raise(:oak, needed)
  expect game.swarm.choice == some(:oak)
}

test "a day that's made short carries on with the same clock, beads, flights and silences" {
  var game = Game(still_day, 1)
  game.time = 17.0
  game.put(chimney_scout, 50.0)
  game.give_signal()
  game.stand_still(3.0)
  game.raise(:oak, 6)
  game.raise(:chimney, 3)
  places = [still_day.oak, still_day.oak, game.place_of(:chimney), Place { north: 900 }]
  for index, place in places { game.launch(100 + index, place) }
  game.tell(still_day.oak)

  var full = copy game
  game.set_short(true)
  expect game.swarm.quorum == 15 and game.tallies() == [6, 3, 0, 0]
  expect game.time.is_near(20.0, 1e-6) and game.swarm.minds[recruit] is :undecided([_])
  expect game.swarm.minds[100..104] == places.map(it => Mind.away(it))
  for (seconds, is_silent) in [(0.0, true), (6.9, true), (0.2, false)] {
    game.stand_still(seconds)
    full.stand_still(seconds)
    expect signal.is_silenced(game, chimney_scout) == is_silent
    expect game.time == full.time and game.swarm.minds == full.swarm.minds
    expect game.bees == full.bees
  }
}

test "a day can be made short until any home has had 15 supporters, and no later" {
  (oak, chimney, is_in_time) =
    each((14, 14, true), (15, 1, false), (1, 15, false), (16, 22, false), (18, 18, false))

  var game = Game(still_day, 1)
  game.raise(:oak, oak)
  game.raise(:chimney, chimney)
  expect game.may_set_short(true) == is_in_time
  game.set_short(true)
  expect game.is_short == is_in_time and game.swarm.quorum == if is_in_time { 15 } else { 30 }
  expect game.swarm.choice is none and game.tallies() == [oak, chimney, 0, 0]
}

test "a home that has had 15 supporters and lost one was still the first to have them" {
  var game = Game(still_day, 1)
  game.enlist(recruit, :chimney)
  game.raise(:chimney, 15)
  game.put(recruit, 1.0)
  game.give_signal()
  game.set_short(true)
  game.raise(:oak, 15)
  expect game.tallies() == [15, 14, 0, 0] and not game.is_short and game.swarm.choice is none
}

test "a short day can't be made full once the swarm has chosen" {
  var game = Game(still_day, 1)
  game.set_short(true)
  game.raise(:oak, 15)
  game.set_short(false)
  expect game.is_short and game.swarm.quorum == 15 and game.swarm.choice == some(:oak)
}

test "a day that's made full again goes on past 15, and earns its stars" {
  var game = Game(levels[2], 1)
  game.set_short(true)
  game.raise(:oak, 12)
  game.raise(:birdhouse, 5)
  game.set_short(false)
  game.raise(:oak, 29)
  expect report_on(game) is none
  game.time = 44.0
  game.raise(:oak, 30)
  expect report_on(game)
    is some(Report { choice: :oak, seconds: 44, stars: 3, is_short: false, .. })
}

test "a short day earns no stars, however quickly it's won" {
  var game = Game(levels[1], 1)
  game.time = 25.0
  game.set_short(true)
  game.raise(:oak, 15)
  expect report_on(game) is some(Report { choice: :oak, seconds: 25, stars: 0, is_short: true, .. })
}
