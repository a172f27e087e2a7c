// Stages each rule of watching, flying and supporting at its edge. The tests in game/ do that for
// the signal and the short day, and share these helpers.
import ./coach { advice }
import ./helpers { dance_for, finished_run, frame }
import ./level { levels }
import ./place { average }
import ./report { Report, report_on }
import ./run { directions_to }
import ./site { search_radius }

// It has all four sites and a moving sun, but no drones, and it never ends.
const endless_debate = Level { ..levels[5], drones: 0, quorum: 200 }

// The chimney is the only rival, and nothing but the bees themselves moves anyone.
const still_day = Level { ..levels[1], drones: 0, swell: 0.0 }

const chimney_scout = 1

// One of the bees who start the day undecided.
const recruit = 50

fn Game.stand_still(edit self, seconds: F64) { @advance(seconds, (_, _) => Steering {}) }

// A run that points to `place`, and that only this bee is near enough to watch.
fn Game.run_seen_by(self, number: Size, place: Place) -> Run {
  (angle, seconds) = directions_to(place, 0.0)
  track = [@bees[number].body.position]
  Run { danced_for: :oak, track, angle, seconds, sun: 0.0, reach: 0.0 }
}

// Shows the recruit one run, which counts as the player's.
fn Game.tell(edit self, place: Place) { @present(player, @run_seen_by(recruit, place)) }

// Sends the recruit to `place` by the player's runs, and plays on until the frame that she lands
// in.
fn Game.send_to(edit self, place: Place) {
  for _ in 0..@bees[recruit].runs_wanted { @tell(place) }
  @stand_still(frame)
  expect @swarm.minds[recruit] == :away(place)
  while not @is_home(recruit) { @stand_still(frame) }
}

// Sends a bee to `place` at once, by runs that aren't the player's. She's counted when she lands.
fn Game.launch(edit self, number: Size, place: Place) {
  for _ in 0..@bees[number].runs_wanted { @present(number, @run_seen_by(number, place)) }
  @think(number)
}

// Makes a bee a dancing recruit of the site, with no time passing.
fn Game.enlist(edit self, number: Size, site: Site) {
  @launch(number, @place_of(site))
  @land(number)
  expect @swarm.minds[number] == :supporting(site)
}

// Puts a bee this far to the player's right.
fn Game.put(edit self, number: Size, distance: F64) {
  @bees[number].body.position = @player_body().position + Vector { x: distance }
}

fn Game.tallies(self) -> List<Int> { Site.all.map(site => @swarm.support(site)) }

test "the player, a rival and a recruit are each watched from within reach, and no farther" {
  var game = Game(endless_debate, 1)
  dancer = each(player, 1, recruit)
  if dancer == recruit { game.send_to(endless_debate.oak) }

  // With a reach of 30, she waggles from the middle to 104 units above it.
  game.bees[dancer].body = Body { position: Vector {} }
  if edit game.bees[dancer].dancer is some(it) { it.dance = Dance(it.dance.site, 30.0) }
  for _ in 0..16 {
    game.dance(dancer, Steering { is_waggling: true }, 1.0 / 16.0)
  }

  // The watchers take their places only now, since it's the end of the run that counts.
  spots = [
    Vector { x: 29.9, y: -52.0 },
    Vector { x: -30.1, y: -52.0 },
    Vector { y: -133.9 },
    Vector { y: -134.1 },
    Vector { y: 29.9 },
    Vector { y: 30.1 },
  ]

  for index, spot in spots {
    game.swarm.lose_interest(100 + index)
    game.bees[100 + index].body.position = spot
  }

  game.dance(dancer, Steering {}, frame)
  expect game.swarm.minds[100..106].map(it => it != :undecided([]))
    == [true, false, true, false, true, false]
}

test "every dancer's run is read by where the sun is now" {
  var game = Game(endless_debate, 1)
  dancer = each(player, 1)

  // In 40 seconds the sun moves from 140° to due south.
  game.time = 40.0
  game.bees[dancer].body = Body { position: Vector {} }
  game.dance(dancer, Steering { is_waggling: true }, 1.0)
  game.bees[recruit].body.position = Vector {}
  game.dance(dancer, Steering {}, frame)
  expect game.swarm.minds[recruit] is :undecided([seen]) and seen.place == Place { north: -500 }
}

test "a bee flies once she has seen a run for each of her beads, and no sooner" {
  (beads, mean) = each((2, 350), (3, 400), (4, 450))
  var game = Game(levels[0], 1)
  game.bees[recruit].runs_wanted = beads
  for seen in 0..beads {
    expect game.is_home(recruit)
    game.tell(Place { east: 300 + 100 * seen })
    game.stand_still(frame)
  }

  expect game.swarm.minds[recruit] == :away(Place { east: mean })
}

test "a run that ends in the same instant as a bee's last doesn't lead her astray" {
  var game = Game(levels[0], 1)
  game.bees[recruit].runs_wanted = each(2, 3, 4)
  for _ in 0..game.bees[recruit].runs_wanted { game.tell(levels[0].oak) }
  game.tell(Place { east: -900 })
  game.stand_still(frame)
  expect game.swarm.minds[recruit] == :away(levels[0].oak)
}

test "a crowd has bees who want two, three and four runs" (seed: Int) {
  bees = Game(levels[0], seed).bees
  for wanted in [2, 3, 4] { expect bees.count(it => it.runs_wanted == wanted) >= 10 }
}

test "each site is found from 110 meters away, and not from 111" {
  hollow = endless_debate.hollows()[each(0..4)]
  (east, north, is_found) = each((66, -88, true), (-111, 0, false))
  var game = Game(endless_debate, 1)
  game.send_to(Place { east: hollow.place.east + east, north: hollow.place.north + north })
  expect (game.swarm.minds[recruit] == :supporting(hollow.site)) == is_found
  expect (game.swarm.minds[recruit] is :undecided(_)) == not is_found
}

test "the report counts the player's runs that point within 110 meters of the oak" {
  var game = Game(Level { ..levels[0], oak: Place { north: 760 }, quorum: 2 }, 1)
  game.bees[recruit].runs_wanted = 3
  for north in [650, 871, 760] { game.tell(Place { north }) }
  expect report_on(game) is none
  game.stand_still(7.0)
  expect report_on(game)
    == Report { choice: :oak, seconds: 6, runs: 3, true_runs: 2, dancers_stopped: 0, stars: 3 }
}

test "a recruit is counted as she lands, and the day stops at the quorum" {
  var game = Game(Level { ..levels[0], oak: Place { north: 760 }, quorum: 2 }, 1)
  game.send_to(Place { north: 760 })

  // It's 2.4 seconds each way, and 1.2 to search. She set out in the first frame.
  expect game.time.is_near(6.0 + frame, 1.5 * frame) and game.swarm.choice == some(:oak)

  ended_at = game.time
  game.advance(1.0, (_, _) => none)
  expect game.time == ended_at and game.swarm.support(:oak) == 2
}

// Her aim strays by some 130 meters a run, and no two sites are within 900 of each other.
test "a recruit dances three runs, and they point the way to the site that she found" {
  hollows = endless_debate.hollows()
  found = hollows[each(0..4)]
  var game = Game(endless_debate, 1), places = List<Place>()
  game.send_to(found.place)
  while game.bees[recruit].dancer is not none and game.time < 120.0 {
    before = copy game
    game.stand_still(frame)
    if finished_run(before, game, recruit) is some(run) { places.push(run.points_to()) }
  }

  expect places.size == 3
  expect hollows.min_by(it => it.place.offset().distance_to(average(places).offset())) == found
}

// Everyone near a run is noted here, apart from the swarm. The player is the only dancer, since
// nobody finds anything.
test "in a real crowd, each recruit flies to the average of the runs that she was near" {
  var game = Game(levels[0], each(1, 2)), before = copy game
  var noted = List.filled(game.bees.size, List<Place>()), flights = 0
  dance_for(edit game, Place { east: -600, north: -300 }, 30.0, now => {
    for number, mind in now.swarm.minds {
      // She may watch her last run and set out in the same frame.
      for performance in now.performances[before.performances.size..] {
        (run, position) = (performance.run, before.bees[number].body.position)
        if run.track.any(it => (it - position).length() <= run.reach) and before.is_home(number) {
          noted[number].push(run.points_to())
        }
      }

      if mind is :away(destination) and before.is_home(number) {
        runs = noted[number]
        expect destination.east == runs.sum(it => Int(it.east)) / runs.size
        expect destination.north == runs.sum(it => Int(it.north)) / runs.size
        flights += 1
      }

      if mind is not :undecided([_, ..]) { noted[number].clear() }
    }

    before = copy now
  })

  expect flights >= 20
}

test "a supporter of the oak loses interest after three minutes, but the player never does" {
  var game = Game(Level { ..levels[0], quorum: 200 }, 1)
  game.send_to(levels[0].oak)
  game.stand_still(179.9)
  expect game.swarm.minds[recruit] == :supporting(:oak)
  game.stand_still(0.2)
  expect game.swarm.minds[recruit] is :undecided(_)
  expect game.swarm.minds[player] == :supporting(:oak)
}

test "a rival's recruit loses interest sooner, and its scout never does" {
  set_time_limit(2m)
  (scout, site, seconds) =
    each((1, Site.chimney, 150.0), (2, Site.birdhouse, 140.0), (3, Site.barrel, 140.0))

  var game = Game(endless_debate, 1)
  game.send_to(game.place_of(site))
  game.stand_still(seconds - 0.1)
  expect game.swarm.minds[recruit] == :supporting(site)
  game.stand_still(0.2)
  expect game.swarm.minds[recruit] is :undecided(_)
  expect game.swarm.minds[scout] == :supporting(site)
}

test "the coach says that nobody watched a run, even one that pointed right at the oak" {
  var game = Game(levels[0], 1)
  (degrees, is_on_the_oak) = each((40.0, true), (220.0, false))
  game.bees[player].body.heading = degrees.to_radians()
  game.dance(player, Steering { is_waggling: true }, 1.4)
  for edit bee in game.bees[player + 1..] { bee.body.position = Vector { x: -250.0 } }
  game.dance(player, Steering {}, frame)
  expect game.performances.map(it => it.run.points_to() == levels[0].oak) == [is_on_the_oak]
  expect advice(game) == "No undecided bee was close enough to watch. Find a crowd."
}

test "in time, the drones knock a player who stands still off her line" {
  for (drones, is_turned) in [(0, false), (4, true)] {
    var game = Game(Level { ..levels[0], drones }, 1)
    game.advance(30.0, (_, _) => Steering {})
    expect (game.player_body().heading != 0.0) == is_turned
  }
}

test "watchers forget a lone run, and nobody flies" {
  var game = Game(levels[0], 1)
  game.advance(1.0, (_, _) => Steering { is_waggling: true })
  game.advance(attention_span - 0.1, (_, _) => Steering {})
  watchers = game.swarm.minds.count(it => it is :undecided([_]))
  expect watchers > 0 and game.performances.map(it => it.audience) == [watchers]
  game.advance(0.2, (_, _) => Steering {})
  expect game.swarm.minds[1..].all(it => it == :undecided([]))
}

test "dropping a run changes no bee's mind, then or later" (seed: Int) {
  set_time_limit(2m)
  var game = Game(levels[1], seed)
  dance_for(edit game, levels[1].oak, 16.0, _ => {})
  game.stand_still(frame)

  // She lets go of this run while it's still a twitch, so it says nothing in the other game either.
  game.advance(0.1, (_, _) => Steering { is_waggling: true })
  var uninterrupted = copy game
  game.abandon_run()
  expect game.player_run() is none
  for _ in 0..20 {
    expect game.swarm == uninterrupted.swarm
    game.stand_still(0.5)
    uninterrupted.stand_still(0.5)
  }
}

test "every hollow is on the map, and no spot is within reach of two" {
  hollows = levels[each(0..levels.size)].hollows()
  for index, hollow in hollows {
    expect hollow.place.meters() + F64(search_radius) < 1200.0
    for other in hollows[..index] {
      expect other.site != hollow.site
        and not other.place.is_within(2 * search_radius, hollow.place)
    }
  }
}
