import ./coach { advice }
import ./controls { Controls }
import ./helpers { dance_for, finished_run, frame }
import ./level { Rival, levels }
import ./place { average }
import ./report { Report, report_on }
import ./run { directions_to }
import ./site { search_radius }

// It has all four sites and a moving sun, but no drones, and it never ends.
const endless_debate = Level { ..levels[5], drones: 0, quorum: 200 }

// One of the bees who start the day undecided.
const recruit = 50

// Shows the recruit, and nobody else, a run that points to `place`.
fn Game.tell(edit self, place: Place) {
  (angle, seconds) = directions_to(place, 0.0)
  track = [@bees[recruit].body.position]
  @present(player, Run { danced_for: :oak, track, angle, seconds, sun: 0.0, reach: 0.0 })
}

fn Game.stand_still(edit self, seconds: F64) { @advance(seconds, (_, _) => Steering {}) }

// Sends the recruit to `place`, and plays on until the frame in which she lands.
fn Game.send_to(edit self, place: Place) {
  for _ in 0..@bees[recruit].runs_wanted { @tell(place) }
  @stand_still(frame)
  expect @swarm.minds[recruit] == :away(place)
  while not @is_home(recruit) { @stand_still(frame) }
}

test "the player, a rival and a recruit are each watched from within reach, and no farther" {
  var game = Game(endless_debate, 1)
  dancer = each(player, 1, recruit)
  if dancer == recruit { game.send_to(endless_debate.oak) }

  // With a reach of 30, she waggles from the middle to 104 units above it.
  game.bees[dancer].body = Body { position: Vector {} }
  if edit game.bees[dancer].dancer is some(it) { it.dance = Dance(it.dance.site, 30.0) }
  for _ in 0..16 {
    game.dance(dancer, Steering { is_waggling: true }, 1.0 / 16.0)
  }

  // The watchers take their places only now, since it's the end of the run that counts.
  spots = [
    Vector { x: 29.9, y: -52.0 },
    Vector { x: -30.1, y: -52.0 },
    Vector { y: -133.9 },
    Vector { y: -134.1 },
    Vector { y: 29.9 },
    Vector { y: 30.1 },
  ]

  for index, spot in spots {
    game.swarm.lose_interest(100 + index)
    game.bees[100 + index].body.position = spot
  }

  game.dance(dancer, Steering {}, frame)
  expect game.swarm.minds[100..106].map(it => it != :undecided([]))
    == [true, false, true, false, true, false]
}

test "every dancer's run is read by where the sun is now" {
  var game = Game(endless_debate, 1)
  dancer = each(player, 1)

  // In 40 seconds the sun moves from 140° to due south.
  game.time = 40.0
  game.bees[dancer].body = Body { position: Vector {} }
  game.dance(dancer, Steering { is_waggling: true }, 1.0)
  game.bees[recruit].body.position = Vector {}
  game.dance(dancer, Steering {}, frame)
  expect game.swarm.minds[recruit] is :undecided([seen]) and seen.place == Place { north: -500 }
}

test "a bee flies once she has seen a run for each of her beads, and no sooner" {
  (beads, mean) = each((2, 350), (3, 400), (4, 450))
  var game = Game(levels[0], 1)
  game.bees[recruit].runs_wanted = beads
  for seen in 0..beads {
    expect game.is_home(recruit)
    game.tell(Place { east: 300 + 100 * seen })
    game.stand_still(frame)
  }

  expect game.swarm.minds[recruit] == :away(Place { east: mean })
}

test "a run that ends in the same instant as a bee's last doesn't lead her astray" {
  var game = Game(levels[0], 1)
  game.bees[recruit].runs_wanted = each(2, 3, 4)
  for _ in 0..game.bees[recruit].runs_wanted { game.tell(levels[0].oak) }
  game.tell(Place { east: -900 })
  game.stand_still(frame)
  expect game.swarm.minds[recruit] == :away(levels[0].oak)
}

test "a crowd has bees who want two, three and four runs" (seed: Int) {
  bees = Game(levels[0], seed).bees
  for wanted in [2, 3, 4] { expect bees.count(it => it.runs_wanted == wanted) >= 10 }
}

test "each site is found from 110 meters away, and not from 111" {
  hollow = endless_debate.hollows()[each(0..4)]
  (east, north, is_found) = each((66, -88, true), (-111, 0, false))
  var game = Game(endless_debate, 1)
  game.send_to(Place { east: hollow.place.east + east, north: hollow.place.north + north })
  expect (game.swarm.minds[recruit] == :supporting(hollow.site)) == is_found
  expect (game.swarm.minds[recruit] is :undecided(_)) == not is_found
}

test "the report counts the player's runs that point within 110 meters of the oak" {
  var game = Game(Level { ..levels[0], oak: Place { north: 760 }, quorum: 2 }, 1)
  game.bees[recruit].runs_wanted = 3
  for north in [650, 871, 760] { game.tell(Place { north }) }
  expect report_on(game) is none
  game.stand_still(7.0)
  expect report_on(game)
    == Report { choice: :oak, seconds: 6, runs: 3, true_runs: 2, dancers_stopped: 0, stars: 3 }
}

test "a recruit is counted as she lands, and the day stops at the quorum" {
  var game = Game(Level { ..levels[0], oak: Place { north: 760 }, quorum: 2 }, 1)
  game.send_to(Place { north: 760 })

  // It's 2.4 seconds each way, and 1.2 to search. She set out in the first frame.
  expect game.time.is_near(6.0 + frame, 1.5 * frame) and game.swarm.choice == some(:oak)

  ended_at = game.time
  game.advance(1.0, (_, _) => none)
  expect game.time == ended_at and game.swarm.support(:oak) == 2
}

// Her aim strays by some 130 meters a run, and no two sites are within 900 of each other.
test "a recruit dances three runs, and they point the way to the site that she found" {
  hollows = endless_debate.hollows()
  found = hollows[each(0..4)]
  var game = Game(endless_debate, 1), places = List<Place>()
  game.send_to(found.place)
  while game.bees[recruit].dancer is not none and game.time < 120.0 {
    before = copy game
    game.stand_still(frame)
    if finished_run(before, game, recruit) is some(run) { places.push(run.points_to()) }
  }

  expect places.size == 3
  expect hollows.min_by(it => it.place.offset().distance_to(average(places).offset())) == found
}

// Everyone near a run is noted here, apart from the swarm. The player is the only dancer, since
// nobody finds anything.
test "in a real crowd, each recruit flies to the average of the runs that she was near" {
  var game = Game(levels[0], each(1, 2)), before = copy game
  var noted = List.filled(game.bees.size, List<Place>()), flights = 0
  dance_for(edit game, Place { east: -600, north: -300 }, 30.0, now => {
    for number, mind in now.swarm.minds {
      // She may watch her last run and set out in the same frame.
      for performance in now.performances[before.performances.size..] {
        (run, position) = (performance.run, before.bees[number].body.position)
        if run.track.any(it => (it - position).length() <= run.reach) and before.is_home(number) {
          noted[number].push(run.points_to())
        }
      }

      if mind is :away(destination) and before.is_home(number) {
        runs = noted[number]
        expect destination.east == runs.sum(it => Int(it.east)) / runs.size
        expect destination.north == runs.sum(it => Int(it.north)) / runs.size
        flights += 1
      }

      if mind is not :undecided([_, ..]) { noted[number].clear() }
    }

    before = copy now
  })

  expect flights >= 20
}

test "a supporter of the oak loses interest after three minutes, but the player never does" {
  var game = Game(Level { ..levels[0], quorum: 200 }, 1)
  game.send_to(levels[0].oak)
  game.stand_still(179.9)
  expect game.swarm.minds[recruit] == :supporting(:oak)
  game.stand_still(0.2)
  expect game.swarm.minds[recruit] is :undecided(_)
  expect game.swarm.minds[player] == :supporting(:oak)
}

test "a rival's recruit loses interest sooner, and its scout never does" {
  set_time_limit(2m)
  (scout, site, seconds) =
    each((1, Site.chimney, 150.0), (2, Site.birdhouse, 140.0), (3, Site.barrel, 140.0))

  var game = Game(endless_debate, 1)
  game.send_to(game.place_of(site))
  game.stand_still(seconds - 0.1)
  expect game.swarm.minds[recruit] == :supporting(site)
  game.stand_still(0.2)
  expect game.swarm.minds[recruit] is :undecided(_)
  expect game.swarm.minds[scout] == :supporting(site)
}

test "the coach says that nobody watched a run, even one that pointed right at the oak" {
  var game = Game(levels[0], 1)
  (degrees, is_on_the_oak) = each((40.0, true), (220.0, false))
  game.bees[player].body.heading = degrees.to_radians()
  game.dance(player, Steering { is_waggling: true }, 1.4)
  for edit bee in game.bees[player + 1..] { bee.body.position = Vector { x: -250.0 } }
  game.dance(player, Steering {}, frame)
  expect game.performances.map(it => it.run.points_to() == levels[0].oak) == [is_on_the_oak]
  expect advice(game) == "No undecided bee was close enough to watch. Find a crowd."
}

test "in time, the drones knock a player who stands still off her line" {
  for (drones, is_turned) in [(0, false), (4, true)] {
    var game = Game(Level { ..levels[0], drones }, 1)
    game.advance(30.0, (_, _) => Steering {})
    expect (game.player_body().heading != 0.0) == is_turned
  }
}

test "watchers forget a lone run, and nobody flies" {
  var game = Game(levels[0], 1)
  game.advance(1.0, (_, _) => Steering { is_waggling: true })
  game.advance(attention_span - 0.1, (_, _) => Steering {})
  watchers = game.swarm.minds.count(it => it is :undecided([_]))
  expect watchers > 0 and game.performances.map(it => it.audience) == [watchers]
  game.advance(0.2, (_, _) => Steering {})
  expect game.swarm.minds[1..].all(it => it == :undecided([]))
}

test "dropping a run changes no bee's mind, then or later" (seed: Int) {
  set_time_limit(2m)
  var game = Game(levels[1], seed)
  dance_for(edit game, levels[1].oak, 16.0, _ => {})
  game.stand_still(frame)

  // She lets go of this run while it's still a twitch, so it says nothing in the other game either.
  game.advance(0.1, (_, _) => Steering { is_waggling: true })
  var uninterrupted = copy game
  game.abandon_run()
  expect game.player_run() is none
  for _ in 0..20 {
    expect game.swarm == uninterrupted.swarm
    game.stand_still(0.5)
    uninterrupted.stand_still(0.5)
  }
}

test "every hollow is on the map, and no spot is within reach of two" {
  hollows = levels[each(0..levels.size)].hollows()
  for index, hollow in hollows {
    expect hollow.place.meters() + F64(search_radius) < 1200.0
    for other in hollows[..index] {
      expect other.site != hollow.site
        and not other.place.is_within(2 * search_radius, hollow.place)
    }
  }
}

// The stop signal is staged from here on.

const chimney_scout = 1

// The chimney is the only rival, and nothing but the bees themselves moves anyone.
const still_day = Level { ..levels[1], drones: 0, swell: 0.0 }

// Sends a bee to `place` at once. She's counted when she lands.
fn Game.launch(edit self, number: Size, place: Place) {
  (angle, seconds) = directions_to(place, 0.0)
  track = [@bees[number].body.position]
  for _ in 0..@bees[number].runs_wanted {
    @present(number, Run { danced_for: :oak, track, angle, seconds, sun: 0.0, reach: 0.0 })
  }

  @think(number)
}

// Makes a bee a dancing recruit of the site, with no time passing.
fn Game.enlist(edit self, number: Size, site: Site) {
  @launch(number, @place_of(site))
  @land(number)
  expect @swarm.minds[number] == :supporting(site)
}

// Puts a bee this far to the player's right.
fn Game.put(edit self, number: Size, distance: F64) {
  @bees[number].body.position = @player_body().position + Vector { x: distance }
}

// Has a bee waggle straight up for a second, with no time passing for the others.
fn Game.waggle(edit self, number: Size) {
  @bees[number].body.heading = 0.0
  for _ in 0..16 { @dance(number, Steering { is_waggling: true }, 1.0 / 16.0) }
}

fn Game.tallies(self) -> List<Int> { Site.all.map(site => @swarm.support(site)) }

fn Game.stopped(self) -> List<Size> { @signals.map(it => it.receiver) }

test "stopping a recruit takes her off the tally at once, and her watcher keeps her one bead" {
  (watcher, latecomer) = (100, 101)
  var game = Game(still_day, 1)
  for number in recruit..recruit + 28 { game.enlist(number, :chimney) }
  for number in recruit + 1..recruit + 28 { game.bees[number].stop_dancing() }
  game.launch(latecomer, game.place_of(:chimney))
  game.bees[latecomer].clock = flight.round_trip_seconds(game.place_of(:chimney)) - 0.1

  game.bees[watcher].runs_wanted = 3
  game.bees[watcher].body.position = Vector { x: 60.0, y: 5.0 }
  game.bees[recruit].body.position = Vector { x: 50.0, y: 104.0 }
  game.waggle(recruit)
  game.dance(recruit, Steering {}, frame)
  game.bees[recruit].body.position = Vector { x: 50.0, y: 104.0 }
  game.waggle(recruit)
  beads = copy game.swarm.minds[watcher]
  expect beads is :undecided([seen]) and seen.danced_for == :chimney
  expect game.tallies() == [1, 29, 0, 0] and game.bees[recruit].is_waggling()

  game.give_signal()
  expect game.tallies() == [1, 28, 0, 0]
  expect game.swarm.minds[recruit] == :undecided([]) and game.bees[recruit].dancer is none
  expect game.swarm.minds[watcher] == beads

  game.stand_still(0.2)
  expect game.tallies() == [1, 29, 0, 0] and game.swarm.choice is none
  expect game.swarm.minds[watcher] == beads
}

test "anyone may recruit a stopped recruit again, and she dances at once" {
  site = each(Site.oak, :chimney)
  var game = Game(still_day, 1)
  game.enlist(recruit, :chimney)
  game.put(recruit, 50.0)
  game.give_signal()
  game.enlist(recruit, site)
  expect game.stopped() == [recruit] and signal.dancing_for(game, recruit) == site
}

test "the signal passes over all but a rival's dancers, and a press that's too soon isn't saved" {
  (undecided, oak_dancer, resting) = (60, 61, 62)
  var game = Game(still_day, 1)
  game.enlist(oak_dancer, :oak)
  game.enlist(resting, :chimney)
  game.bees[resting].stop_dancing()
  game.enlist(recruit, :chimney)
  in_order = [undecided, oak_dancer, resting, chimney_scout, recruit]
  for index, number in in_order { game.put(number, 30.0 + 10.0 * F64(index)) }
  expect signal.target(game, player) == chimney_scout
  game.give_signal()
  expect signal.is_silenced(game, chimney_scout) and game.tallies() == [2, 3, 0, 0]

  for seconds in [1.0, 0.99] {
    game.stand_still(seconds)
    game.put(recruit, 70.0)
    expect signal.target(game, player) is none and signal.wait_left(game) is not none
    game.give_signal()
  }

  game.stand_still(0.02)
  expect game.stopped() == [chimney_scout] and signal.wait_left(game) is none
  for index, number in in_order { game.put(number, 30.0 + 10.0 * F64(index)) }
  game.give_signal()
  expect game.stopped() == [chimney_scout, recruit] and game.tallies() == [2, 2, 0, 0]
}

test "of two who are equally near, the signal goes to the one with the lower number" {
  var game = Game(still_day, 1)
  for number in [recruit, recruit + 1] { game.enlist(number, :chimney) }
  side = each(-1.0, 1.0)
  game.put(recruit, 40.0 * side)
  game.put(recruit + 1, -40.0 * side)
  expect signal.target(game, player) == recruit
  game.put(recruit + 1, -39.9 * side)
  expect signal.target(game, player) == recruit + 1
}

test "the signal reaches 72 units and no farther, and a press that misses costs nothing" {
  var game = Game(still_day, 1)
  game.put(chimney_scout, 72.01)
  expect signal.target(game, player) is none
  game.give_signal()
  game.stand_still(0.5)
  expect game.stopped() == []

  game.put(chimney_scout, 71.99)
  expect signal.target(game, player) == chimney_scout
  game.give_signal()
  expect game.stopped() == [chimney_scout]
}

test "a silenced scout's run is never watched, and she dances afresh after ten seconds" {
  var game = Game(still_day, 1)
  while game.bees[chimney_scout].dancer?.dance.flair() != some(2) { game.stand_still(frame) }
  game.stand_still(1.0)
  expect game.bees[chimney_scout].is_waggling()
  game.bees[player].body.position = game.bees[chimney_scout].body.position
  game.give_signal()
  game.bees[player].body.position = Vector {}

  // With nobody else dancing, no bead can be filled and no crowd can be drawn.
  for number in 2..game.bees.size { game.swarm.lose_interest(number) }
  for number in 2..game.bees.size { game.bees[number].stop_dancing() }
  for frames in 1..600 {
    game.stand_still(frame)
    left = signal.silence_left(game, chimney_scout) else panic("she's free after {frames} frames")
    expect left.is_near(10.0 - F64(frames) * frame, 1e-6)
    expect not game.bees[chimney_scout].is_waggling() and game.attraction() is none
  }

  expect game.swarm.minds[2..].all(it => it == :undecided([])) and game.tallies() == [1, 1, 0, 0]
  game.stand_still(2.0 * frame)
  expect signal.dancing_for(game, chimney_scout) == some(:chimney)

  while game.swarm.minds[2..].all(it => it == :undecided([])) { game.stand_still(frame) }
  expect game.bees[chimney_scout].dancer?.dance.flair() == 0
  expect game.swarm.minds.any(mind => {
    mind is :undecided([seen]) and seen.place.is_within(200, game.place_of(:chimney))
  })
}

test "the player can't signal as she waggles, and signaling as she loops back costs no flair" {
  var game = Game(still_day, 1)
  while game.player_dance().flair() < 2 { game.advance(frame, (_, _) => none) }
  game.put(chimney_scout, 50.0)
  game.give_signal()
  expect game.stopped() == [] and game.player_dance().is_waggling()

  while game.player_dance().is_waggling() { game.advance(frame, (_, _) => none) }
  expect game.stopped() == []
  game.put(chimney_scout, 50.0)
  dance = game.player_dance()
  game.give_signal()
  expect game.stopped() == [chimney_scout] and game.player_dance() == dance
}

test "nobody is stopped once the swarm has chosen" {
  var game = Game(Level { ..still_day, quorum: 3 }, 1)
  for number in [recruit, recruit + 1] { game.enlist(number, :chimney) }
  game.put(each(recruit, chimney_scout), 40.0)
  game.give_signal()
  expect game.stopped() == [] and game.swarm.choice == some(:chimney)
}

// Its scouts hunt from the start. The chimney's comes first, and then the barrel's.
const day_of_hunts = Level {
  ..levels[3],
  rivals: levels[3].rivals.map(it => Rival { ..it, hunts_from: 0.0 }),
  drones: 0,
  swell: 0.0,
}

const barrel_scout = 2

fn Game.is_warning(self, scout: Size) -> Bool { hunt.stage_of(self, scout) is :warning(_) }

fn Game.set_hunt(edit self, scout: Size, stage: hunt.Hunt) {
  if edit @bees[scout].dancer is some(dancer) { dancer.set_hunt_stage(stage) }
}

// The chimney's scout has come up to the player, who has danced one run, and has just begun to
// warn.
fn at_a_warning() -> Game {
  var game = Game(day_of_hunts, 1)
  game.set_hunt(barrel_scout, :peaceful)
  game.waggle(player)
  game.dance(player, Steering {}, frame)
  while not game.is_warning(chimney_scout) and game.time < 5.0 { game.stand_still(frame) }
  expect game.is_warning(chimney_scout)
  game
}

// Brings a scout's warning to its end, with everyone just where they are.
fn Game.end_warning(edit self, scout: Size) {
  @set_hunt(scout, :warning(@time - 1.001))
  @hunt(scout)
}

test "after a second's warning, the player's run is dropped and she's silenced for three" {
  var game = at_a_warning()
  game.bees[player].body.heading =
    (game.bees[chimney_scout].body.position - game.player_body().position).angle()
  game.advance(0.99, (_, _) => Steering { is_waggling: true })
  expect game.is_warning(chimney_scout) and game.bees[player].is_waggling()
  minds = copy game.swarm.minds
  game.advance(frame, (_, _) => Steering { is_waggling: true })
  expect game.stopped() == [player] and not game.is_warning(chimney_scout)

  // She walks, and tries to waggle and to signal, right up to the end.
  start = game.player_body().position
  for frames in 1..180 {
    game.advance(frame, (_, _) => Steering { pace: 0.2, is_waggling: frames % 60 < 40 })
    expect not game.bees[player].is_waggling()
    expect signal.wait_left(game) is some(left) and left.is_near(3.0 - F64(frames) * frame, 1e-6)
    var pressed = copy game
    pressed.put(chimney_scout, 40.0)
    pressed.give_signal()
    expect pressed.stopped() == [player]
  }

  expect game.player_body().position.distance_to(start) > 100.0
  expect game.performances.size == 1 and game.swarm.support(:oak) == 1
  for number, mind in game.swarm.minds {
    if mind is :undecided(seen) and minds[number] is :undecided(earlier) {
      expect seen.count(it => it.danced_for == :oak) == earlier.count(it => it.danced_for == :oak)
    }
  }

  game.stand_still(2.0 * frame)
  expect signal.wait_left(game) is none
  game.advance(frame, (_, _) => Steering { is_waggling: true })
  expect game.bees[player].is_waggling()
}

test "the player escapes a warning by stepping away, or by signaling first" {
  var game = at_a_warning()
  game.stand_still(0.4)
  away = (game.player_body().position - game.bees[chimney_scout].body.position).angle()
  signals_first = each(false, true)
  if signals_first { game.give_signal() }
  game.bees[player].body.heading = away
  game.advance(0.7, (_, _) => Steering { pace: if signals_first { 0.0 } else { 1.0 } })
  expect not game.is_warning(chimney_scout)
  expect game.stopped() == if signals_first { [chimney_scout] } else { [] }
}

test "a rival's signal reaches 72 units and no farther" {
  (distance, is_stopped) = each((71.99, true), (72.01, false))
  var game = at_a_warning()
  game.put(chimney_scout, distance)
  game.end_warning(chimney_scout)
  expect signal.is_silenced(game, player) == is_stopped
}

test "a rival stops the player if she can, or else the oak's nearest recruit, and nobody else" {
  (barrel_recruit, resting, farther) = (60, 61, 40)
  var game = at_a_warning()
  for number in [recruit, resting, farther] { game.enlist(number, :oak) }
  game.enlist(barrel_recruit, :barrel)
  game.bees[resting].stop_dancing()
  (distance, stopped, oak_support) = each((70.0, player, 4), (80.0, recruit, 3))
  in_order = [chimney_scout, barrel_scout, barrel_recruit, resting, recruit, farther]
  for index, number in in_order { game.put(number, distance + 10.0 * F64(index)) }
  game.end_warning(chimney_scout)
  expect game.stopped() == [stopped] and game.tallies() == [oak_support, 1, 0, 2]
}

test "no rival silences the player again until eight seconds after she was stopped" {
  (seconds, stopped) = each((2.0, 1), (7.99, 1), (8.01, 2))
  var game = at_a_warning()
  game.end_warning(chimney_scout)
  game.set_hunt(chimney_scout, :peaceful)
  game.stand_still(seconds)
  game.dance(barrel_scout, Steering {}, frame)
  game.put(barrel_scout, 40.0)
  game.end_warning(barrel_scout)
  expect game.stopped().count(it => it == player) == stopped
}

test "a silenced rival neither warns nor signals, and dances before she hunts again" {
  var game = at_a_warning(), has_waggled = false
  game.give_signal()
  stopped_at = game.time
  while not game.is_warning(chimney_scout) and game.time < 30.0 {
    game.stand_still(frame)
    has_waggled = has_waggled or game.bees[chimney_scout].is_waggling()
  }

  expect game.is_warning(chimney_scout) and game.time > stopped_at + 10.0 and has_waggled
  expect game.stopped() == [chimney_scout]
}

test "a waggle that's held through a silence has to be pressed again, and she walks meanwhile" {
  var game = at_a_warning(), controls = Controls()
  controls.point_at(:mouse, Vector { y: 250.0 })
  controls.hold(:mouse, :waggle)
  game.end_warning(chimney_scout)
  for (spot, frames) in [(Vector { y: 200.0 }, 170), (Vector { x: -200.0 }, 130)] {
    controls.point_at(:mouse, spot)
    for _ in 0..frames {
      game.play_by(edit controls)
      expect not game.bees[player].is_waggling()
    }

    expect game.player_body().position.distance_to(spot) < 20.0
  }

  controls.let_go(:mouse)
  game.play_by(edit controls)
  controls.hold(:mouse, :waggle)
  for _ in 0..30 { game.play_by(edit controls) }
  expect game.bees[player].is_waggling()
}

fn Game.play_by(edit self, edit controls: Controls) {
  is_hushed = @is_player_hushed()
  @advance(frame, (body, step) => controls.steer(body, step, is_hushed: is_hushed))
}

test "the report counts the signals that the player landed, and not her misses or her rivals'" {
  var game = at_a_warning()
  game.enlist(recruit, :barrel)
  game.put(recruit, 20.0)
  for _ in 0..2 { game.give_signal() }
  game.end_warning(chimney_scout)
  game.stand_still(3.1)
  game.put(chimney_scout, 20.0)
  game.give_signal()
  for number in 60..89 { game.enlist(number, :oak) }
  expect game.stopped() == [recruit, player, chimney_scout]
  expect report_on(game)?.dancers_stopped == 2
}

test "the coach suggests the signal while it's ready and a rival dances near the player's watchers" {
  (loop_back, suggestion) = ("Loop back to the start.", "Signal the rival near your watchers!")
  var game = Game(still_day, 1)
  game.put(100, 150.0)
  game.put(recruit, 40.0)
  game.tell(still_day.oak)
  game.enlist(100, :oak)
  game.put(100, 60.0)
  game.put(chimney_scout, 91.0)
  expect advice(game) == "Right on the oak! {loop_back}"
  game.put(chimney_scout, 89.0)
  expect advice(game) == "Right on the oak! {suggestion}"

  game.enlist(101, :chimney)
  game.put(101, -30.0)
  game.give_signal()
  expect game.stopped() == [101] and advice(game) == "Right on the oak! {loop_back}"
}

test "the coach warns of a rival's signal, and says why the player then can't waggle" {
  var game = at_a_warning()
  expect advice(game) == "She's about to stop you! Step away, or signal first."
  game.advance(frame, (_, _) => Steering { is_waggling: true })
  expect advice(game) == "She's about to stop you! Let go, and step away or signal."
  game.end_warning(chimney_scout)
  expect advice(game) == "A rival has stopped you. You can walk, but can't waggle or signal yet."
  game.advance(3.1, (_, _) => Steering { is_waggling: true })
  expect advice(game) == "Your silence is over. Let go, and press again to waggle."
  game.stand_still(frame)
  expect advice(game).starts_with("Missed")
}

// Short days are staged from here on.

// Enlists bees who haven't been, until the site has this many supporters.
fn Game.raise(edit self, site: Site, tally: Int) {
  while @swarm.support(site) < tally {
    number = @swarm.minds.find(:undecided([])) else panic("nobody is left to enlist")
    @enlist(number, site)
  }
}

test "a short day takes 10 supporters on day 1 and 15 on the others, and a full one 20 and 30" {
  day = each(0..levels.size)
  is_short = each(true, false)
  var game = Game(levels[day], 1)
  game.set_short(true)
  game.set_short(is_short)
  needed = (if day == 0 { 10 } else { 15 }) * if is_short { 1 } else { 2 }
  game.raise(:oak, needed - 1)
  expect game.swarm.quorum == needed and game.swarm.choice is none
  game.raise(:oak, needed)
  expect game.swarm.choice == some(:oak)
}

test "a day that's made short carries on with the same clock, beads, flights and silences" {
  var game = Game(still_day, 1)
  game.time = 17.0
  game.put(chimney_scout, 50.0)
  game.give_signal()
  game.stand_still(3.0)
  game.raise(:oak, 6)
  game.raise(:chimney, 3)
  places = [still_day.oak, still_day.oak, game.place_of(:chimney), Place { north: 900 }]
  for index, place in places { game.launch(100 + index, place) }
  game.tell(still_day.oak)

  var full = copy game
  game.set_short(true)
  expect game.swarm.quorum == 15 and game.tallies() == [6, 3, 0, 0]
  expect game.time.is_near(20.0, 1e-6) and game.swarm.minds[recruit] is :undecided([_])
  expect game.swarm.minds[100..104] == places.map(it => Mind.away(it))
  for (seconds, is_silent) in [(0.0, true), (6.9, true), (0.2, false)] {
    game.stand_still(seconds)
    full.stand_still(seconds)
    expect signal.is_silenced(game, chimney_scout) == is_silent
    expect game.time == full.time and game.swarm.minds == full.swarm.minds
    expect game.bees == full.bees
  }
}

test "a day can be made short until any home has had 15 supporters, and no later" {
  (oak, chimney, is_in_time) =
    each((14, 14, true), (15, 1, false), (1, 15, false), (16, 22, false), (18, 18, false))

  var game = Game(still_day, 1)
  game.raise(:oak, oak)
  game.raise(:chimney, chimney)
  expect game.may_set_short(true) == is_in_time
  game.set_short(true)
  expect game.is_short == is_in_time and game.swarm.quorum == if is_in_time { 15 } else { 30 }
  expect game.swarm.choice is none and game.tallies() == [oak, chimney, 0, 0]
}

test "a home that has had 15 supporters and lost one was still the first to have them" {
  var game = Game(still_day, 1)
  game.enlist(recruit, :chimney)
  game.raise(:chimney, 15)
  game.put(recruit, 1.0)
  game.give_signal()
  game.set_short(true)
  game.raise(:oak, 15)
  expect game.tallies() == [15, 14, 0, 0] and not game.is_short and game.swarm.choice is none
}

test "a short day can't be made full once the swarm has chosen" {
  var game = Game(still_day, 1)
  game.set_short(true)
  game.raise(:oak, 15)
  game.set_short(false)
  expect game.is_short and game.swarm.quorum == 15 and game.swarm.choice == some(:oak)
}

test "a day that's made full again goes on past 15, and earns its stars" {
  var game = Game(levels[2], 1)
  game.set_short(true)
  game.raise(:oak, 12)
  game.raise(:birdhouse, 5)
  game.set_short(false)
  game.raise(:oak, 29)
  expect report_on(game) is none
  game.time = 44.0
  game.raise(:oak, 30)
  expect report_on(game)
    is some(Report { choice: :oak, seconds: 44, stars: 3, is_short: false, .. })
}

test "a short day earns no stars, however quickly it's won" {
  var game = Game(levels[1], 1)
  game.time = 25.0
  game.set_short(true)
  game.raise(:oak, 15)
  expect report_on(game) is some(Report { choice: :oak, seconds: 25, stars: 0, is_short: true, .. })
}
