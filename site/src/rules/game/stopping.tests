// Stages each rule of the stop signal at its edge: first the player's, and then her rivals'.
import ../coach { advice }
import ../controls { Controls }
import ../helpers { frame, play_frame_by }
import ../level { Rival, levels }
import ../report { report_on }

// Its scouts hunt from the start. The chimney's comes first, and then the barrel's.
const day_of_hunts = Level {
  ..levels[3],
  rivals: levels[3].rivals.map(it => Rival { ..it, hunts_from: 0.0 }),
  drones: 0,
  swell: 0.0,
}

const barrel_scout = 2

// Has a bee waggle straight up for a second, with no time passing for the others.
fn Game.waggle(edit self, number: Size) {
  @bees[number].body.heading = 0.0
  for _ in 0..16 { @dance(number, Steering { is_waggling: true }, 1.0 / 16.0) }
}

// Each bee whom a signal has stopped today, in order.
fn Game.stopped(self) -> List<Size> { @signals.map(it => it.receiver) }

fn Game.is_warning(self, scout: Size) -> Bool { hunt.stage_of(self, scout) is :warning(_) }

fn Game.set_hunt(edit self, scout: Size, stage: hunt.Hunt) {
  if edit @bees[scout].dancer is some(dancer) { dancer.set_hunt_stage(stage) }
}

// The chimney's scout has come up to the player, who has danced one run, and has just begun to
// warn.
fn at_a_warning() -> Game {
  var game = Game(day_of_hunts, 1)
  game.set_hunt(barrel_scout, :peaceful)
  game.waggle(player)
  game.dance(player, Steering {}, frame)
  while not game.is_warning(chimney_scout) and game.time < 5.0 { game.stand_still(frame) }
  expect game.is_warning(chimney_scout)
  game
}

// Brings a scout's warning to its end, with everyone just where they are.
fn Game.end_warning(edit self, scout: Size) {
  @set_hunt(scout, :warning(@time - 1.001))
  @hunt(scout)
}

test "stopping a recruit takes her off the tally at once, and her watcher keeps her one bead" {
  (watcher, latecomer) = (100, 101)
  var game = Game(still_day, 1)
  for number in recruit..recruit + 28 { game.enlist(number, :chimney) }
  for number in recruit + 1..recruit + 28 { game.bees[number].stop_dancing() }
  game.launch(latecomer, game.place_of(:chimney))
  game.bees[latecomer].clock = flight.round_trip_seconds(game.place_of(:chimney)) - 0.1

  game.bees[watcher].runs_wanted = 3
  game.bees[watcher].body.position = Vector { x: 60.0, y: 5.0 }
  game.bees[recruit].body.position = Vector { x: 50.0, y: 104.0 }
  game.waggle(recruit)
  game.dance(recruit, Steering {}, frame)
  game.bees[recruit].body.position = Vector { x: 50.0, y: 104.0 }
  game.waggle(recruit)
  beads = copy game.swarm.minds[watcher]
  expect beads is :undecided([seen]) and seen.danced_for == :chimney
  expect game.tallies() == [1, 29, 0, 0] and game.bees[recruit].is_waggling()

  game.give_signal()
  expect game.tallies() == [1, 28, 0, 0]
  expect game.swarm.minds[recruit] == :undecided([]) and game.bees[recruit].dancer is none
  expect game.swarm.minds[watcher] == beads

  game.stand_still(0.2)
  expect game.tallies() == [1, 29, 0, 0] and game.swarm.choice is none
  expect game.swarm.minds[watcher] == beads
}

test "anyone may recruit a stopped recruit again, and she dances at once" {
  site = each(Site.oak, :chimney)
  var game = Game(still_day, 1)
  game.enlist(recruit, :chimney)
  game.put(recruit, 50.0)
  game.give_signal()
  game.enlist(recruit, site)
  expect game.stopped() == [recruit] and signal.dancing_for(game, recruit) == site
}

test "the signal passes over all but a rival's dancers, and a press that's too soon isn't saved" {
  (undecided, oak_dancer, resting) = (60, 61, 62)
  var game = Game(still_day, 1)
  game.enlist(oak_dancer, :oak)
  game.enlist(resting, :chimney)
  game.bees[resting].stop_dancing()
  game.enlist(recruit, :chimney)
  in_order = [undecided, oak_dancer, resting, chimney_scout, recruit]
  for index, number in in_order { game.put(number, 30.0 + 10.0 * F64(index)) }
  expect signal.target(game, player) == chimney_scout
  game.give_signal()
  expect signal.is_silenced(game, chimney_scout) and game.tallies() == [2, 3, 0, 0]

  for seconds in [1.0, 0.99] {
    game.stand_still(seconds)
    game.put(recruit, 70.0)
    expect signal.target(game, player) is none and signal.wait_left(game) is not none
    game.give_signal()
  }

  game.stand_still(0.02)
  expect game.stopped() == [chimney_scout] and signal.wait_left(game) is none
  for index, number in in_order { game.put(number, 30.0 + 10.0 * F64(index)) }
  game.give_signal()
  expect game.stopped() == [chimney_scout, recruit] and game.tallies() == [2, 2, 0, 0]
}

test "of two who are equally near, the signal goes to the one with the lower number" {
  var game = Game(still_day, 1)
  for number in [recruit, recruit + 1] { game.enlist(number, :chimney) }
  side = each(-1.0, 1.0)
  game.put(recruit, 40.0 * side)
  game.put(recruit + 1, -40.0 * side)
  expect signal.target(game, player) == recruit
  game.put(recruit + 1, -39.9 * side)
  expect signal.target(game, player) == recruit + 1
}

test "the signal reaches 72 units and no farther, and a press that misses costs nothing" {
  var game = Game(still_day, 1)
  game.put(chimney_scout, 72.01)
  expect signal.target(game, player) is none
  game.give_signal()
  game.stand_still(0.5)
  expect game.stopped() == []

  game.put(chimney_scout, 71.99)
  expect signal.target(game, player) == chimney_scout
  game.give_signal()
  expect game.stopped() == [chimney_scout]
}

test "a silenced scout's run is never watched, and she dances afresh after ten seconds" {
  var game = Game(still_day, 1)
  while game.bees[chimney_scout].dancer?.dance.flair() != some(2) { game.stand_still(frame) }
  game.stand_still(1.0)
  expect game.bees[chimney_scout].is_waggling()
  game.bees[player].body.position = game.bees[chimney_scout].body.position
  game.give_signal()
  game.bees[player].body.position = Vector {}

  // With nobody else dancing, no bead can be filled and no crowd can be drawn.
  for number in 2..game.bees.size { game.swarm.lose_interest(number) }
  for number in 2..game.bees.size { game.bees[number].stop_dancing() }
  for frames in 1..600 {
    game.stand_still(frame)
    left = signal.silence_left(game, chimney_scout) else panic("she's free after {frames} frames")
    expect left.is_near(10.0 - F64(frames) * frame, 1e-6)
    expect not game.bees[chimney_scout].is_waggling() and game.attraction() is none
  }

  expect game.swarm.minds[2..].all(it => it == :undecided([])) and game.tallies() == [1, 1, 0, 0]
  game.stand_still(2.0 * frame)
  expect signal.dancing_for(game, chimney_scout) == some(:chimney)

  while game.swarm.minds[2..].all(it => it == :undecided([])) { game.stand_still(frame) }
  expect game.bees[chimney_scout].dancer?.dance.flair() == 0
  expect game.swarm.minds.any(mind => {
    mind is :undecided([seen]) and seen.place.is_within(200, game.place_of(:chimney))
  })
}

test "the player can't signal as she waggles, and signaling as she loops back costs no flair" {
  var game = Game(still_day, 1)
  while game.player_dance().flair() < 2 { game.advance(frame, (_, _) => none) }
  game.put(chimney_scout, 50.0)
  game.give_signal()
  expect game.stopped() == [] and game.player_dance().is_waggling()

  while game.player_dance().is_waggling() { game.advance(frame, (_, _) => none) }
  expect game.stopped() == []
  game.put(chimney_scout, 50.0)
  dance = game.player_dance()
  game.give_signal()
  expect game.stopped() == [chimney_scout] and game.player_dance() == dance
}

test "nobody is stopped once the swarm has chosen" {
  var game = Game(Level { ..still_day, quorum: 3 }, 1)
  for number in [recruit, recruit + 1] { game.enlist(number, :chimney) }
  game.put(each(recruit, chimney_scout), 40.0)
  game.give_signal()
  expect game.stopped() == [] and game.swarm.choice == some(:chimney)
}

test "after a second's warning, the player's run is dropped and she's silenced for three" {
  var game = at_a_warning()
  game.bees[player].body.heading =
    (game.bees[chimney_scout].body.position - game.player_body().position).angle()
  game.advance(0.99, (_, _) => Steering { is_waggling: true })
  expect game.is_warning(chimney_scout) and game.bees[player].is_waggling()
  minds = copy game.swarm.minds
  game.advance(frame, (_, _) => Steering { is_waggling: true })
  expect game.stopped() == [player] and not game.is_warning(chimney_scout)

  // She walks, and tries to waggle and to signal, right up to the end.
  start = game.player_body().position
  for frames in 1..180 {
    game.advance(frame, (_, _) => Steering { pace: 0.2, is_waggling: frames % 60 < 40 })
    expect not game.bees[player].is_waggling()
    expect signal.wait_left(game) is some(left) and left.is_near(3.0 - F64(frames) * frame, 1e-6)
    var pressed = copy game
    pressed.put(chimney_scout, 40.0)
    pressed.give_signal()
    expect pressed.stopped() == [player]
  }

  expect game.player_body().position.distance_to(start) > 100.0
  expect game.performances.size == 1 and game.swarm.support(:oak) == 1
  for number, mind in game.swarm.minds {
    if mind is :undecided(seen) and minds[number] is :undecided(earlier) {
      expect seen.count(it => it.danced_for == :oak) == earlier.count(it => it.danced_for == :oak)
    }
  }

  game.stand_still(2.0 * frame)
  expect signal.wait_left(game) is none
  game.advance(frame, (_, _) => Steering { is_waggling: true })
  expect game.bees[player].is_waggling()
}

test "the player escapes a warning by stepping away, or by signaling first" {
  var game = at_a_warning()
  game.stand_still(0.4)
  away = (game.player_body().position - game.bees[chimney_scout].body.position).angle()
  signals_first = each(false, true)
  if signals_first { game.give_signal() }
  game.bees[player].body.heading = away
  game.advance(0.7, (_, _) => Steering { pace: if signals_first { 0.0 } else { 1.0 } })
  expect not game.is_warning(chimney_scout)
  expect game.stopped() == if signals_first { [chimney_scout] } else { [] }
}

test "a rival's signal reaches 72 units and no farther" {
  (distance, is_stopped) = each((71.99, true), (72.01, false))
  var game = at_a_warning()
  game.put(chimney_scout, distance)
  game.end_warning(chimney_scout)
  expect signal.is_silenced(game, player) == is_stopped
}

test "a rival stops the player if she can, or else the oak's nearest recruit, and nobody else" {
  (barrel_recruit, resting, farther) = (60, 61, 40)
  var game = at_a_warning()
  for number in [recruit, resting, farther] { game.enlist(number, :oak) }
  game.enlist(barrel_recruit, :barrel)
  game.bees[resting].stop_dancing()
  (distance, stopped, oak_support) = each((70.0, player, 4), (80.0, recruit, 3))
  in_order = [chimney_scout, barrel_scout, barrel_recruit, resting, recruit, farther]
  for index, number in in_order { game.put(number, distance + 10.0 * F64(index)) }
  game.end_warning(chimney_scout)
  expect game.stopped() == [stopped] and game.tallies() == [oak_support, 1, 0, 2]
}

test "no rival silences the player again until eight seconds after she was stopped" {
  (seconds, stopped) = each((2.0, 1), (7.99, 1), (8.01, 2))
  var game = at_a_warning()
  game.end_warning(chimney_scout)
  game.set_hunt(chimney_scout, :peaceful)
  game.stand_still(seconds)
  game.dance(barrel_scout, Steering {}, frame)
  game.put(barrel_scout, 40.0)
  game.end_warning(barrel_scout)
  expect game.stopped().count(it => it == player) == stopped
}

test "a silenced rival neither warns nor signals, and dances before she hunts again" {
  var game = at_a_warning(), has_waggled = false
  game.give_signal()
  stopped_at = game.time
  while not game.is_warning(chimney_scout) and game.time < 30.0 {
    game.stand_still(frame)
    has_waggled = has_waggled or game.bees[chimney_scout].is_waggling()
  }

  expect game.is_warning(chimney_scout) and game.time > stopped_at + 10.0 and has_waggled
  expect game.stopped() == [chimney_scout]
}

test "a waggle that's held through a silence has to be pressed again, and she walks meanwhile" {
  var game = at_a_warning(), controls = Controls()
  controls.point_at(:mouse, Vector { y: 250.0 })
  controls.hold(:mouse, :waggle)
  game.end_warning(chimney_scout)
  for (spot, frames) in [(Vector { y: 200.0 }, 170), (Vector { x: -200.0 }, 130)] {
    controls.point_at(:mouse, spot)
    for _ in 0..frames {
      play_frame_by(edit game, edit controls)
      expect not game.bees[player].is_waggling()
    }

    expect game.player_body().position.distance_to(spot) < 20.0
  }

  controls.let_go(:mouse)
  play_frame_by(edit game, edit controls)
  controls.hold(:mouse, :waggle)
  for _ in 0..30 { play_frame_by(edit game, edit controls) }
  expect game.bees[player].is_waggling()
}

test "the report counts the signals that the player landed, and not her misses or her rivals'" {
  var game = at_a_warning()
  game.enlist(recruit, :barrel)
  game.put(recruit, 20.0)
  for _ in 0..2 { game.give_signal() }
  game.end_warning(chimney_scout)
  game.stand_still(3.1)
  game.put(chimney_scout, 20.0)
  game.give_signal()
  for number in 60..89 { game.enlist(number, :oak) }
  expect game.stopped() == [recruit, player, chimney_scout]
  expect report_on(game)?.dancers_stopped == 2
}

test "the coach suggests the signal while it's ready and a rival dances near the player's watchers" {
  (loop_back, suggestion) = ("Loop back to the start.", "Signal the rival near your watchers!")
  var game = Game(still_day, 1)
  game.put(100, 150.0)
  game.put(recruit, 40.0)
  game.tell(still_day.oak)
  game.enlist(100, :oak)
  game.put(100, 60.0)
  game.put(chimney_scout, 91.0)
  expect advice(game) == "Right on the oak! {loop_back}"
  game.put(chimney_scout, 89.0)
  expect advice(game) == "Right on the oak! {suggestion}"

  game.enlist(101, :chimney)
  game.put(101, -30.0)
  game.give_signal()
  expect game.stopped() == [101] and advice(game) == "Right on the oak! {loop_back}"
}

test "the coach warns of a rival's signal, and says why the player then can't waggle" {
  var game = at_a_warning()
  expect advice(game) == "She's about to stop you! Step away, or signal first."
  game.advance(frame, (_, _) => Steering { is_waggling: true })
  expect advice(game) == "She's about to stop you! Let go, and step away or signal."
  game.end_warning(chimney_scout)
  expect advice(game) == "A rival has stopped you. You can walk, but can't waggle or signal yet."
  game.advance(3.1, (_, _) => Steering { is_waggling: true })
  expect advice(game) == "Your silence is over. Let go, and press again to waggle."
  game.stand_still(frame)
  expect advice(game).starts_with("Missed")
}
