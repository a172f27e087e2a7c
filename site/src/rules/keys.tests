// Whole days that are played by the keys alone.
import math { pi }
import ./body { Body }
import ./controls { Controls, Input }
import ./dance { waggling }
import ./figure { Side }
import ./game { Game, player }
import ./helpers { play_frame_by }
import ./level { Level, levels }
import ./report { Report, report_on }
import ./run { directions_to }
import ./signal
import ./vector { Vector, turn_between }

type Leg = swinging_out | coming_round | lining_up | waggling

// One who chases scouts also signals whoever else is marked.
type Tactic = never_signals | chases_scouts

// A player who looks at the screen ten times a second, and only then changes her keys.
data Typist {
  tactic: Tactic,
  controls: Controls = Controls(),
  leg: Leg = :lining_up,
  side: Side = :right,
  // Where her latest run began.
  start: Vector = Vector {},
}

fn Typist.set(edit self, code: Str, input: Input, is_down: Bool) {
  if is_down { @controls.hold(:key(code), input) } else { @controls.let_go(:key(code)) }
}

// Turns toward `angle`, unless she's within `slack` degrees of it. Returns whether she is.
fn Typist.face(edit self, body: Body, angle: F64, slack: F64) -> Bool {
  error = turn_between(body.heading, angle).to_degrees()
  @set("ArrowLeft", :left, error < -slack)
  @set("ArrowRight", :right, error > slack)
  error.abs() <= slack
}

fn Typist.choose_keys(edit self, game: Game) {
  body = game.player_body()
  (angle, seconds) = directions_to(game.level.oak, game.sun())
  half_run = Vector.at_angle(angle, seconds * waggling.speed / 2.0)
  aside = Vector.at_angle(angle + @side.sign() * pi / 2.0, 66.0)
  if game.is_player_hushed() { @leg = :coming_round }
  if @leg != :waggling and @tactic == :chases_scouts and scout_to_chase(game) is some(scout) {
    @leg = :coming_round
    @walk_to(body, game.bees[scout].body.position)
    return
  }

  if @leg == :waggling and (game.player_run()?.seconds else 0.0) > seconds - 0.05 {
    @leg = :swinging_out
  }

  if @leg == :swinging_out and body.position.distance_to(aside) < 50.0 { @leg = :coming_round }
  if @leg == :coming_round and body.position.distance_to(-half_run) < 30.0 { @leg = :lining_up }
  if @leg == :lining_up and not game.is_player_hushed() and @face(body, angle, 10.0) {
    @leg = :waggling
    @side = @side.opposite()
    @start = body.position
  }

  @set("ArrowUp", :forward, false)
  @set("Space", :waggle, @leg == :waggling)
  match @leg {
    :swinging_out => @walk_to(body, aside)
    :coming_round => @walk_to(body, -half_run)
    :lining_up => {}
    :waggling => _ = @face(body, (@start + half_run * 2.6 - body.position).angle(), 3.0)
  }
}

fn Typist.walk_to(edit self, body: Body, goal: Vector) {
  way = (goal - body.position).angle()
  _ = @face(body, way, 20.0)
  @set("ArrowUp", :forward, turn_between(body.heading, way).abs() < 100.0.to_radians())
}

// The nearest scout who is dancing, if she's near enough to be worth leaving the audience for.
fn scout_to_chase(game: Game) -> Size? {
  if signal.wait_left(game) is not none { return none }
  scouts = List.filled_by(game.scout_count - 1, index => player + 1 + index)
  scouts
    .filter(it => not signal.is_silenced(game, it) and signal.gap(game, player, it) < 200.0)
    .min_by(it => signal.gap(game, player, it))
}

fn keys_day(level: Level, seed: Int, tactic: Tactic, is_short: Bool = false) -> Report? {
  var game = Game(level, seed), typist = Typist { tactic }
  game.set_short(is_short)
  while game.swarm.choice is none and game.time < 200.0 {
    if tactic == :chases_scouts and signal.target(game, player) is not none { game.give_signal() }
    typist.choose_keys(game)
    for _ in 0..6 { play_frame_by(edit game, edit typist.controls) }
  }

  report_on(game)
}

fn wins_of_30(level: Level, tactic: Tactic, is_short: Bool = false) -> Int {
  reports = List.filled_by(30, seed => keys_day(level, seed, tactic, is_short: is_short))
  reports.count(it => it?.choice == some(:oak))
}

// She won 25 when this was written.
test "balance: with no signals, the keys alone win day 6 on at least half of 30 seeds" {
  set_time_limit(5m)
  expect wins_of_30(levels[5], :never_signals) >= 15
}

// She won 29 or 30 of each when this was written.
test "balance: a player who dances and signals wins each of days 6 to 9 on at least 20 of 30" {
  set_time_limit(5m)
  expect wins_of_30(levels[each(5..9)], :chases_scouts) >= 20
}

test "balance: the same player wins a short day 9 on at least 20 of 30" {
  set_time_limit(5m)
  expect wins_of_30(levels[8], :chases_scouts, is_short: true) >= 20
}

// She won none when this was written.
test "balance: the same player with no signals wins day 9 on 10 of 30 at most" {
  set_time_limit(5m)
  expect wins_of_30(levels[8], :never_signals) <= 10
}

test "balance: the keys alone earn three stars on every day" {
  set_time_limit(5m)
  day = each(0..levels.size)
  tactic = if day < 6 { Tactic.never_signals } else { :chases_scouts }
  var seed = 0
  while seed < 30 and keys_day(levels[day], seed, tactic)?.stars != some(3) { seed += 1 }
  expect seed < 30
}
