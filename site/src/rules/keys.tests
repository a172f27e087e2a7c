// Whole days that are played by the keys alone.
import math { pi }
import ./body { Body }
import ./controls { Controls, Input }
import ./dance { waggling }
import ./figure { Side }
import ./game { Game }
import ./helpers { frame }
import ./level { Level, levels }
import ./report { Report, report_on }
import ./run { directions_to }
import ./vector { Vector, turn_between }

type Leg = swinging_out | coming_round | lining_up | waggling

// A player who looks at the screen ten times a second, and only then changes her keys.
data Typist {
  controls: Controls = Controls(),
  leg: Leg = :lining_up,
  side: Side = :right,
  // Where her latest run began.
  start: Vector = Vector {},
}

fn Typist.set(edit self, code: Str, input: Input, is_down: Bool) {
  if is_down { @controls.hold(:key(code), input) } else { @controls.let_go(:key(code)) }
}

// Turns toward `angle`, unless she's within `slack` degrees of it. Returns whether she is.
fn Typist.face(edit self, body: Body, angle: F64, slack: F64) -> Bool {
  error = turn_between(body.heading, angle).to_degrees()
  @set("ArrowLeft", :left, error < -slack)
  @set("ArrowRight", :right, error > slack)
  error.abs() <= slack
}

fn Typist.choose_keys(edit self, game: Game) {
  body = game.player_body()
  (angle, seconds) = directions_to(game.level.oak, game.sun())
  half_run = Vector.at_angle(angle, seconds * waggling.speed / 2.0)
  aside = Vector.at_angle(angle + @side.sign() * pi / 2.0, 66.0)
  if @leg == :waggling and (game.player_run()?.seconds else 0.0) > seconds - 0.05 {
    @leg = :swinging_out
  }

  if @leg == :swinging_out and body.position.distance_to(aside) < 50.0 { @leg = :coming_round }
  if @leg == :coming_round and body.position.distance_to(-half_run) < 30.0 { @leg = :lining_up }
  if @leg == :lining_up and @face(body, angle, 10.0) {
    @leg = :waggling
    @side = @side.opposite()
    @start = body.position
  }

  var is_walking = false
  match @leg {
    :swinging_out | :coming_round => {
      goal = if @leg == :swinging_out { aside } else { -half_run }
      way = (goal - body.position).angle()
      _ = @face(body, way, 20.0)
      is_walking = turn_between(body.heading, way).abs() < 100.0.to_radians()
    }
    :lining_up => {}
    :waggling => _ = @face(body, (@start + half_run * 2.6 - body.position).angle(), 3.0)
  }

  @set("ArrowUp", :forward, is_walking)
  @set("Space", :waggle, @leg == :waggling)
}

fn keys_day(level: Level, seed: Int) -> Report? {
  var game = Game(level, seed), typist = Typist {}
  while game.swarm.choice is none and game.time < 200.0 {
    typist.choose_keys(game)
    for _ in 0..6 {
      game.advance(frame, (body, step) => typist.controls.steer(body, step))
    }
  }

  report_on(game)
}

// She won 25 when this was written.
test "balance: the keys alone win the last day on at least half of 30 seeds" {
  set_time_limit(5m)
  reports = List.filled_by(30, seed => keys_day(levels[5], seed))
  expect reports.count(it => it?.choice == some(:oak)) >= 15
}

test "balance: the keys alone earn three stars on every day" {
  set_time_limit(5m)
  level = levels[each(0..levels.size)]
  var seed = 0
  while seed < 30 and keys_day(level, seed)?.stars != some(3) { seed += 1 }
  expect seed < 30
}
