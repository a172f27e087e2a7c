// The stop signal on the swarm: whom it would reach, who is about to give one, where it has landed,
// and who is silenced.
import browser
import math { tau }
import ../rules/game { Game, player }
import ../rules/hunt
import ../rules/signal { Signal }
import ../rules/vector { Vector }
import ./shapes { Pen, dashed, disc, faded, ink, label, line, ring }

const stop_red = "#d9203c"
const silence_gray = "#dfe8f0"

// A signal can be seen for this many seconds after it lands.
const seconds_in_sight = 0.8

pub fn paint_warnings(pen: Pen, game: Game) {
  for number, bee in game.bees {
    :warning(since) = hunt.stage_of(game, number) else continue
    paint_warning(pen, bee.body.position, (game.time - since) / hunt.warning_seconds)
  }
}

pub fn paint_effects(pen: Pen, game: Game) {
  for number, bee in game.bees {
    left = signal.silence_left(game, number) else continue
    paint_silence(pen, bee.body.position, left, signal.silence(number))
  }

  for landed in game.signals {
    age = (game.time - landed.time) / seconds_in_sight
    if age < 1.0 { paint_landing(pen, game, landed, age) }
  }
}

pub fn paint_target(pen: Pen, game: Game) {
  // The mark is on the bee whom a press would reach, and there's none if it would reach nobody.
  claim paint_stop_sign.calls.size == if signal.target(game, player) is none { 0 } else { 1 }
  claim before paint_stop_sign(_, spot) {
    signal.target(game, player) is some(number) and identical(spot, game.bees[number].body.position)
  }

  if signal.target(game, player) is some(number) {
    paint_stop_sign(pen, game.bees[number].body.position)
  }
}

fn paint_stop_sign(pen: Pen, spot: Vector) {
  corners = List.filled_by(9, index => spot + Vector.at_angle((F64(index) + 0.5) * tau / 8.0, 29.0))
  line(pen, corners, "#ffffff", 11.0)
  line(pen, corners, stop_red, 6.0)
}

// The circle is her reach, and she signals when it has filled.
fn paint_warning(pen: Pen, spot: Vector, part: F64) {
  faded(pen, 0.45, () => disc(pen, spot, signal.reach * part, stop_red))
  ring(pen, spot, signal.reach, stop_red, 8.0)
  dashed(pen, 4.0, 14.0, () => ring(pen, spot, signal.reach, "#ffffff", 4.0))
  label(pen, "!", spot - Vector { y: 34.0 }, 44.0, "#ffffff")
}

// Her ring runs out as her time does.
fn paint_silence(pen: Pen, spot: Vector, left: F64, whole: F64) {
  ring(pen, spot, 30.0, ink, 10.0)
  pen.begin_path()
  pen.arc(spot.x, spot.y, 30.0, -tau / 4.0, tau * (left / whole - 0.25))
  shapes.stroke(pen, silence_gray, 6.0)
  label(pen, left.ceil().to_fixed(0), spot + Vector { y: 48.0 }, 22.0, silence_gray)
}

// `age` goes from 0 to 1.
fn paint_landing(pen: Pen, game: Game, landed: Signal, age: F64) {
  (from, to) = (game.bees[landed.sender].body.position, game.bees[landed.receiver].body.position)
  faded(pen, 1.0 - 3.0 * age, () => line(pen, [from, to], "#ffffff", 6.0))
  faded(pen, 2.0 * (1.0 - age), () => {
    ring(pen, to, 40.0 + 24.0 * age, "#ffffff", 9.0)
    ring(pen, to, 40.0 + 24.0 * age, stop_red, 5.0)
    label(pen, "Stop!", to - Vector { y: 62.0 + 24.0 * age }, 26.0, "#ffffff")
  })
}
