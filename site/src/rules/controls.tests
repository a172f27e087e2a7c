import ./dance { Dance }

const facing_up = Body { position: Vector {} }

fn pressed_at(pointer: Vector) -> Controls {
  var controls = Controls()
  controls.point_at(:mouse, pointer)
  controls.hold(:mouse, :waggle)
  controls
}

test "she waggles at once if she's facing the pointer" {
  var controls = pressed_at(Vector { y: -90.0 })
  expect controls.steer(facing_up, 0.01) == Steering { is_waggling: true }
}

test "otherwise she turns on the spot first" {
  var controls = pressed_at(Vector { x: -90.0 })
  expect controls.steer(facing_up, 0.01) == Steering { turn: -1.0 }
  expect controls.steer(Body { ..facing_up, heading: -1.5 }, 0.01).is_waggling
}

test "a press right on top of her starts a run after a moment, and she doesn't double back" {
  var controls = pressed_at(Vector { x: 3.0 })
  expect controls.steer(facing_up, 0.3) == Steering {}
  expect controls.steer(facing_up, 0.1) == Steering { is_waggling: true }
  expect controls.steer(Body { position: Vector { y: -40.0 } }, 0.1)
    == Steering { is_waggling: true }
}

test "a waggle lasts until everything that asked for it is let go" {
  var controls = pressed_at(Vector { y: -90.0 })
  controls.hold(:key("Space"), :waggle)
  controls.let_go(:mouse)
  expect controls.steer(facing_up, 0.01).is_waggling
  controls.let_go(:key("Space"))
  expect not controls.steer(facing_up, 0.01).is_waggling
}

test "an arrow key takes over from the pointer" {
  var controls = Controls()
  controls.point_at(:mouse, Vector { x: 90.0 })
  controls.hold(:key("ArrowLeft"), :left)
  expect controls.steer(facing_up, 0.01).turn < 0.0
  controls.let_go(:key("ArrowLeft"))
  expect controls.steer(facing_up, 0.01) == Steering {}
}

test "she follows the finger that moved last, then one that's still down, but not a resting mouse" {
  var controls = Controls()
  controls.point_at(:mouse, Vector { y: -90.0 })
  controls.point_at(:finger(1), Vector { x: 90.0 })
  controls.point_at(:finger(2), Vector { x: -90.0 })
  expect controls.steer(facing_up, 0.01).turn == -1.0
  controls.stop_pointing(:finger(2))
  expect controls.steer(facing_up, 0.01).turn == 1.0
  controls.stop_pointing(:finger(1))
  expect controls.steer(facing_up, 0.01) == Steering {}
}

// A bee with the floor to herself, who starts in the middle and faces straight up.
data Solo {
  controls: Controls = Controls(),
  dance: Dance = Dance(:oak, 40.0),
  body: Body = facing_up,
}

// Returns how many degrees she turns to the right in this many sixtieths of a second.
fn Solo.go_on(edit self, frames: Int) -> F64 {
  heading = @body.heading
  for _ in 0..frames {
    steering = @controls.steer(@body, 1.0 / 60.0)
    _ = @dance.advance(edit @body, steering, 0.0, 1.0 / 60.0)
  }

  (@body.heading - heading).to_degrees()
}

fn Solo.hold(edit self, input: Input) { @controls.hold(:key(input.name), input) }
fn Solo.let_go(edit self, input: Input) { @controls.let_go(:key(input.name)) }

fn Solo.press(edit self, input: Input, frames: Int) -> F64 {
  @hold(input)
  degrees = @go_on(frames)
  @let_go(input)
  degrees
}

// The mouse is kept off to her right, where it turns her as fast as it can.
fn degrees_by_mouse(frames: Int) -> F64 {
  var solo = Solo {}, degrees = 0.0
  for _ in 0..frames {
    spot = solo.body.position + Vector.at_angle(solo.body.heading + 1.5, 100.0)
    solo.controls.point_at(:mouse, spot)
    degrees += solo.go_on(1)
  }

  degrees
}

test "a tenth of a second turns her no more than 14°, even if it falls across seven frames" {
  var solo = Solo {}
  expect 10.0 < solo.press(:right, each(6, 7)) <= 14.0
}

test "a key that's held for a second turns her most of the way that the mouse could" {
  var solo = Solo {}
  expect degrees_by_mouse(60).is_near(458.0, 1.0)
  expect 340.0 < solo.press(:right, 60) < degrees_by_mouse(60)
}

test "by the keys, she walks and goes round a loop nearly as fast as with the mouse" {
  var by_keys = Solo {}, by_mouse = Solo {}
  by_keys.hold(:forward)
  by_mouse.controls.point_at(:mouse, Vector { y: -300.0 })
  _ = (by_keys.go_on(60), by_mouse.go_on(60))
  expect 0.9 < by_keys.body.position.y / by_mouse.body.position.y <= 1.0

  // The mouse takes 48 frames to go all the way round.
  expect degrees_by_mouse(47) < 360.0 and by_keys.press(:left, 60) < -360.0
}

type Stroke = down(Input) | up(Input) | wait(frames: u8)

fn Solo.type_in(edit self, stroke: Stroke) {
  match stroke {
    :down(input) => @hold(input)
    :up(input) => @let_go(input)
    :wait(frames) => _ = @go_on(frames)
  }
}

// At ten frames a second, which is the slowest that the game keeps up with, a tap may be seen as
// twice its length.
test "whatever was pressed before, a tap is gentle enough to aim with" (strokes: List<Stroke>) {
  (is_waggling, is_walking, degrees_a_second) =
    each((false, false, 137.5), (true, false, 44.6), (true, true, 74.4))
  var solo = Solo {}
  for stroke in strokes { solo.type_in(stroke) }
  for input in Input.all { solo.let_go(input) }
  solo.dance = Dance(:oak, 40.0)
  if is_waggling { solo.hold(:waggle) }
  if is_walking { solo.hold(:forward) }
  for (key, sign, frames) in [
    (Input.right, 1.0, 6),
    (Input.right, 1.0, 12),
    (Input.left, -1.0, 1),
  ] {
    expect 0.0 < sign * solo.press(key, frames) <= degrees_a_second * F64(frames) / 60.0
  }
}

test "whatever is pressed, the mouse could turn as sharply and walk as fast" (
  strokes: List<Stroke>,
) {
  var solo = Solo {}
  for stroke in strokes {
    solo.type_in(stroke)
    by_keys = solo.controls.steer(facing_up, 0.01)
    var mouse = Controls()
    mouse.point_at(:mouse, Vector.at_angle(by_keys.turn / 2.5, 200.0))
    by_mouse = mouse.steer(facing_up, 0.01)
    expect by_keys.turn.is_near(by_mouse.turn, 1e-9) and by_keys.pace <= by_mouse.pace
  }
}

test "a held turn isn't slowed by its key repeating, or by any other key but the opposite one" {
  var solo = Solo {}
  _ = solo.press(:left, 30)
  solo.hold(:right)
  _ = solo.go_on(30)
  quickest = solo.go_on(6)
  solo.hold(:right)
  solo.controls.hold(:key("KeyD"), :right)
  solo.controls.let_go(:key("KeyD"))
  expect solo.press(:forward, 6).is_near(quickest, 1e-9) and quickest > 40.0
  expect solo.press(:left, 6) == 0.0
  expect solo.go_on(6) < 14.0
}
