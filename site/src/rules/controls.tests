const facing_up = Body { position: Vector {} }

fn pressed_at(pointer: Vector) -> Controls {
  var controls = Controls()
  controls.point_at(:mouse, pointer)
  controls.hold(:mouse, :waggle)
  controls
}

test "she waggles at once if she's facing the pointer" {
  var controls = pressed_at(Vector { y: -90.0 })
  expect controls.steer(facing_up, 0.01) == Steering { is_waggling: true }
}

test "otherwise she turns on the spot first" {
  var controls = pressed_at(Vector { x: -90.0 })
  expect controls.steer(facing_up, 0.01) == Steering { turn: -1.0 }
  expect controls.steer(Body { ..facing_up, heading: -1.5 }, 0.01).is_waggling
}

test "a press right on top of her starts a run after a moment, and she doesn't double back" {
  var controls = pressed_at(Vector { x: 3.0 })
  expect controls.steer(facing_up, 0.3) == Steering {}
  expect controls.steer(facing_up, 0.1) == Steering { is_waggling: true }
  expect controls.steer(Body { position: Vector { y: -40.0 } }, 0.1)
    == Steering { is_waggling: true }
}

test "a waggle lasts until everything that asked for it is let go" {
  var controls = pressed_at(Vector { y: -90.0 })
  controls.hold(:key("Space"), :waggle)
  controls.let_go(:mouse)
  expect controls.steer(facing_up, 0.01).is_waggling
  controls.let_go(:key("Space"))
  expect not controls.steer(facing_up, 0.01).is_waggling
}

test "an arrow key takes over from the pointer" {
  var controls = Controls()
  controls.point_at(:mouse, Vector { x: 90.0 })
  controls.hold(:key("ArrowLeft"), :left)
  expect controls.steer(facing_up, 0.01).turn < 0.0
  controls.let_go(:key("ArrowLeft"))
  expect controls.steer(facing_up, 0.01) == Steering {}
}

test "she follows the finger that moved last, then one that's still down, but not a resting mouse" {
  var controls = Controls()
  controls.point_at(:mouse, Vector { y: -90.0 })
  controls.point_at(:finger(1), Vector { x: 90.0 })
  controls.point_at(:finger(2), Vector { x: -90.0 })
  expect controls.steer(facing_up, 0.01).turn == -1.0
  controls.stop_pointing(:finger(2))
  expect controls.steer(facing_up, 0.01).turn == 1.0
  controls.stop_pointing(:finger(1))
  expect controls.steer(facing_up, 0.01) == Steering {}
}
