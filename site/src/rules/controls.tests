const facing_up = Body { position: Vector {} }

fn pressed_at(pointer: Vector) -> Controls {
  var controls = Controls()
  controls.point_at(pointer)
  controls.hold(:mouse_button)
  controls
}

test "she waggles at once if she's facing the pointer" {
  var controls = pressed_at(Vector { y: -90.0 })
  expect controls.steer(facing_up, 0.01) == Steering { is_waggling: true }
}

test "otherwise she turns on the spot first" {
  var controls = pressed_at(Vector { x: -90.0 })
  expect controls.steer(facing_up, 0.01) == Steering { turn: -1.0 }
  expect controls.steer(Body { ..facing_up, heading: -1.5 }, 0.01).is_waggling
}

test "a press right on top of her starts a run after a moment, and she doesn't double back" {
  var controls = pressed_at(Vector { x: 3.0 })
  expect controls.steer(facing_up, 0.3) == Steering {}
  expect controls.steer(facing_up, 0.1) == Steering { is_waggling: true }
  expect controls.steer(Body { position: Vector { y: -40.0 } }, 0.1)
    == Steering { is_waggling: true }
}

test "a waggle lasts until everything that asked for it is let go" {
  var controls = pressed_at(Vector { y: -90.0 })
  controls.hold(:space)
  controls.let_go(:mouse_button)
  expect controls.steer(facing_up, 0.01).is_waggling
  controls.let_go(:space)
  expect not controls.steer(facing_up, 0.01).is_waggling
}

test "an arrow key takes over from the pointer" {
  var controls = Controls()
  controls.point_at(Vector { x: 90.0 })
  controls.hold(:left)
  expect controls.steer(facing_up, 0.01).turn < 0.0
  controls.let_go(:left)
  expect controls.steer(facing_up, 0.01) == Steering {}
}
