test "a bee reaches any target and stops there" (x: i8, y: i8, heading: u8) {
  target = Vector { x: F64(x), y: F64(y) }
  var body = Body { position: Vector {}, heading: F64(heading) }
  for _ in 0..180 {
    body.walk(body.steer_toward(target), Gait { speed: 170.0, turn_rate: 7.0 }, 1.0 / 60.0)
  }

  expect body.position.distance_to(target) < 7.0
}

test "the lighter body gives way more" {
  var light = Body { position: Vector {} }
  var heavy = Body { position: Vector { x: 12.0 }, weight: 3.0 }
  jostle(edit light, edit heavy, 1.0 / 56.0)
  expect light.position.x.is_near(-3.0, 1e-9) and heavy.position.x.is_near(13.0, 1e-9)
}

test "two bodies on the same spot come apart" {
  var a = Body { position: Vector {} }, b = Body { position: Vector {} }
  jostle(edit a, edit b, 1.0 / 60.0)
  expect a.position.distance_to(b.position) > 1.0
}

test "nobody falls off the swarm" {
  var body = Body { position: Vector { x: 900.0, y: -40.0 } }
  body.ride_swell(3.0, 20.0, 1.0 / 60.0)
  expect body.position.length().is_near(floor_radius, 1e-9)
}
