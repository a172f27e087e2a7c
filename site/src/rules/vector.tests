test "angles go clockwise from the top" {
  expect Vector.at_angle(0.0, 2.0).distance_to(Vector { y: -2.0 }) < 1e-9
  expect Vector.at_angle(pi / 2.0, 2.0).distance_to(Vector { x: 2.0 }) < 1e-9
  expect Vector { x: -1.0, y: 1.0 }.angle().to_degrees().is_near(-135.0, 1e-9)
}

test "right and left depend on which way you face" {
  expect Vector { x: 5.0, y: -9.0 }.right_of(0.0).is_near(5.0, 1e-9)
  expect Vector { x: 5.0, y: -9.0 }.right_of(pi / 2.0).is_near(-9.0, 1e-9)
}

test "a turn takes the short way past the top" {
  (left, right) = (350.0.to_radians(), 10.0.to_radians())
  expect turn_between(left, right).to_degrees().is_near(20.0, 1e-9)
  expect turn_between(right, left).to_degrees().is_near(-20.0, 1e-9)
}
