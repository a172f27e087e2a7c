fn run_at(degrees: F64, seconds: F64, sun_degrees: F64) -> Run {
  Run {
    danced_for: :oak,
    track: [Vector {}, Vector { y: -50.0 }, Vector { y: -100.0 }],
    angle: degrees.to_radians(),
    seconds,
    sun: sun_degrees.to_radians(),
    reach: 40.0,
  }
}

test "straight up means toward the sun, and each second means 500 meters" {
  expect run_at(0.0, 1.0, 0.0).points_to() == Place { north: 500 }
  expect run_at(0.0, 2.0, 90.0).points_to() == Place { east: 1000 }
}

test "a run to the right of straight up points to the right of the sun" {
  expect run_at(90.0, 1.5, 90.0).points_to() == Place { north: -750 }
  expect run_at(-30.0, 2.0, 0.0).points_to() == Place { east: -500, north: 866 }
}

test "a run can be watched from beside any part of its track, and no farther" {
  run = run_at(0.0, 1.0, 0.0)
  expect run.is_visible_from(Vector { x: 40.0, y: -50.0 })
  expect run.is_visible_from(Vector { y: -140.0 })
  expect not run.is_visible_from(Vector { x: 41.0, y: -50.0 })
  expect not run.is_visible_from(Vector { y: 41.0 })
}

test "following the directions to a place points to that place" (place: Place, sun: u8) {
  if place.meters() > 1200.0 { return }
  (angle, seconds) = directions_to(place, F64(sun).to_radians())
  expect run_at(angle.to_degrees(), seconds, F64(sun)).points_to() == place
}
