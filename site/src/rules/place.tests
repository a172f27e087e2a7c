expect Place.at(90.0.to_radians(), 500.0) == Place { east: 500 }
expect Place.at(210.0.to_radians(), 1000.0) == Place { east: -500, north: -866 }
expect Place.at(0.0, 5000.0) == Place { north: 1200 }

expect Place { east: 30, north: 40 }.is_within(50, Place {})
expect not Place { east: 30, north: 41 }.is_within(50, Place {})

test "errors to either side cancel out, even across north" {
  seen = [Place.at(350.0.to_radians(), 800.0), Place.at(10.0.to_radians(), 800.0)]
  expect average(seen) == Place { north: 788 }
}

test "every place counts equally" {
  seen = [Place { east: 100, north: -30 }, Place { east: 100 }, Place { east: 700, north: 300 }]
  expect average(seen) == Place { east: 300, north: 90 }
}
