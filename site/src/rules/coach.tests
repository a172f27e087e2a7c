import ./body { Steering }
import ./level { levels }

// On the second day, the oak is 750 meters away at 295°, and the chimney is 650 away at 130°.
fn verdict_on(degrees: F64, meters: F64) -> Text {
  verdict(Place.at(degrees.to_radians(), meters), levels[1])
}

expect verdict_on(300.0, 800.0) == "Right on the oak!"
expect verdict_on(130.0, 650.0) == "That points to the Sooty Chimney!"
expect verdict_on(295.0, 600.0) == "Missed: hold longer."
expect verdict_on(270.0, 750.0) == "Missed: aim clockwise."
expect verdict_on(10.0, 1000.0) == "Missed: aim counterclockwise and let go sooner."

test "every miss gets a correction" (place: Place) {
  for level in levels { expect verdict(place, level) != "Missed: ." }
}

test "a day without the ring never mentions it" {
  var game = Game(levels[4], 1)
  expect advice(game) == "Straight up is toward the sun. Hold to waggle the way to the oak."
  game.advance(0.5, (_, _) => Steering { is_waggling: true })
  expect advice(game) == "Keep your line, and let go at 1.5 seconds."
}

test "the coach says why a waggle that's still held has ended" {
  var game = Game(levels[0], 1)
  game.advance(2.5, (_, _) => Steering { is_waggling: true })
  expect advice(game).ends_with(" The map ends there, so let go.")
  game.advance(0.1, (_, _) => Steering {})
  expect advice(game).ends_with(" Loop back to the start.")
}
