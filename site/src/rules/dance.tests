import math { pi }
import ./place { Place }

const waggle = Steering { is_waggling: true }

data Stage {
  dance: Dance = Dance(:oak, 50.0),
  body: Body = Body { position: Vector {} },
  runs: List<Run> = [],
}

// A step is a 64th of a second, so that the steps add up exactly.
fn Stage.hold(edit self, steering: Steering, steps: Int) {
  for _ in 0..steps {
    if @dance.advance(edit @body, steering, 0.0, 1.0 / 64.0) is some(run) { @runs.push(run) }
  }
}

fn Stage.let_go(edit self) { @hold(Steering {}, 1) }
fn Stage.places(self) -> List<Place> { @runs.map(run => run.points_to()) }

test "a run points the way she went, as far as she kept it up" {
  var stage = Stage { body: Body { position: Vector { y: 70.0 }, heading: pi / 2.0 } }
  stage.hold(waggle, 96)
  expect stage.runs.is_empty()
  stage.let_go()
  expect stage.places() == [Place { east: 750 }]
}

test "a shove changes the bearing and not the distance" {
  var stage = Stage {}
  stage.hold(waggle, 64)
  stage.body.position.x -= 104.0
  stage.let_go()
  expect stage.places() == [Place { east: -354, north: 354 }]
}

test "the track covers the ground that she waggled over" {
  var stage = Stage {}
  stage.hold(waggle, 128)
  stage.let_go()
  for y in -208..=0 {
    expect stage.runs[0].is_visible_from(Vector { x: 49.0, y: F64(y) })
  }

  expect not stage.runs[0].is_visible_from(Vector { y: -259.0 })
}

test "a twitch or an abandoned run says nothing" {
  var stage = Stage {}
  stage.hold(waggle, 12)
  stage.let_go()
  stage.hold(waggle, 64)
  stage.dance.abandon_run()
  stage.let_go()
  expect stage.runs.is_empty() and stage.dance.figure is none
}

test "a run ends at the edge of the map, and holding on doesn't start another" {
  var stage = Stage {}
  stage.hold(waggle, 640)
  expect stage.places() == [Place { north: 1200 }] and not stage.dance.is_waggling()
  stage.let_go()
  stage.hold(waggle, 1)
  expect stage.dance.is_waggling()
}

test "a loop back to the start widens the next run's reach" {
  var stage = Stage {}
  stage.hold(waggle, 64)
  stage.let_go()
  for target in [Vector { x: 60.0, y: -40.0 }, Vector {}] {
    for _ in 0..64 { stage.hold(stage.body.steer_toward(target), 1) }
  }

  stage.hold(waggle, 64)
  stage.let_go()
  expect stage.runs.map(run => run.reach) == [50.0, 60.0]
}
