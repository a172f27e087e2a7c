import random
import ./dance { Dance }
import ./run { Run }

fn perform(target: Place, sun: F64) -> (Dance, List<Run>) {
  var rng = random.new(1), body = Body { position: Vector { x: 90.0 } }
  var routine = Routine(Vector {}, target, Manner { sloppiness: 0.0, pause: 0.0 }, edit rng)
  var dance = Dance(:oak, 50.0), runs = List<Run>()
  for _ in 0..1500 {
    steering = routine.steer(body, sun, 1.0 / 60.0, edit rng)
    if dance.advance(edit body, steering, sun, 1.0 / 60.0) is some(run) { runs.push(run) }
  }

  (dance, runs)
}

test "left alone, a dancer makes figure eights that point to her target" {
  target = Place.at(each(0.0, 100.0, 180.0, 290.0).to_radians(), each(400.0, 1050.0))
  sun = each(0.0, 2.0)
  (dance, runs) = perform(target, sun)
  expect runs.size >= 5 and dance.flair() == 3
  for run in runs { expect run.points_to().is_within(25, target) }
}
