import math { pi }

const hollows = [
  Hollow { site: :oak, place: Place { north: 500 } },
  Hollow { site: :chimney, place: Place { east: 500 } },
]

// Bees 0 and 1 are scouts, and the other four stand in a row, 100 apart.
fn small_swarm() -> Swarm { Swarm([:oak, :chimney], 4, 3) }

fn spot_of(bee: Int) -> Vector { Vector { x: 100.0 * F64(bee) } }

fn Swarm.dance_beside(edit self, bees: [Int], angle: F64, seconds: F64 = 1.0) {
  run = Run { danced_for: :oak, track: bees.map(spot_of), angle, seconds, sun: 0.0, reach: 60.0 }
  @show(run, List.filled_by(@minds.size, bee => Onlooker {
    position: spot_of(bee),
    runs_wanted: 2,
  }))
}

fn Swarm.recruit(edit self, bee: Size, angle: F64) {
  @dance_beside([bee], angle)
  @send_out(bee)
  @come_home(bee, hollows)
}

test "each recruit averages only the runs that she was near" {
  var swarm = small_swarm()
  swarm.dance_beside([2, 3], 0.0)
  swarm.dance_beside([3, 4], pi / 2.0, seconds: 2.0)
  for bee in 0..6 { swarm.send_out(bee) }
  expect swarm.minds[2] == :away(Place { north: 500 })
  expect swarm.minds[3] == :away(Place { east: 500, north: 250 })
  expect swarm.minds[4] == :away(Place { east: 1000 })
  expect swarm.minds[5] == :undecided([])
}

test "a recruit supports what she finds, whatever the dancer meant" {
  var swarm = small_swarm()
  swarm.recruit(2, pi / 2.0)
  swarm.recruit(3, pi)
  expect swarm.minds[2] == :supporting(:chimney) and swarm.minds[3] == :undecided([])
  expect swarm.support(:oak) == 1 and swarm.support(:chimney) == 2
}

test "a supporter has to lose interest before she can be won over" {
  var swarm = small_swarm()
  swarm.recruit(1, 0.0)
  expect swarm.support(:oak) == 1 and swarm.support(:chimney) == 1
  swarm.lose_interest(1)
  swarm.recruit(1, 0.0)
  expect swarm.support(:oak) == 2 and swarm.support(:chimney) == 0
}

test "a forgotten run has no effect on a later flight" {
  var swarm = small_swarm()
  swarm.dance_beside([2], pi)
  swarm.lose_interest(2)
  swarm.recruit(2, 0.0)
  expect swarm.minds[2] == :supporting(:oak)
}

test "in a dead heat, the first bee home decides it for good" {
  var swarm = small_swarm()
  swarm.recruit(2, 0.0)
  swarm.recruit(3, pi / 2.0)
  swarm.dance_beside([4], 0.0)
  swarm.dance_beside([5], pi / 2.0)
  swarm.send_out(4)
  swarm.send_out(5)
  expect swarm.choice is none

  swarm.come_home(5, hollows)
  swarm.come_home(4, hollows)
  swarm.lose_interest(5)
  expect swarm.choice == some(:chimney)
  expect swarm.support(:chimney) == 3 and swarm.support(:oak) == 2
}
