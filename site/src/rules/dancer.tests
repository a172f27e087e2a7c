import random
import ./body { Body, Steering }
import ./level { levels }

fn reach_of(take dancer: Dancer) -> F64? {
  var body = Body { position: Vector {} }
  _ = dancer.dance.advance(edit body, Steering { is_waggling: true }, 0.0, 1.0)
  dancer.dance.run_so_far(body, 0.0)?.reach
}

test "without flair, the player is watched from 40 units away, a rival 37 and a recruit 18" {
  var rng = random.new(1)
  rival = levels[1].rivals[0]
  expect reach_of(Dancer.player(levels[1].oak, edit rng)) == 40.0
  expect reach_of(Dancer.rival(rival, Vector {}, edit rng)) == 37.0
  expect reach_of(Dancer.recruit(rival.hollow, Vector {}, edit rng)) == 18.0
}
