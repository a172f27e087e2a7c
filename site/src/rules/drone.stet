// Drones take no part in the debate. They just get in the way.
import math { tau }
import random { Rng }
import ./bee { random_spot }
import ./body { Body, Gait, floor_radius, jostle }
import ./vector { Vector }

const lumbering = Gait { speed: 52.0, turn_rate: 2.2 }

// How fast a drone spins a bee that he's leaning on, in radians a second.
const spin = 3.4

pub data Drone { body: Body, goal: Vector }

pub fn Drone.new(edit rng: Rng) -> Drone {
  position = Vector.at_angle(rng.float() * tau, floor_radius)
  body = Body { position, heading: (-position).angle(), radius: 21.0, weight: 40.0 }
  Drone { body, goal: random_spot(floor_radius, edit rng) }
}

// About half of his walks head for wherever the excitement was when he set off.
pub fn Drone.blunder(edit self, excitement: Vector, seconds: F64, edit rng: Rng) {
  if @body.position.distance_to(@goal) < 30.0 or rng.chance(seconds / 12.0) {
    @goal = if rng.chance(0.5) { excitement } else { random_spot(floor_radius, edit rng) }
  }

  @body.walk(@body.steer_toward(@goal), lumbering, seconds)
}

// If he's touching the other body, he shoves it aside and turns it away from him.
pub fn Drone.barge(edit self, edit other: Body, seconds: F64) {
  if not @body.touches(other) { return }
  other.heading -= (@body.position - other.position).right_of(other.heading).sign() * spin * seconds
  jostle(edit @body, edit other, seconds)
}

test "a drone on her right knocks a bee to the left" {
  var drone = Drone { body: Body { position: Vector { x: 20.0 }, weight: 40.0 }, goal: Vector {} }
  var bee = Body { position: Vector {} }
  drone.barge(edit bee, 0.05)
  expect bee.heading < -0.1 and bee.position.x < -3.0
}
