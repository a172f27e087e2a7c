// One bee's life on the swarm. What she knows and supports is in swarm.stet.
import math { tau }
import random { Rng }
import ./body { Body, Gait, Steering, floor_radius }
import ./dancer { Dancer }
import ./vector { Vector }

pub const fewest_runs_wanted = 2
pub const most_runs_wanted = 4
pub type RunsWanted = Int where fewest_runs_wanted <= it <= most_runs_wanted

const strolling = Gait { speed: 26.0, turn_rate: 4.0 }

// A dancer plants her feet, and so is harder to push.
const dancer_weight = 4.0

pub data Bee {
  body: Body,
  // How many runs she watches before she flies.
  runs_wanted: RunsWanted,
  // Where she's strolling to.
  goal: Vector,
  // The seconds since her mind last changed.
  clock: F64 = 0.0,
  // The number of the bee whose run she watched last.
  watching: Size = 0,
  dancer: Dancer? = none,
}

// Every part of a disc of this radius is equally likely.
pub fn random_spot(radius: F64, edit rng: Rng) -> Vector {
  Vector.at_angle(rng.float() * tau, rng.float().sqrt() * radius)
}

pub fn Bee.new(position: Vector, edit rng: Rng) -> Bee {
  body = Body { position, heading: rng.float() * tau }
  Bee {
    body,
    runs_wanted: rng.between(fewest_runs_wanted, most_runs_wanted),
    goal: position + random_spot(60.0, edit rng),
  }
}

// Her strolls are short, which keeps the crowd spread out, unless she heads for the `attraction`.
pub fn Bee.wander(edit self, attraction: Vector?, seconds: F64, edit rng: Rng) {
  if rng.chance(seconds / 3.0) {
    goal = attraction else (@body.position + random_spot(170.0, edit rng))
    @goal = goal.limited_to(floor_radius - 10.0)
  }

  @body.walk(@body.steer_toward(@goal), strolling, seconds)
}

// She keeps her place, and turns to follow the dancer.
pub fn Bee.watch(edit self, dancer: Vector, seconds: F64) {
  @body.walk(Steering { ..@body.steer_toward(dancer), pace: 0.0 }, strolling, seconds)
}

pub fn Bee.walk_silently(edit self, steering: Steering, seconds: F64) {
  if edit @dancer is some(dancer) { dancer.dance.walk_silently(edit @body, steering, seconds) }
}

pub fn Bee.is_waggling(self) -> Bool { @dancer?.dance.is_waggling() else false }

pub fn Bee.start_dancing(edit self, take dancer: Dancer) {
  @dancer = dancer
  @body.weight = dancer_weight
}

pub fn Bee.stop_dancing(edit self) {
  @dancer = none
  @body.weight = 1.0
}

// Counts a run that she has finished, and lets her rest if it was her last.
pub fn Bee.count_run(edit self) {
  if edit @dancer is some(dancer) and dancer.runs_left is some(left) {
    if left > 1 { dancer.runs_left = left - 1 } else { @stop_dancing() }
  }
}
