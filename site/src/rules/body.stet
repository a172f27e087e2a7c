// How bees walk over the swarm and shove one another. The swarm's surface is a disc around the
// origin, measured in the units of its picture.
import ./vector { Vector, turn_between }

pub const floor_radius = 300.0

// How much of an overlap is pushed away each second.
const springiness = 14.0

pub data Body { position: Vector, heading: F64 = 0.0, radius: F64 = 14.0, weight: F64 = 1.0 }

// What a bee is trying to do. The player's controls and the other dancers both come down to this.
pub data Steering {
  // From -1, which is hard left, to 1, which is hard right.
  turn: F64 = 0.0,
  // From 0, which is standing still, to 1, which is full speed.
  pace: F64 = 0.0,
  is_waggling: Bool = false,
}

pub data Gait { speed: F64, turn_rate: F64 }

pub fn Body.walk(edit self, steering: Steering, gait: Gait, seconds: F64) {
  @heading += steering.turn.clamp(-1.0, 1.0) * gait.turn_rate * seconds
  @position += Vector.at_angle(@heading, steering.pace.clamp(0.0, 1.0) * gait.speed * seconds)
}

// She slows down for sharp turns and for her last few steps, so that she never orbits the target.
pub fn Body.steer_toward(self, target: Vector) -> Steering {
  gap = @position.distance_to(target) - 6.0
  if gap <= 0.0 { return Steering {} }
  turn = turn_between(@heading, (target - @position).angle())
  Steering {
    ..@steer_to_face(@heading + turn),
    pace: min(gap / 24.0, 1.0) * (0.55 + 0.45 * turn.cos()),
  }
}

pub fn Body.steer_to_face(self, angle: F64) -> Steering {
  Steering { turn: (turn_between(@heading, angle) * 2.5).clamp(-1.0, 1.0) }
}

pub fn Body.touches(self, other: Body) -> Bool {
  @position.distance_to(other.position) < @radius + other.radius
}

// Pushes two bodies apart if they overlap. The lighter one gives way more.
pub fn jostle(edit a: Body, edit b: Body, seconds: F64) {
  if not a.touches(b) { return }
  overlap = a.radius + b.radius - a.position.distance_to(b.position)
  push = Vector.at_angle((b.position - a.position).angle(), overlap * springiness * seconds)
  a.position -= push * (b.weight / (a.weight + b.weight))
  b.position += push * (a.weight / (a.weight + b.weight))
}

// The floor is made of bees too, and it heaves. This carries a body along with it, at up to about
// `strength` units a second, and keeps the body on the floor.
pub fn Body.ride_swell(edit self, time: F64, strength: F64, seconds: F64) {
  swell = Vector {
    x: (time * 0.9 + @position.y / 110.0).sin(),
    y: (time * 0.7 + @position.x / 130.0).cos(),
  }

  @position = (@position + swell * (strength * seconds)).limited_to(floor_radius)
}
