// Steers every dancer but the player. She has the same legs and is measured in the same way, so a
// shove spoils her run just as it would the player's.
import random { Rng }
import ./body { Body, Steering }
import ./dance { waggling }
import ./figure { Side }
import ./place { Place }
import ./run { directions_to }
import ./vector { Vector, turn_between }

// If the crowd keeps her from finishing a leg for this many seconds, she goes on to the next.
const patience = 2.5

type Leg = swinging_out | coming_round | lining_up | waggling

pub data Manner {
  // How many meters her aim typically strays, in each direction.
  sloppiness: F64,
  // How many seconds she waits before each run.
  pause: F64,
}

pub type Routine {
  // The middle of her figure eight.
  center: Vector,
  pub readonly target: Place,
  manner: Manner,
  aim: Place,
  side: Side = :right,
  leg: Leg = :coming_round,
  leg_seconds: F64 = 0.0,
}
  claim every method { @target == old @target }

pub fn Routine.new(center: Vector, target: Place, manner: Manner, edit rng: Rng) -> Routine {
  Routine { center, target, manner, aim: strayed(target, manner.sloppiness, edit rng) }
}

fn strayed(target: Place, sloppiness: F64, edit rng: Rng) -> Place {
  offset = target.offset() + Vector { x: rng.normal(), y: rng.normal() } * sloppiness
  Place.at(offset.angle(), offset.length())
}

// Returns what she does for the next `seconds`.
pub fn Routine.steer(edit self, body: Body, sun: F64, seconds: F64, edit rng: Rng) -> Steering {
  (angle, duration) = directions_to(@aim, sun)
  half_run = Vector.at_angle(angle, duration * waggling.speed / 2.0)
  aside = Vector.at_angle(angle + @side.sign() * 90.0.to_radians(), 66.0)
  @leg_seconds += seconds

  match @leg {
    :swinging_out => @walk_to(body, @center + half_run * 0.3 + aside, 24.0, :coming_round)
    :coming_round => @walk_to(body, @center - half_run + aside * 0.2, 14.0, :lining_up)
    :lining_up => {
      is_lined_up = turn_between(body.heading, angle).abs() < 0.08
      if is_lined_up and @leg_seconds >= @manner.pause { @begin(:waggling) }
      body.steer_to_face(angle)
    }
    :waggling => {
      if @leg_seconds > duration {
        @aim = strayed(@target, @manner.sloppiness, edit rng)
        @side = @side.opposite()
        @begin(:swinging_out)
      }

      Steering { ..body.steer_to_face(angle), is_waggling: @leg == :waggling }
    }
  }
}

// Whatever she was doing, she goes back to where her runs begin.
pub fn Routine.start_afresh(edit self) { @begin(:coming_round) }

fn Routine.walk_to(edit self, body: Body, spot: Vector, near_enough: F64, next: Leg) -> Steering {
  if body.position.distance_to(spot) < near_enough or @leg_seconds > patience { @begin(next) }
  body.steer_toward(spot)
}

fn Routine.begin(edit self, leg: Leg) {
  @leg = leg
  @leg_seconds = 0.0
}
