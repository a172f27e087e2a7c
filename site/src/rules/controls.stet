// Turns what the player is holding and pointing at into steering for her bee.
import ./body { Body, Steering, floor_radius }
import ./vector { Vector, turn_between }

// Several things can ask for a waggle at once, and it lasts until all of them are let go.
pub type Input = left | right | forward | space | mouse_button | waggle_button

// When a waggle is asked for, she takes up to this many seconds to face the pointer first.
// Otherwise a run that's begun at the end of a loop would set off in the wrong direction.
const longest_turn = 0.35

// A pointer that's closer than this says nothing about which way to go.
const dead_zone = 16.0

pub type Controls {
  pointer: Vector? = none,
  held: Set<Input> = Set(),
  waited: F64 = 0.0,
  is_waggling: Bool = false,
}

pub fn Controls.new() -> Controls { Controls {} }

pub fn Controls.point_at(edit self, pointer: Vector?) { @pointer = pointer }

pub fn Controls.hold(edit self, input: Input) {
  @held.add(input)
  if input is :left | :right | :forward { @pointer = none }
}

pub fn Controls.let_go(edit self, input: Input) { _ = @held.swap_remove(input) }

// Returns what she does for the next `seconds`.
pub fn Controls.steer(edit self, body: Body, seconds: F64) -> Steering {
  if not [Input.space, :mouse_button, :waggle_button].any(it => @held.has(it)) {
    @waited = 0.0
    @is_waggling = false
    return @pointer.map(it => body.steer_toward(it.limited_to(floor_radius))) else @by_keys()
  }

  @waited += seconds
  pointer = @pointer else {
    @is_waggling = true
    return Steering { ..@by_keys(), is_waggling: true }
  }

  angle = (pointer - body.position).angle()
  is_clear = body.position.distance_to(pointer) > dead_zone
  error = turn_between(body.heading, angle).abs()
  if (is_clear and error < 0.2) or @waited > longest_turn { @is_waggling = true }

  // Once she has run past the pointer, she keeps straight on.
  should_turn = is_clear and (not @is_waggling or error < 100.0.to_radians())
  Steering {
    turn: if should_turn { body.steer_to_face(angle).turn } else { 0.0 },
    is_waggling: @is_waggling,
  }
}

// She turns more slowly on the spot, which is for aiming, than on the move, which is for looping.
fn Controls.by_keys(self) -> Steering {
  turn = F64(Int(@held.has(:right)) - Int(@held.has(:left)))
  if @held.has(:forward) {
    Steering { turn: turn * 0.5, pace: 0.75 }
  } else {
    Steering { turn: turn * 0.3 }
  }
}
