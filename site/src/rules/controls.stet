// Turns what the player is holding and pointing at into steering for her bee.
import ./body { Body, Steering, floor_radius }
import ./vector { Vector, turn_between }

// Several sources can ask for the same input at once, and it lasts until all of them are let go.
pub type Input = left | right | forward | waggle
pub type Source = key(code: Text) | mouse | finger(id: Int)

data Pointer { source: Source, spot: Vector }

// When a waggle is asked for, she takes up to this many seconds to face the pointer first.
// Otherwise a run that's begun at the end of a loop would set off in the wrong direction.
const longest_turn = 0.35

// A pointer that's closer than this says nothing about which way to go.
const dead_zone = 16.0

pub type Controls {
  // She follows the last of these, which is the one that moved most recently.
  pointers: List<Pointer> = [],
  held: Map<Source, Input> = Map(),
  waited: F64 = 0.0,
  is_waggling: Bool = false,
}

pub fn Controls.new() -> Controls { Controls {} }

// A finger or a steering key takes over from a resting mouse, until that moves again.
pub fn Controls.point_at(edit self, source: Source, spot: Vector) {
  @pointers.retain(it => it.source != source and it.source != :mouse)
  @pointers.push(Pointer { source, spot })
}

pub fn Controls.stop_pointing(edit self, source: Source) {
  claim identical(@pointers, (old @pointers).filter(it => it.source != source))

  @pointers.retain(it => it.source != source)
}

pub fn Controls.hold(edit self, source: Source, input: Input) {
  claim every other: Source {
    @held.get(other) == if other == source { some(input) } else { (old @held).get(other) }
  }

  @held[source] = input
  if input != :waggle { @pointers.clear() }
}

pub fn Controls.let_go(edit self, source: Source) {
  claim every other: Source {
    @held.get(other) == if other == source { none } else { (old @held).get(other) }
  }

  _ = @held.swap_remove(source)
}

fn Controls.is_held(self, input: Input) -> Bool { @held.any((_, it) => it == input) }

// Returns what she does for the next `seconds`.
pub fn Controls.steer(edit self, body: Body, seconds: F64) -> Steering {
  // Once she's waggling, she keeps on for just as long as anything asks her to.
  claim if old @is_waggling {
    result.is_waggling == any _, input in @held { input == :waggle }
  }

  claim @is_waggling == result.is_waggling

  followed = @pointers.last()?.spot
  if not @is_held(:waggle) {
    @waited = 0.0
    @is_waggling = false
    return followed.map(it => body.steer_toward(it.limited_to(floor_radius))) else @by_keys()
  }

  @waited += seconds
  pointer = followed else {
    @is_waggling = true
    return Steering { ..@by_keys(), is_waggling: true }
  }

  angle = (pointer - body.position).angle()
  is_clear = body.position.distance_to(pointer) > dead_zone
  error = turn_between(body.heading, angle).abs()
  if (is_clear and error < 0.2) or @waited > longest_turn { @is_waggling = true }

  // Once she has run past the pointer, she keeps straight on.
  should_turn = is_clear and (not @is_waggling or error < 100.0.to_radians())
  Steering {
    turn: if should_turn { body.steer_to_face(angle).turn } else { 0.0 },
    is_waggling: @is_waggling,
  }
}

// She turns more slowly on the spot, which is for aiming, than on the move, which is for looping.
fn Controls.by_keys(self) -> Steering {
  turn = F64(Int(@is_held(:right)) - Int(@is_held(:left)))
  if @is_held(:forward) {
    Steering { turn: turn * 0.5, pace: 0.75 }
  } else {
    Steering { turn: turn * 0.3 }
  }
}
