// Turns what the player is holding and pointing at into steering for her bee.
import ./body { Body, Steering, floor_radius }
import ./vector { Vector, turn_between }

// Several sources can ask for the same input at once, and it lasts until all of them are let go.
pub type Input = left | right | forward | waggle
pub type Source = key(code: Text) | mouse | finger(id: Int)

data Pointer { source: Source, spot: Vector }

// When a waggle is asked for, she takes up to this many seconds to face the pointer first.
// Otherwise a run that's begun at the end of a loop would set off in the wrong direction.
const longest_turn = 0.35

// A pointer that's closer than this says nothing about which way to go.
const dead_zone = 16.0

// A turning key is a tap for this many seconds. That's longer than a tenth, since the game sees a
// press in whole frames.
const longest_tap = 0.15

// After that, her turn quickens by this much of `Steering.turn` each second, up to the sharpest.
const quickening = 5.0
const sharpest_turn = 0.9

// With the mouse she slows a little for a sharp turn, so a full pace would outrun it.
const walking_pace = 0.95

pub type Controls {
  // She follows the last of these, which is the one that moved most recently.
  pointers: List<Pointer> = [],
  held: Map<Source, Input> = Map(),
  // How many seconds the keys have been turning her the way that they do now.
  turned_for: F64 = 0.0,
  waited: F64 = 0.0,
  is_waggling: Bool = false,
}

pub fn Controls.new() -> Controls { Controls {} }

// A finger or a steering key takes over from a resting mouse, until that moves again.
pub fn Controls.point_at(edit self, source: Source, spot: Vector) {
  @pointers.retain(it => it.source != source and it.source != :mouse)
  @pointers.push(Pointer { source, spot })
}

pub fn Controls.stop_pointing(edit self, source: Source) {
  claim identical(@pointers, (old @pointers).filter(it => it.source != source))

  @pointers.retain(it => it.source != source)
}

pub fn Controls.hold(edit self, source: Source, input: Input) {
  claim every other: Source {
    @held.get(other) == if other == source { some(input) } else { (old @held).get(other) }
  }

  way = @way_to_turn()
  @held[source] = input
  if @way_to_turn() != way { @turned_for = 0.0 }
  if input != :waggle { @pointers.clear() }
}

pub fn Controls.let_go(edit self, source: Source) {
  claim every other: Source {
    @held.get(other) == if other == source { none } else { (old @held).get(other) }
  }

  way = @way_to_turn()
  _ = @held.swap_remove(source)
  if @way_to_turn() != way { @turned_for = 0.0 }
}

fn Controls.is_held(self, input: Input) -> Bool { @held.any((_, it) => it == input) }

// Left is -1, and right is 1.
fn Controls.way_to_turn(self) -> Int { Int(@is_held(:right)) - Int(@is_held(:left)) }

// Returns what she does for the next `seconds`. While she's hushed, no waggle will come of asking
// for one, so that doesn't keep her from walking.
pub fn Controls.steer(edit self, body: Body, seconds: F64, is_hushed: Bool = false) -> Steering {
  // Once she's waggling, she keeps on for just as long as anything asks her to.
  claim if old @is_waggling {
    result.is_waggling == any _, input in @held { input == :waggle }
  }

  claim @is_waggling == result.is_waggling

  // The keys never aim for her: with no pointer to follow, her body has no say in the result.
  claim if @pointers.is_empty() {
    identical(result, Steering { ..@by_keys(), is_waggling: @is_held(:waggle) })
  }

  claim identical(@held, old @held) and identical(@pointers, old @pointers)
  claim identical(@turned_for, old @turned_for + seconds)

  @turned_for += seconds
  followed = @pointers.last()?.spot
  if is_hushed or not @is_held(:waggle) {
    @waited = 0.0
    @is_waggling = @is_held(:waggle)
    walk = followed.map(it => body.steer_toward(it.limited_to(floor_radius))) else @by_keys()
    return Steering { ..walk, is_waggling: @is_waggling }
  }

  @waited += seconds
  pointer = followed else {
    @is_waggling = true
    return Steering { ..@by_keys(), is_waggling: true }
  }

  angle = (pointer - body.position).angle()
  is_clear = body.position.distance_to(pointer) > dead_zone
  error = turn_between(body.heading, angle).abs()
  if (is_clear and error < 0.2) or @waited > longest_turn { @is_waggling = true }

  // Once she has run past the pointer, she keeps straight on.
  should_turn = is_clear and (not @is_waggling or error < 100.0.to_radians())
  Steering {
    turn: if should_turn { body.steer_to_face(angle).turn } else { 0.0 },
    is_waggling: @is_waggling,
  }
}

// She turns slowly at a tap, which is for aiming, and quickly if the key is held, which is for
// looping.
fn Controls.by_keys(self) -> Steering {
  spec is_left = any _, input in @held { input == :left }
  spec is_right = any _, input in @held { input == :right }
  claim (result.turn < 0.0) == (is_left and not is_right)
  claim (result.turn > 0.0) == (is_right and not is_left)
  claim (result.pace > 0.0) == any _, input in @held { input == :forward }

  (at_a_tap, pace) = if @is_held(:forward) { (0.45, walking_pace) } else { (0.25, 0.0) }
  turn = if @turned_for > longest_tap {
    min(at_a_tap + quickening * (@turned_for - longest_tap), sharpest_turn)
  } else {
    at_a_tap
  }

  Steering { turn: F64(@way_to_turn()) * turn, pace }
}
