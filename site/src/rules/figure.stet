// The figure eight. A dancer who loops back to her start, by each side in turn, gains flair, and
// flair lets bees watch her from farther away.
import ./vector { Vector }

// She's back at her start if she's this close to it.
pub const return_radius = 52.0

// A loop has to swing this far out from the run. It's more than she swings by just turning round,
// so walking straight back doesn't count.
const least_swing = 36.0

pub const most_flair = 3
pub type Flair = Int where 0 <= it <= most_flair

pub type Side = left | right

pub fn Side.opposite(self) -> Side {
  if self == :left { :right } else { :left }
}

pub fn Side.sign(self) -> F64 {
  if self == :left { -1.0 } else { 1.0 }
}

// How a dancer came to the start of a run.
pub type Approach = fresh_start | new_side(Side) | same_side(Side) | straight_back

// What a dancer has done since her latest run began.
pub data Figure {
  start: Vector,
  angle: F64 = 0.0,
  approach: Approach = :fresh_start,
  flair: Flair = 0,
  // The farthest that she has been from the run's line since it ended. Left is negative.
  swing: F64 = 0.0,
}

pub fn Figure.follow(edit self, position: Vector) {
  aside = (position - @start).right_of(@angle)
  if aside.abs() > @swing.abs() { @swing = aside }
}

// The side that her next loop should take, or none if either will do.
pub fn Figure.next_side(self) -> Side? {
  match @approach {
    :new_side(side) | :same_side(side) => side.opposite()
    :fresh_start | :straight_back => none
  }
}

// The figure that follows this one, for a run that begins at `start`.
pub fn Figure.continued_from(self, start: Vector) -> Figure {
  approach = @approach_to(start)
  flair = match approach {
    :new_side(_) => min(@flair + 1, most_flair)
    :same_side(_) | :straight_back => max(@flair - 1, 0)
    :fresh_start => 0
  }

  Figure { start, approach, flair }
}

fn Figure.approach_to(self, start: Vector) -> Approach {
  if start.distance_to(@start) > return_radius { return :fresh_start }
  if @swing.abs() < least_swing { return :straight_back }
  side = if @swing < 0.0 { Side.left } else { Side.right }
  if @next_side() == some(side.opposite()) { :same_side(side) } else { :new_side(side) }
}
