import math { pi, tau }

// A position or a velocity in a picture, with y pointing down.
pub data Vector { x: F64 = 0.0, y: F64 = 0.0 }
pub Vector is vector

// Steps of this angle, about 137.5°, spread things evenly round a circle, as in a sunflower.
pub const golden_angle = 2.39996

// Every angle in the game is in radians, clockwise from the top of its picture.
pub fn Vector.at_angle(angle: F64, length: F64 = 1.0) -> Vector {
  Vector { x: angle.sin() * length, y: -angle.cos() * length }
}

pub fn Vector.angle(self) -> F64 { @x.atan2(-@y) }
pub fn Vector.length(self) -> F64 { (@x * @x + @y * @y).sqrt() }

pub fn Vector.distance_to(self, other: Vector) -> F64 {
  (across, down) = (other.x - @x, other.y - @y)
  (across * across + down * down).sqrt()
}

// How far this lies to the right of someone at the origin who faces `angle`. Left is negative.
pub fn Vector.right_of(self, angle: F64) -> F64 { @x * angle.cos() + @y * angle.sin() }

pub fn Vector.limited_to(self, length: F64) -> Vector {
  if @length() <= length { self } else { self * (length / @length()) }
}

// The shortest turn from one angle to another. Clockwise is positive.
pub fn turn_between(from: F64, to: F64) -> F64 { (to - from + pi).floor_mod(tau) - pi }
