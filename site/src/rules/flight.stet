// A recruit's trip across the map: out to her destination, a look around, and home again.
import ./place { Place }

const meters_per_second = 380.0
const search_seconds = 1.2

// Each stage says how far through it she is, from 0 to 1.
pub type Stage = outbound(F64) | searching(F64) | homebound(F64) | landed

// Even a trip to nowhere takes a moment to take off and to land.
fn one_way_seconds(destination: Place) -> F64 { 0.4 + destination.meters() / meters_per_second }

pub fn round_trip_seconds(destination: Place) -> F64 {
  2.0 * one_way_seconds(destination) + search_seconds
}

pub fn stage_after(seconds: F64, destination: Place) -> Stage {
  one_way = one_way_seconds(destination)
  if seconds < one_way { return :outbound(seconds / one_way) }
  if seconds < one_way + search_seconds { return :searching((seconds - one_way) / search_seconds) }
  if seconds >= round_trip_seconds(destination) { return :landed }
  :homebound((seconds - one_way - search_seconds) / one_way)
}

test "a flight of 760 meters takes 2.4 seconds each way, and 1.2 to search" {
  place = Place { north: 760 }
  expect stage_after(1.2, place) is :outbound(part) and part.is_near(0.5, 1e-9)
  expect stage_after(3.0, place) is :searching(part) and part.is_near(0.5, 1e-9)
  expect stage_after(4.8, place) is :homebound(part) and part.is_near(0.5, 1e-9)
  expect stage_after(6.01, place) == :landed
}
