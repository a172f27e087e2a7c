// A waggle run, and what it says to the bees that watch it.
import ./place { Place }
import ./site { Site }
import ./vector { Vector }

pub const meters_per_second = 500.0

pub data Run {
  // Who the dancer meant it for. That has no effect on where it points.
  danced_for: Site,
  // The spots on the swarm that she waggled through.
  track: List<Vector>,
  // The direction from her first spot to her last, however she was pushed about in between.
  angle: F64,
  seconds: F64,
  // The sun's bearing at the time. Straight up the swarm stands for straight toward the sun.
  sun: F64,
  // How near the track a bee has to be to watch.
  reach: F64,
}

pub fn Run.points_to(self) -> Place { Place.at(@sun + @angle, @seconds * meters_per_second) }

pub fn Run.is_visible_from(self, position: Vector) -> Bool {
  claim result == any spot in @track { spot.distance_to(position) <= @reach }

  @track.any(spot => spot.distance_to(position) <= @reach)
}

// The angle and the duration of a run that points exactly to `place`.
pub fn directions_to(place: Place, sun: F64) -> (F64, F64) {
  (place.bearing() - sun, place.meters() / meters_per_second)
}
