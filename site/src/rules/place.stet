// Places on the map, in whole meters from the swarm.
import ./vector { Vector }

// No dance can point farther than this, which is the edge of the map.
pub const farthest = 1200

pub type Meters = Int where -farthest <= it <= farthest
pub data Place { east: Meters = 0, north: Meters = 0 }

// The bearing is clockwise from north.
pub fn Place.at(bearing: F64, meters: F64) -> Place {
  offset = Vector.at_angle(bearing, min(meters, F64(farthest)))
  Place { east: whole_meters(offset.x), north: whole_meters(-offset.y) }
}

fn whole_meters(meters: F64) -> Meters { meters.round().to_int_clamped(-farthest, farthest) }

// The place as it lies on a map that has north at the top.
pub fn Place.offset(self) -> Vector { Vector { x: F64(@east), y: F64(-@north) } }

pub fn Place.bearing(self) -> F64 { @offset().angle() }
pub fn Place.meters(self) -> F64 { @offset().length() }

pub fn Place.is_within(self, meters: Meters, other: Place) -> Bool {
  (east, north) = (@east - other.east, @north - other.north)
  east * east + north * north <= meters * meters
}

// Places are averaged as points and not as angles, so 350° and 10° make north and not south.
pub fn average(places: [Place]) -> Place {
  proved require places.size > 0

  Place { east: mean(places.map(it => it.east)), north: mean(places.map(it => it.north)) }
}

fn mean(values: [Meters]) -> Meters {
  proved require values.size > 0

  // It's the true mean, to within a meter.
  claim (result * values.size - values.sum()).abs() < values.size

  // It never lies beyond all of the values.
  claim any value in values { value <= result }
  claim any value in values { value >= result }

  var total = 0
  for value in values { total += value }
  total / values.size
}
