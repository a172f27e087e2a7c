// The homes that a swarm can choose among.
import ./place { Meters, Place }

// A supporter loses interest after `loyalty` seconds, and a better home holds her for longer.
pub table Site | title: Str       | color: Literal | loyalty: F64 {
  oak          | "Hollow Oak"     | "#ffc93c"      | 180.0
  chimney      | "Sooty Chimney"  | "#ff7a6b"      | 150.0
  birdhouse    | "Tiny Birdhouse" | "#6cc4ff"      | 140.0
  barrel       | "Damp Barrel"    | "#c9a0ff"      | 140.0
}

pub data Hollow { site: Site, place: Place }

// A recruit finds a hollow if she arrives within this many meters of it.
pub const search_radius: Meters = 110

// The rule again, for claims. It shares nothing with the code, so a slip there can't change it.
pub spec fn is_found_from(destination: Place, hollow: Place) -> Bool {
  (east, north) = (destination.east - hollow.east, destination.north - hollow.north)
  east * east + north * north <= 110 * 110
}

pub fn site_found_at(destination: Place, hollows: [Hollow]) -> Site? {
  claim (result is none) == every it in hollows { not is_found_from(destination, it.place) }
  claim if result is some(site) {
    any it in hollows { it.site == site and is_found_from(destination, it.place) }
  }

  hollows.first_where(it => destination.is_within(search_radius, it.place))?.site
}
