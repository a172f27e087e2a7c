// The days of the season, each of which is one swarm's search for a home.
import ./place { Place }
import ./site { Hollow, Site }

// A rival has one scout, who dances for it all day, and waits `pause` seconds before each run.
// If she signals the oak's dancers, she first goes after one at `hunts_from` seconds.
pub data Rival { hollow: Hollow, pause: F64, hunts_from: F64? = none }

pub data Level {
  title: Text,
  briefing: Text,
  oak: Place,
  rivals: List<Rival> = [],
  quorum: Int,
  // The sun's bearing at the start, and how far it moves each second, both in degrees.
  sun: F64 = 0.0,
  sun_speed: F64 = 0.0,
  drones: Size = 0,
  // How strongly the swarm heaves.
  swell: F64 = 3.0,
  // Whether the swarm shows a ring to aim for.
  has_guide: Bool = true,
  // A win in this many seconds earns three stars.
  par: Int,
}

// Whether the day's map has this site at this place.
pub spec fn Level.has(self, site: Site, place: Place) -> Bool {
  (site == :oak and place == @oak)
    or any rival in @rivals { rival.hollow.site == site and rival.hollow.place == place }
}

pub fn Level.quorum_for(self, is_short: Bool) -> Int {
  if is_short { @quorum / 2 } else { @quorum }
}

pub fn Level.hollows(self) -> List<Hollow> {
  claim result.size == 1 + @rivals.size and result[0] == Hollow { site: :oak, place: @oak }
  claim every index, rival in @rivals { result[1 + index] == rival.hollow }
  claim every hollow in result { @has(hollow.site, hollow.place) }

  [Hollow { site: :oak, place: @oak }] + @rivals.map(rival => rival.hollow)
}

fn place(degrees: Int, meters: Int) -> Place { Place.at(F64(degrees).to_radians(), F64(meters)) }

fn rival(site: Site, degrees: Int, meters: Int, pause: F64, hunts_from: F64? = none) -> Rival {
  Rival { hollow: Hollow { site, place: place(degrees, meters) }, pause, hunts_from }
}

pub const levels: List<Level> = [
  Level {
    title: "First Steps",
    briefing: "Dance the way to the oak that you've found.",
    oak: place(40, 700),
    quorum: 20,
    par: 35,
  },
  Level {
    title: "A Rival",
    briefing: "Another scout is dancing for a chimney. "
      + "A bee who watches you both will fly somewhere in between, and find nothing.",
    oak: place(295, 750),
    rivals: [rival(:chimney, 130, 650, 3.4)],
    quorum: 30,
    drones: 1,
    par: 40,
  },
  Level {
    title: "Morning Sun",
    briefing: "Straight up the swarm means toward the sun, and today the sun is in the east. "
      + "Watch out for blundering drones.",
    oak: place(160, 850),
    rivals: [rival(:birdhouse, 320, 600, 2.6)],
    quorum: 30,
    sun: 90.0,
    drones: 3,
    swell: 5.0,
    par: 45,
  },
  Level {
    title: "The Long Way",
    briefing: "The oak is far off, so a small slip is a big miss. "
      + "Two nearer homes have scouts of their own.",
    oak: place(75, 1000),
    rivals: [rival(:chimney, 200, 550, 2.0), rival(:barrel, 310, 700, 2.0)],
    quorum: 30,
    sun: 180.0,
    drones: 3,
    swell: 7.0,
    par: 55,
  },
  Level {
    title: "By Heart",
    briefing: "There is no ring to aim for today. "
      + "Read the angle between the sun and the oak on the map, and count the seconds.",
    oak: place(330, 750),
    rivals: [rival(:barrel, 100, 800, 2.4)],
    quorum: 30,
    sun: 240.0,
    drones: 2,
    swell: 5.0,
    has_guide: false,
    par: 55,
  },
  Level {
    title: "The Great Debate",
    briefing: "Three rivals, no ring, and a sun that won't keep still. "
      + "As it moves, your dance has to turn to match.",
    oak: place(215, 800),
    rivals: [
      rival(:chimney, 20, 700, 1.9),
      rival(:birdhouse, 115, 600, 1.9),
      rival(:barrel, 290, 900, 1.9),
    ],
    quorum: 30,
    sun: 140.0,
    sun_speed: 1.0,
    drones: 4,
    swell: 7.0,
    has_guide: false,
    par: 80,
  },
  Level {
    title: "A Word to Stop",
    briefing: "This rival is as quick as you are. Walk up until she's marked, and give her the "
      + "stop signal: the right button, ↓, S or Stop.",
    oak: place(120, 1000),
    rivals: [rival(:birdhouse, 10, 650, 0.0)],
    quorum: 30,
    sun: 60.0,
    drones: 1,
    par: 55,
  },
  Level {
    title: "Tit for Tat",
    briefing: "Today your rivals signal too. When a red circle fills around one, "
      + "step out of it, or signal her first.",
    oak: place(15, 750),
    rivals: [
      rival(:barrel, 150, 650, 2.0, hunts_from: 5.0),
      rival(:chimney, 265, 800, 2.0, hunts_from: 12.0),
    ],
    quorum: 30,
    sun: 300.0,
    drones: 2,
    swell: 5.0,
    par: 65,
  },
  Level {
    title: "The Last Word",
    briefing: "Three quick rivals, and all of them signal. Dancing alone won't be enough, "
      + "so choose when to leave your audience.",
    oak: place(260, 850),
    rivals: [
      rival(:birdhouse, 35, 600, 1.2, hunts_from: 6.0),
      rival(:barrel, 110, 750, 1.2, hunts_from: 9.0),
      rival(:chimney, 185, 550, 1.2, hunts_from: 12.0),
    ],
    quorum: 30,
    sun: 200.0,
    sun_speed: 0.5,
    drones: 3,
    swell: 6.0,
    par: 90,
  },
]
