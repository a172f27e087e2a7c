// The bees on the swarm's surface, and what can be told about each by looking at her.
import browser
import ../rules/bee { Bee }
import ../rules/flight
import ../rules/game { Game, player }
import ../rules/signal
import ../rules/site { Site }
import ../rules/swarm { Mind, Sighting }
import ../rules/vector { Vector }
import ./honeybee { Pose }
import ./shapes { Pen, disc, faded, glow, placed, ring }

// She's in sight for this many seconds after she takes off, and before she lands.
const seconds_in_sight = 0.7

// Everyone who is standing on the swarm, but for the player.
pub fn paint_standing(pen: Pen, game: Game) {
  // Every other supporter is marked, and only with the color of the site that she supports.
  claim paint_supporter.calls.size == game.swarm.minds.count(it => it is :supporting(_)) - 1
  claim before paint_supporter(_, bee, color, _, _) {
    any number, it in game.bees {
      identical(bee, it) and game.swarm.minds[number] is :supporting(site) and color == site.color
    }
  }

  for number, bee in game.bees {
    invariant paint_supporter.calls.size
      == game.swarm.minds[..number].count(it => it is :supporting(_)) - min(number, 1)

    if number == player { continue }
    match game.swarm.minds[number] {
      :away(_) => {}
      :undecided(seen) => paint_undecided(pen, bee, seen, game.time)
      :supporting(site) => {
        is_dancing = signal.dancing_for(game, number) is not none
        paint_supporter(pen, bee, site.color, is_dancing, game.time)
      }
    }
  }

  for drone in game.drones {
    pose = Pose { stride: (game.time * 9.0).sin(), wings: 0.4 }
    placed(pen, drone.body.position, drone.body.heading, 1.65, () => {
      honeybee.paint(pen, honeybee.drone, pose)
      for x in [-2.8, 2.8] { shapes.oval(pen, x, -12.5, 3.1, 3.8, "#a8402c") }
    })
  }
}

fn paint_undecided(pen: Pen, bee: Bee, seen: [Sighting], time: F64) {
  coat = if seen.is_empty() { honeybee.idle } else { honeybee.alert }
  placed(
    pen,
    bee.body.position,
    bee.body.heading,
    1.0,
    () => honeybee.paint(pen, coat, pose_of(bee, time)),
  )
}

fn paint_supporter(pen: Pen, bee: Bee, color: Str, is_dancing: Bool, time: F64) {
  if is_dancing {
    faded(pen, 0.75, () => glow(pen, bee.body.position, 30.0, color))
  }

  placed(pen, bee.body.position, bee.body.heading, if is_dancing { 1.1 } else { 1.0 }, () => {
    honeybee.paint(pen, if is_dancing { honeybee.alert } else { honeybee.idle }, pose_of(bee, time))
    honeybee.paint_dab(pen, color)
  })
}

pub fn paint_player(pen: Pen, game: Game) {
  bee = game.bees[player]
  faded(pen, 0.9, () => glow(pen, bee.body.position, 42.0, "#fff6d8"))

  // While she waggles, her patch of light marks her out, and the only ring is the one to aim for.
  if not game.player_dance().is_waggling() { ring(pen, bee.body.position, 32.0, "#ffffffd9", 2.0) }
  placed(pen, bee.body.position, bee.body.heading, 1.4, () => {
    honeybee.paint(pen, honeybee.scout, pose_of(bee, game.time))
    honeybee.paint_dab(pen, Site.oak.color)
  })
}

fn pose_of(bee: Bee, time: F64) -> Pose {
  // Her legs move with the ground that she covers, so they rest when she does.
  stride = ((bee.body.position.x + 0.7 * bee.body.position.y) * 0.5).sin()
  if not bee.is_waggling() { return Pose { stride } }
  Pose { stride, waggle: 0.55 * (time * 62.0).sin(), wings: 0.75 + 0.2 * (time * 90.0).sin() }
}

pub fn paint_beads(pen: Pen, game: Game) {
  // Every bee who has seen a run has beads above her, and they're her own.
  claim paint_beads_above.calls.size == game.swarm.minds.count(it => it is :undecided([_, ..]))
  claim before paint_beads_above(_, bee, seen) {
    any number, it in game.bees {
      identical(bee, it) and game.swarm.minds[number] is :undecided(her_own) and seen == her_own
    }
  }

  for number, bee in game.bees {
    :undecided(seen) = game.swarm.minds[number] else continue
    if not seen.is_empty() { paint_beads_above(pen, bee, seen) }
  }
}

fn paint_beads_above(pen: Pen, bee: Bee, seen: [Sighting]) {
  // There's a bead for every run that she wants to see, and those that she has seen are filled in.
  claim paint_bead.calls.size == bee.runs_wanted
  claim before paint_bead(_, _, danced_for) {
    danced_for == seen.get(paint_bead.calls.size)?.danced_for
  }

  for index in 0..bee.runs_wanted {
    across = 8.0 * (F64(index) - F64(bee.runs_wanted - 1) / 2.0)
    paint_bead(pen, bee.body.position + Vector { x: across, y: -19.0 }, seen.get(index)?.danced_for)
  }
}

// A run that has been seen is in its dancer's color.
fn paint_bead(pen: Pen, spot: Vector, danced_for: Site?) {
  disc(pen, spot, 4.4, "#1c1208")
  disc(pen, spot, 3.2, danced_for?.color else "#5d4a30")
}

// Recruits who are just leaving or coming back. They fly at the angle that was danced.
pub fn paint_flying(pen: Pen, game: Game) {
  for number, bee in game.bees {
    :away(destination) = game.swarm.minds[number] else continue
    angle = destination.bearing() - game.sun()
    seconds_left = flight.round_trip_seconds(destination) - bee.clock
    height = min(bee.clock, seconds_left) / seconds_in_sight
    if height >= 1.0 { continue }
    position = bee.body.position + Vector.at_angle(angle, 420.0 * height * height)
    heading = if bee.clock < seconds_left { angle } else { angle + 180.0.to_radians() }
    faded(
      pen,
      3.0 * (1.0 - height),
      () => paint_airborne(pen, position, heading, height, game.time),
    )
  }
}

// She looks larger as `height` goes from 0 to 1.
pub fn paint_airborne(pen: Pen, position: Vector, heading: F64, height: F64, time: F64) {
  pose = Pose { wings: 1.2 + 0.35 * (time * 110.0).sin() }
  placed(
    pen,
    position,
    heading,
    1.0 + 0.9 * height,
    () => honeybee.paint(pen, honeybee.alert, pose),
  )
}
