// The moving picture of the swarm's surface.
import browser
import ../rules/game { Game }
import ./bough
import ./crowd
import ./departure
import ./guide
import ./shapes
import ./stops

pub fn paint(canvas: HTMLCanvasElement, game: Game, is_playing: Bool, seconds_since_choice: F64) {
  // No flying bee covers the white dot or its seconds.
  claim after crowd.paint_flying(_, _) returned _ { guide.paint_dot called }

  pen = shapes.fresh_pen(canvas, bough.size, bough.origin) else return
  if game.swarm.choice is some(choice) {
    departure.paint_takeoff(pen, game, choice, seconds_since_choice)
    return
  }

  guide.paint_ground(pen, game)
  crowd.paint_standing(pen, game)
  crowd.paint_beads(pen, game)
  guide.paint_directions(pen, game)
  stops.paint_warnings(pen, game)
  crowd.paint_player(pen, game)
  crowd.paint_flying(pen, game)
  stops.paint_effects(pen, game)
  if is_playing { stops.paint_target(pen, game) }
  guide.paint_dot(pen, game)
}
