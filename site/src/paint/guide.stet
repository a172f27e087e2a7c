// The marks that help the player to dance: who can see her, where she has been and where to go.
import browser
import ../rules/dance { waggling }
import ../rules/figure { Figure, Side, return_radius }
import ../rules/game { Game }
import ../rules/run { Run, directions_to, meters_per_second }
import ../rules/site { Site, search_radius }
import ../rules/vector { Vector, turn_between }
import ./shapes { Pen, chalk, dashed, disc, faded, ink, label, line, placed, ring, sun_orange }

// The aiming marks are the map in small, at the scale where a straight run ends on its target.
const units_per_meter = waggling.speed / meters_per_second

const ring_shade = "{ink}80"

// Everything that goes under the bees.
pub fn paint_ground(pen: Pen, game: Game) {
  // The light is for the run that's under way, or else for her last.
  claim before paint_reach(_, run, _) {
    if game.player_run() is some(current) {
      identical(run, current)
    } else {
      game.performances.last() is some(last) and identical(run, last.run)
    }
  }

  claim if game.player_run() is not none { paint_reach called }

  if game.player_run() is some(run) {
    paint_reach(pen, run, 1.0)
  } else if game.performances.last() is some(last) {
    paint_reach(pen, last.run, 1.0 - (game.time - last.time) * 1.5)
  }
}

// Those who stand in this patch of light when the run ends are the ones who have watched it.
fn paint_reach(pen: Pen, run: Run, brightness: F64) {
  // It follows the run's track, and spreads to each side by the run's reach.
  claim before line(_, points, _, width) {
    identical(points, run.track) and identical(width, 2.0 * run.reach)
  }

  claim line called

  faded(pen, 0.3 * brightness, () => line(pen, run.track, "#ffe08a", 2.0 * run.reach))
}

// Her trail, and either the way to aim or the way back to her start. These go over the crowd.
pub fn paint_directions(pen: Pen, game: Game) {
  paint_trail(pen, game)
  dance = game.player_dance()
  if game.player_run() is some(run) and dance.current_figure() is some(figure) {
    paint_aim(pen, game, figure.start)
    paint_run(pen, run, figure)
  } else {
    if dance.figure is some(figure) and game.performances.last() is some(last) {
      paint_way_back(pen, figure, last.run)
    }

    body = game.player_body()
    if not is_looping_back(game) { paint_aim(pen, game, body.position) }
    placed(
      pen,
      body.position,
      body.heading,
      1.0,
      () => shapes.fill_path(pen, "M0-46 7-33H-7Z", "#ffffff"),
    )
  }
}

// A ring that ran on ahead of her would lure her away from her loop. It comes back when she reaches
// her start, or has plainly gone to dance somewhere else.
fn is_looping_back(game: Game) -> Bool {
  last = game.performances.last() else return false
  figure = game.player_dance().figure else return false
  game.time - last.time < 2.5
    and figure.start.distance_to(game.player_body().position) > return_radius
}

fn paint_trail(pen: Pen, game: Game) {
  for index in 1..game.trail.size {
    points = game.trail[index - 1..index + 1]
    faded(pen, 0.75 * F64(index) / F64(game.trail.size), () => line(pen, points, chalk, 2.5))
  }
}

fn paint_aim(pen: Pen, game: Game, start: Vector) {
  dashed(pen, 6.0, 6.0, () => line(pen, [start, start - Vector { y: 78.0 }], sun_orange, 2.0))
  shapes.sun(pen, start - Vector { y: 88.0 }, 6.0)
  if not game.level.has_guide { return }

  (angle, seconds) = directions_to(game.level.oak, game.sun())
  target = start + Vector.at_angle(angle, seconds * waggling.speed)
  radius = F64(search_radius) * units_per_meter
  shapes.wedge(pen, start, 44.0, 0.0, turn_between(0.0, angle))
  line(pen, [start, target - Vector.at_angle(angle, radius)], ink, 6.0)
  line(pen, [start, target - Vector.at_angle(angle, radius)], Site.oak.color, 2.5)
  disc(pen, target, radius, ring_shade)
  ring(pen, target, radius, ink, 8.0)
  ring(pen, target, radius, Site.oak.color, 4.0)
}

fn paint_run(pen: Pen, run: Run, figure: Figure) {
  line(pen, [figure.start, tip_of(run, figure)], "#ffffff", 3.0)
  faded(pen, 3.0 - 2.5 * run.seconds, () => {
    label(
      pen,
      remark_on(figure),
      figure.start + Vector { y: 34.0 - 14.0 * run.seconds },
      17.0,
      chalk,
    )
  })
}

// The white dot is where the run points so far. It goes on top, since the bee is usually under it.
pub fn paint_dot(pen: Pen, game: Game) {
  run = game.player_run() else return
  figure = game.player_dance().current_figure() else return
  tip = tip_of(run, figure)
  disc(pen, tip, 8.0, ink)
  disc(pen, tip, 6.0, "#ffffff")
  label(pen, "{run.seconds.to_fixed(1)} s", tip - Vector { y: 48.0 }, 17.0, "#ffffff")
}

fn tip_of(run: Run, figure: Figure) -> Vector {
  figure.start + Vector.at_angle(run.angle, run.seconds * waggling.speed)
}

fn remark_on(figure: Figure) -> Str {
  match figure.approach {
    :fresh_start => ""
    :new_side(_) => if figure.flair > 1 { "Figure eight!" } else { "Good loop!" }
    :same_side(_) => "Same side again"
    :straight_back => "Loop wider"
  }
}

// A circle around the last run's start, and the loop that leads there.
fn paint_way_back(pen: Pen, figure: Figure, run: Run) {
  length = figure.start.distance_to(run.track.last() else figure.start)
  side = (figure.next_side() else if figure.swing < 0.0 { Side.left } else { Side.right }).sign()
  dashed(pen, 1.0, 8.0, () => ring(pen, figure.start, return_radius, chalk, 3.0))
  placed(pen, figure.start, figure.angle, 1.0, () => {
    curve = "M0 {-length}C{side * 115.0} {-length - 30.0} {side * 115.0} 30 {side * 12.0} 6"
    dashed(pen, 9.0, 8.0, () => shapes.stroke_path(pen, curve, "#9fe8c8", 3.0))
    shapes.stroke_path(pen, "M{side * 24.0} -1 {side * 12.0} 6 {side * 21.0} 16", "#9fe8c8", 3.0)
  })
}
