// The moving picture on the map: the sun, the recruits, and where the player's runs point.
import browser
import math { tau }
import ../rules/flight
import ../rules/game { Game }
import ../rules/place { Place }
import ../rules/site { search_radius, site_found_at }
import ../rules/vector { Vector, turn_between }
import ./country { spot_of }
import ./departure
import ./shapes { Pen, chalk, dashed, disc, faded, ink, line, oval, ring }

// One of the player's runs stays on the map for this many seconds.
const mark_seconds = 16.0

pub fn paint(canvas: HTMLCanvasElement, game: Game, seconds_since_choice: F64) {
  pen = shapes.fresh_pen(canvas, country.size, country.origin) else return
  paint_sun(pen, game)
  if game.swarm.choice is some(choice) {
    departure.paint_journey(pen, game, choice, seconds_since_choice)
    return
  }

  paint_past_runs(pen, game)
  paint_recruits(pen, game)
  if game.player_run() is some(run) { paint_pointer(pen, run.points_to()) }
  paint_swarm(pen)
}

// The wedge between the sun and the oak is the angle to dance.
fn paint_sun(pen: Pen, game: Game) {
  sun = Vector.at_angle(game.sun(), country.radius)
  shapes.wedge(pen, Vector {}, 52.0, game.sun(), turn_between(game.sun(), game.level.oak.bearing()))
  dashed(pen, 7.0, 6.0, () => line(pen, [Vector {}, sun], "#e07800", 2.2))
  shapes.sun(pen, sun, 12.0)
}

fn paint_past_runs(pen: Pen, game: Game) {
  for performance in game.performances {
    freshness = 1.0 - (game.time - performance.time) / mark_seconds
    if freshness <= 0.0 { continue }
    spot = spot_of(performance.run.points_to())
    faded(pen, 2.0 * freshness, () => {
      disc(pen, spot, 4.6, ink)
      disc(pen, spot, 3.2, "#ffffff")
    })
  }
}

fn paint_pointer(pen: Pen, target: Place) {
  spot = spot_of(target)
  line(pen, [Vector {}, spot], ink, 5.0)
  disc(pen, spot, 8.0, ink)
  line(pen, [Vector {}, spot], "#ffffff", 2.5)
  disc(pen, spot, 6.0, "#ffffff")
}

// A recruit flies home in the color of the site that she has found, or in gray if she found none.
fn paint_recruits(pen: Pen, game: Game) {
  hollows = game.level.hollows()
  for number, mind in game.swarm.minds {
    :away(destination) = mind else continue
    spot = spot_of(destination)

    // Those who watched the same runs go to the same place, and this keeps them from hiding each
    // other on the way.
    quirk = F64(number) * 2.4
    weave = Vector.at_angle(quirk + game.time * 3.0, 7.0)
    match flight.stage_after(game.bees[number].clock, destination) {
      :outbound(part) => paint_recruit(pen, spot * part + weave, chalk)
      :searching(part) => {
        sweep = (part * tau / 2.0).sin() * F64(search_radius) * country.units_per_meter * 0.7
        paint_recruit(pen, spot + weave + Vector.at_angle(quirk + part * tau, sweep), chalk)
      }
      :homebound(part) => {
        color = site_found_at(destination, hollows)?.color else "#7c8078"
        paint_recruit(pen, spot * (1.0 - part) + weave, color)
      }
      :landed => {}
    }
  }
}

pub fn paint_recruit(pen: Pen, spot: Vector, color: Str) {
  for side in [-1.0, 1.0] {
    oval(pen, spot.x + side * 2.6, spot.y - 3.6, 1.9, 3.2, "#ffffffd0", tilt: side * 0.6)
  }

  oval(pen, spot.x, spot.y, 5.2, 3.9, ink)
  oval(pen, spot.x, spot.y, 4.0, 2.7, color)
  line(pen, [spot - Vector { y: 2.6 }, spot + Vector { y: 2.6 }], ink, 1.4)
}

// It hangs from its bough, in the middle of the map.
fn paint_swarm(pen: Pen) {
  disc(pen, Vector {}, 13.0, "#fffaf0")
  shapes.fill_path(pen, "M-7-5H7Q10 5 0 10Q-10 5-7-5", "#9a6420")
  shapes.stroke_path(pen, "M-7 0Q0 2 7 0M-5 5Q0 6.5 5 5", "#3a240c", 1.4)
  shapes.stroke_path(pen, "M-9-5 9-7", "#3a240c", 3.0)
}
