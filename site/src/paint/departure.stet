// The swarm takes off for the home that it has chosen. `seconds` counts from the choice.
import browser
import random
import ../rules/bee { random_spot }
import ../rules/body { floor_radius }
import ../rules/game { Game }
import ../rules/site { Site }
import ../rules/vector { Vector }
import ./chart
import ./country
import ./crowd
import ./shapes { Pen, faded, ring }

// After this long, the bough is bare and the swarm has arrived.
pub const duration = 4.0

// The bees from underfoot, who come to light as the cluster breaks up.
const hidden_bees = 160

pub fn paint_takeoff(pen: Pen, game: Game, choice: Site, seconds: F64) {
  proved require game.swarm.choice == some(choice)
  claim before Game.place_of(_, site) { site == choice }

  if seconds >= duration { return }
  angle = game.place_of(choice).bearing() - game.sun()

  // The same seed at each frame gives each bee the same flight.
  var rng = random.new(1)
  for number in 0..game.bees.size + hidden_bees {
    body = game.bees.get(number)?.body
    start = body?.position else random_spot(floor_radius, edit rng)
    aloft = seconds - 1.8 * rng.float()
    course = angle + 0.25 * rng.normal()
    if aloft > 0.0 {
      swirl = Vector.at_angle(F64(number) + aloft * 5.0, 40.0 * min(aloft, 1.0))
      position = start + swirl + Vector.at_angle(course, 220.0 * aloft * aloft)
      crowd.paint_airborne(pen, position, course, min(aloft / 2.0, 1.0), seconds + F64(number))
    } else if body is some(standing) and game.is_home(number) {
      crowd.paint_airborne(pen, start, standing.heading, 0.0, seconds + F64(number))
    }
  }
}

// The swarm crosses the map in a long cloud, and then circles its new home.
pub fn paint_journey(pen: Pen, game: Game, choice: Site, seconds: F64) {
  proved require game.swarm.choice == some(choice)
  claim before country.spot_of(place) { game.level.has(choice, place) }

  home = country.spot_of(game.place_of(choice))
  pulse = seconds.floor_mod(1.6) / 1.6
  faded(pen, 1.0 - pulse, () => ring(pen, home, 22.0 + 30.0 * pulse, choice.color, 4.0))

  var rng = random.new(2)
  for number in 0..45 {
    progress = ((seconds - 1.8 * rng.float()) / (duration - 1.8)).clamp(0.0, 1.0)
    radius = (6.0 + 28.0 * progress) * (0.8 + 0.5 * rng.float())
    orbit = Vector.at_angle(F64(number) + seconds * (1.0 + rng.float()), radius)
    chart.paint_recruit(pen, home * progress + orbit, choice.color)
  }
}
