// One line of advice, for whatever the player is doing now.
import ./game { Game, player }
import ./hunt
import ./level { Level }
import ./place { Place }
import ./run { directions_to }
import ./signal
import ./site { search_radius, site_found_at }
import ./vector { turn_between }

// A rival who is dancing this near to a watcher is likely to be seen by her.
const near_watchers = 50.0

pub fn advice(game: Game) -> Text {
  (_, seconds) = directions_to(game.level.oak, game.sun())
  dance = game.player_dance()
  if signal.is_silenced(game, player) {
    return "A rival has stopped you. You can walk, but can't waggle or signal yet."
  }

  if dance.hitch == some(:silence) {
    return "Your silence is over. Let go, and press again to waggle."
  }

  if is_warned(game) {
    if dance.is_waggling() {
      return "She's about to stop you! Let go, and step away or signal."
    }

    return "She's about to stop you! Step away, or signal first."
  }

  if dance.is_waggling() {
    if game.level.has_guide { return "Let go when the white dot is in the gold ring." }
    return "Keep your line, and let go at {seconds.to_fixed(1)} seconds."
  }

  last = game.performances.last() else {
    if game.level.has_guide { return "Hold to waggle along the line to the gold ring." }
    return "Straight up is toward the sun. Hold to waggle the way to the oak."
  }

  if last.audience == 0 {
    return "No undecided bee was close enough to watch. Find a crowd."
  }

  "{verdict(last.run.points_to(), game.level)} {next_move(game)}"
}

fn next_move(game: Game) -> Str {
  dance = game.player_dance()
  if dance.hitch == some(:edge_of_map) { return "The map ends there, so let go." }
  if signal.wait_left(game) is none and is_rival_near_watchers(game) {
    return "Signal the rival near your watchers!"
  }

  if dance.figure?.next_side() is none {
    "Loop back to the start."
  } else {
    "Loop back by the other side."
  }
}

// Whether a rival's warning would stop the player if it ended now.
fn is_warned(game: Game) -> Bool {
  for scout in player + 1..game.scout_count {
    if hunt.stage_of(game, scout) is :warning(_) and signal.target(game, scout) == some(player) {
      return true
    }
  }

  false
}

// The player's watchers are those whose latest bead came from her.
fn is_rival_near_watchers(game: Game) -> Bool {
  for watcher, bee in game.bees {
    if game.swarm.minds[watcher] is not :undecided([_, ..]) or bee.watching != player { continue }
    for dancer in 0..game.bees.size {
      site = signal.dancing_for(game, dancer) else continue
      if site != :oak and signal.gap(game, watcher, dancer) <= near_watchers { return true }
    }
  }

  false
}

fn verdict(place: Place, level: Level) -> Text {
  match site_found_at(place, level.hollows()) {
    some(:oak) => "Right on the oak!"
    some(rival) => "That points to the {rival.title}!"
    none => "Missed: {corrections(place, level.oak).join(" and ")}."
  }
}

// Any miss is off by more than half the search radius in at least one of these two ways.
fn corrections(place: Place, oak: Place) -> List<Text> {
  slack = F64(search_radius) / 2.0
  aside = turn_between(place.bearing(), oak.bearing()) * oak.meters()
  short = oak.meters() - place.meters()
  var found = List<Text>()
  if aside > slack { found.push("aim clockwise") }
  if aside < -slack { found.push("aim counterclockwise") }
  if short > slack { found.push("hold longer") }
  if short < -slack { found.push("let go sooner") }
  found
}
