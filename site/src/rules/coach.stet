// One line of advice, for whatever the player is doing now.
import ./game { Game }
import ./level { Level }
import ./place { Place }
import ./run { directions_to }
import ./site { search_radius, site_found_at }
import ./vector { turn_between }

pub fn advice(game: Game) -> Text {
  (_, seconds) = directions_to(game.level.oak, game.sun())
  dance = game.player_dance()
  if dance.is_waggling() {
    if game.level.has_guide { return "Let go when the white dot is in the gold ring." }
    return "Keep your line, and let go at {seconds.to_fixed(1)} seconds."
  }

  last = game.performances.last() else {
    if game.level.has_guide { return "Hold to waggle along the line to the gold ring." }
    return "Straight up is toward the sun. Hold to waggle the way to the oak."
  }

  if last.audience == 0 {
    return "No undecided bee was close enough to watch. Find a crowd."
  }

  route = if dance.figure?.next_side() is none { "to the start" } else { "by the other side" }
  "{verdict(last.run.points_to(), game.level)} Loop back {route}."
}

fn verdict(place: Place, level: Level) -> Text {
  match site_found_at(place, level.hollows()) {
    some(:oak) => "Right on the oak!"
    some(rival) => "That points to the {rival.title}!"
    none => "Missed: {corrections(place, level.oak).join(" and ")}."
  }
}

// Any miss is off by more than half the search radius in at least one of these two ways.
fn corrections(place: Place, oak: Place) -> List<Text> {
  slack = F64(search_radius) / 2.0
  aside = turn_between(place.bearing(), oak.bearing()) * oak.meters()
  short = oak.meters() - place.meters()
  var found = List<Text>()
  if aside > slack { found.push("aim clockwise") }
  if aside < -slack { found.push("aim counterclockwise") }
  if short > slack { found.push("hold longer") }
  if short < -slack { found.push("let go sooner") }
  found
}
