// A referee follows whole days, with rivals, recruits and drones, and works out from README.md's
// rules what every bee should think after every frame. It doesn't matter to her who wins, so a
// change of seed or of balance can't upset her. Don't have her call the swarm's own functions.
import ./flight
import ./game { Game }
import ./helpers { dance_for, finished_run, frame }
import ./level { Level, levels }
import ./place { Place }
import ./run { Run }
import ./site { Site }
import ./swarm { Mind, Sighting }

// A bee strolls less than this in a frame.
const longest_stroll = 0.5

data Note { mind: Mind, seconds: F64 = 0.0 }

data Referee {
  notes: List<Note>,
  choice: Site? = none,
  // How many of these she has seen, which shows that the day tried the rules.
  recruits_runs_watched: Int = 0,
  lapses: Int = 0,
}

fn Referee.new(game: Game) -> Referee {
  scouts = [Site.oak] + game.level.rivals.map(it => it.hollow.site)
  Referee {
    notes: List.filled_by(game.bees.size, number => {
      Note { mind: scouts.get(number).map(it => Mind.supporting(it)) else :undecided([]) }
    }),
  }
}

fn is_scout(game: Game, number: Int) -> Bool { number <= game.level.rivals.size }

// The bees take turns by their numbers.
fn Referee.follow(edit self, before: Game, now: Game) {
  for number in 0..@notes.size {
    if @choice is not none { break }
    @think(now, number)
    if finished_run(before, now, number) is some(run) { @watch(before, now, number, run) }
  }

  for number, note in @notes {
    expect (now.time, number, now.swarm.minds[number]) == (now.time, number, note.mind)
  }

  expect now.swarm.choice == @choice
  for site in Site.all { expect now.swarm.support(site) == @tally(site) }
}

fn Referee.tally(self, site: Site) -> Int { @notes.count(it => it.mind == :supporting(site)) }

fn Referee.think(edit self, game: Game, number: Size) {
  @notes[number].seconds += frame
  seconds = @notes[number].seconds
  mind: Mind = match @notes[number].mind {
    :undecided(seen) if seen.size == game.bees[number].runs_wanted => :away(middle_of(seen))
    :undecided([_, ..]) if seconds > 8.0 => :undecided([])
    :away(destination) if seconds >= flight.round_trip_seconds(destination) => {
      home_from(game.level, destination)
    }
    :supporting(site) if seconds > site.loyalty and not is_scout(game, number) => {
      @lapses += 1
      :undecided([])
    }
    else => return
  }

  @notes[number] = Note { mind }
  if mind is :supporting(site) and @tally(site) == game.level.quorum { @choice = site }
}

fn middle_of(seen: [Sighting]) -> Place {
  Place {
    east: seen.sum(it => Int(it.place.east)) / seen.size,
    north: seen.sum(it => Int(it.place.north)) / seen.size,
  }
}

fn is_near(a: Place, b: Place) -> Bool { (a.offset() - b.offset()).length() <= 110.0 }

fn home_from(level: Level, destination: Place) -> Mind {
  if is_near(level.oak, destination) { return :supporting(:oak) }
  rival =
    level.rivals.first_where(it => is_near(it.hollow.place, destination)) else return :undecided([])
  :supporting(rival.hollow.site)
}

fn Referee.watch(edit self, before: Game, now: Game, dancer: Size, run: Run) {
  :supporting(site) = @notes[dancer].mind else panic("bee {dancer} danced, but supports nothing")
  sighting = Sighting { place: run.points_to(), danced_for: site }
  for number in 0..@notes.size {
    :undecided(seen) = @notes[number].mind else continue
    if seen.size == now.bees[number].runs_wanted { continue }
    position = before.bees[number].body.position
    distance = run.track.map(spot => (spot - position).length()).min() else panic("no track")

    // A bee whose turn came first has strolled on since the last frame. If that could have taken
    // her over the edge, the referee can't see where she stood, and takes her word for it.
    is_in_doubt = number < dancer and (distance - run.reach).abs() < longest_stroll
    has_watched = if is_in_doubt {
      now.swarm.minds[number] is :undecided(told) and told.has(sighting)
    } else {
      distance <= run.reach
    }

    if not has_watched { continue }
    @notes[number] = Note { mind: :undecided(seen + [sighting]) }
    if not is_scout(now, dancer) { @recruits_runs_watched += 1 }
  }
}

fn refereed(level: Level, seed: Int, seconds: F64) -> Referee {
  var game = Game(level, seed), before = copy game
  var referee = Referee(game)
  dance_for(edit game, level.oak, seconds, now => {
    referee.follow(before, now)
    before = copy now
  })

  referee
}

test "on every day, each bee watches, flies and supports as the rules say, until the choice" {
  set_time_limit(2m)
  day = each(0..levels.size)
  referee = refereed(levels[day], day, 600.0)
  expect referee.choice is not none and referee.recruits_runs_watched > 0
}

test "the rules still hold in a debate that's long enough for supporters to lose interest" {
  set_time_limit(2m)
  referee = refereed(Level { ..levels[5], quorum: 200 }, 1, 220.0)
  expect referee.lapses > 0
}
