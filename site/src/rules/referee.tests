// A referee follows whole days, with rivals, recruits and drones, and works out from README.md's
// rules what every bee should think after every frame. It doesn't matter to her who wins, so a
// change of seed or of balance can't upset her. Don't have her call the swarm's own functions.
import random
import ./flight
import ./game { Game, player }
import ./helpers { finished_run, frame }
import ./hunt
import ./level { Level, levels }
import ./place { Place }
import ./routine { Manner, Routine }
import ./run { Run }
import ./site { Site }
import ./swarm { Mind, Sighting }
import ./vector { Vector }

// A bee strolls less than this in a frame.
const longest_stroll = 0.5

data Note { mind: Mind, seconds: F64 = 0.0 }

// When a scout last signaled, was last stopped, and began the warning that she's showing.
data ScoutNote { signaled_at: F64 = -100.0, stopped_at: F64 = -100.0, warned_at: F64? = none }

data Referee {
  notes: List<Note>,
  scouts: List<ScoutNote>,
  choice: Site? = none,
  quorum: Int,
  // Each tally that a site has reached today.
  reached: Set<Int> = Set(),
  // How many of these she has seen, which shows that the day tried the rules.
  recruits_runs_watched: Int = 0,
  lapses: Int = 0,
  flips: Int = 0,
  refusals: Int = 0,
  // The sender and the receiver of each signal.
  signals: List<(Size, Size)> = [],
}

fn Referee.new(game: Game) -> Referee {
  scouts = [Site.oak] + game.level.rivals.map(it => it.hollow.site)
  Referee {
    notes: List.filled_by(game.bees.size, number => {
      Note { mind: scouts.get(number).map(it => Mind.supporting(it)) else :undecided([]) }
    }),
    scouts: List.filled(scouts.size, ScoutNote {}),
    quorum: game.level.quorum,
  }
}

fn is_scout(game: Game, number: Int) -> Bool { number <= game.level.rivals.size }

// The bees take turns by their numbers, and then the rivals signal.
fn Referee.follow(edit self, before: Game, now: Game) {
  for number in 0..@notes.size {
    if @choice is not none { break }
    @think(now, number)
    if run_of(before, now, number) is some(run) { @watch(before, now, number, run) }
  }

  for scout in player + 1..@scouts.size { @follow_warning(now, scout) }
  @compare(now)
}

fn Referee.compare(self, now: Game) {
  expect now.signals.map(it => (it.sender, it.receiver)) == @signals
  for scout in 0..@scouts.size {
    expect not (@is_silenced(now, scout) and is_waggling(now, scout))
  }

  for number, note in @notes {
    expect (now.time, number, now.swarm.minds[number]) == (now.time, number, note.mind)
  }

  expect now.swarm.choice == @choice and now.swarm.quorum == @quorum
  for site in Site.all { expect now.swarm.support(site) == @tally(site) }
}

fn is_waggling(game: Game, number: Size) -> Bool {
  game.bees[number].dancer?.dance.is_waggling() else false
}

// The run that a bee finished in this frame. One who was stopped in it may have finished just
// before, so the referee looks at whether she was about to.
fn run_of(before: Game, now: Game, number: Size) -> Run? {
  if number == player { return now.performances.get(before.performances.size)?.run }
  if not now.signals[before.signals.size..].any(it => it.receiver == number) {
    return finished_run(before, now, number)
  }

  var dancer = try before.bees[number].dancer, body = before.bees[number].body, rng = random.new(0)
  steering = dancer.routine.steer(body, now.sun(), frame, edit rng)
  dancer.dance.advance(edit body, steering, now.sun(), frame)
}

fn Referee.is_silenced(self, game: Game, number: Size) -> Bool {
  seconds = if number == player { 3.0 } else { 10.0 }
  @scouts.get(number) is some(scout) and game.time - scout.stopped_at < seconds
}

// Those who are within two bee lengths of the sender and dancing, nearest first. One who has been
// stopped in this frame has no dance left to see, so the game is asked whether she was.
fn Referee.dancers_near(self, game: Game, sender: Size) -> List<Size> {
  var found = List<(F64, Size)>()
  for number, bee in game.bees {
    gap = (bee.body.position - game.bees[sender].body.position).length()
    was_dancing =
      bee.dancer is not none or game.signals[@signals.size..].any(it => it.receiver == number)
    if gap <= 72.0
        and was_dancing
        and @notes[number].mind is :supporting(_)
        and not @is_silenced(game, number) {
      found.push((gap, number))
    }
  }

  found.sorted_by(it => it.0).map(it => it.1)
}

fn Referee.follow_press(edit self, before: Game, now: Game) {
  if not is_waggling(before, player)
      and not @is_silenced(before, player)
      and before.time - @scouts[player].signaled_at >= 2.0 {
    near = @dancers_near(before, player)
    if near.first_where(it => @notes[it].mind != :supporting(:oak)) is some(receiver) {
      @stop(before, player, receiver)
    }
  }

  @compare(now)
}

fn Referee.follow_switch(edit self, now: Game, is_short: Bool) {
  half = if now.level.quorum == 20 { 10 } else { 15 }
  if is_short and @reached.has(half) {
    @refusals += 1
  } else {
    @quorum = if is_short { half } else { 2 * half }
    @flips += 1
  }

  @compare(now)
}

fn Referee.follow_warning(edit self, now: Game, scout: Size) {
  if hunt.stage_of(now, scout) is :warning(_) {
    expect now.level.rivals[scout - 1].hunts_from is not none and not @is_silenced(now, scout)
    if @scouts[scout].warned_at is none { @scouts[scout].warned_at = now.time }
    return
  }

  warned_at = @scouts[scout].warned_at.take() else return
  if @is_silenced(now, scout) or @choice is not none { return }
  expect 1.0 <= now.time - warned_at < 1.0 + 2.0 * frame
  expect now.time - @scouts[scout].signaled_at >= 8.0
  is_spared = now.time - @scouts[player].stopped_at < 8.0
  near = @dancers_near(now, scout)
    .filter(it => @notes[it].mind == :supporting(:oak) and not (it == player and is_spared))
  receiver = if near.has(player) { player } else { near.first() else return }
  @stop(now, scout, receiver)
}

fn Referee.stop(edit self, game: Game, sender: Size, receiver: Size) {
  @signals.push((sender, receiver))
  @scouts[sender].signaled_at = game.time
  if is_scout(game, receiver) {
    @scouts[receiver].stopped_at = game.time
  } else {
    @notes[receiver] = Note { mind: :undecided([]) }
  }
}

fn Referee.tally(self, site: Site) -> Int { @notes.count(it => it.mind == :supporting(site)) }

fn Referee.think(edit self, game: Game, number: Size) {
  @notes[number].seconds += frame
  seconds = @notes[number].seconds
  mind: Mind = match @notes[number].mind {
    :undecided(seen) if seen.size == game.bees[number].runs_wanted => :away(middle_of(seen))
    :undecided([_, ..]) if seconds > 8.0 => :undecided([])
    :away(destination) if seconds >= flight.round_trip_seconds(destination) => {
      home_from(game.level, destination)
    }
    :supporting(site) if seconds > site.loyalty and not is_scout(game, number) => {
      @lapses += 1
      :undecided([])
    }
    else => return
  }

  @notes[number] = Note { mind }
  :supporting(site) = mind else return
  @reached.add(@tally(site))
  if @tally(site) == @quorum { @choice = site }
}

fn middle_of(seen: [Sighting]) -> Place {
  Place {
    east: seen.sum(it => Int(it.place.east)) / seen.size,
    north: seen.sum(it => Int(it.place.north)) / seen.size,
  }
}

fn is_near(a: Place, b: Place) -> Bool { (a.offset() - b.offset()).length() <= 110.0 }

fn home_from(level: Level, destination: Place) -> Mind {
  if is_near(level.oak, destination) { return :supporting(:oak) }
  rival =
    level.rivals.first_where(it => is_near(it.hollow.place, destination)) else return :undecided([])
  :supporting(rival.hollow.site)
}

fn Referee.watch(edit self, before: Game, now: Game, dancer: Size, run: Run) {
  :supporting(site) = @notes[dancer].mind else panic("bee {dancer} danced, but supports nothing")
  sighting = Sighting { place: run.points_to(), danced_for: site }
  for number in 0..@notes.size {
    :undecided(seen) = @notes[number].mind else continue
    if seen.size == now.bees[number].runs_wanted { continue }
    position = before.bees[number].body.position
    distance = run.track.map(spot => (spot - position).length()).min() else panic("no track")

    // A bee whose turn came first has strolled on since the last frame. If that could have taken
    // her over the edge, the referee can't see where she stood, and takes her word for it.
    is_in_doubt = number < dancer and (distance - run.reach).abs() < longest_stroll
    has_watched = if is_in_doubt {
      now.swarm.minds[number] is :undecided(told) and told.has(sighting)
    } else {
      distance <= run.reach
    }

    if not has_watched { continue }
    @notes[number] = Note { mind: :undecided(seen + [sighting]) }
    if not is_scout(now, dancer) { @recruits_runs_watched += 1 }
  }
}

// The player dances neatly, and presses Stop at this share of the frames, whatever she's doing. At
// the share that's `flipping`, she tries the Short day switch.
fn refereed(
  level: Level,
  seed: Int,
  seconds: F64,
  pressing: F64 = 0.0,
  flipping: F64 = 0.0,
) -> Referee {
  var game = Game(level, seed), referee = Referee(game), rng = random.new(7), whim = random.new(8)
  var fancy = random.new(seed)
  var routine = Routine(Vector {}, level.oak, Manner { sloppiness: 25.0, pause: 0.3 }, edit rng)
  while game.time < seconds and game.swarm.choice is none {
    if whim.chance(pressing) {
      unpressed = copy game
      game.give_signal()
      referee.follow_press(unpressed, game)
    }

    if fancy.chance(flipping) {
      is_short = not game.is_short
      game.set_short(is_short)
      referee.follow_switch(game, is_short)
    }

    before = copy game
    steering = routine.steer(game.player_body(), game.sun(), frame, edit rng)
    game.advance(frame, (_, _) => steering)
    referee.follow(before, game)
  }

  referee
}

test "on every day, each bee watches, flies and supports as the rules say, until the choice" {
  set_time_limit(2m)
  day = each(0..levels.size)
  referee = refereed(levels[day], day, 600.0)
  expect referee.choice is not none and referee.recruits_runs_watched > 0
}

test "on every day, each signal goes where the rules say, and does no more than they say" {
  set_time_limit(2m)
  day = each(0..levels.size)
  signals = refereed(levels[day], day, 120.0, pressing: 0.03).signals
  expect signals.any(it => it.0 == player) == (day > 0)
  expect signals.any(it => it.0 != player) == (day >= 7)
}

test "on every day, the rules hold however the Short day switch is flipped" {
  set_time_limit(2m)
  referees = List.filled_by(levels.size, day => {
    refereed(levels[day], day, 120.0, pressing: 0.03, flipping: 0.01)
  })

  expect referees.all(it => it.flips > 0) and referees.any(it => it.refusals > 0)
  for quorum in [15, 30] {
    expect referees.any(it => it.choice is not none and it.quorum == quorum)
  }
}

test "the rules still hold in a debate that's long enough for supporters to lose interest" {
  set_time_limit(2m)
  referee = refereed(Level { ..levels[5], quorum: 200 }, 1, 220.0)
  expect referee.lapses > 0
}
