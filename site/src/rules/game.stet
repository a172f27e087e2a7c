// One day's game. It moves the bees, and tells the swarm what they've watched and when they're
// home. `advance` drives the day, and the functions after it come in the order that it calls them.
import random { Rng }
import ./bee { Bee, random_spot }
import ./body { Body, Steering, floor_radius, jostle }
import ./dance { Dance }
import ./dancer { Dancer }
import ./drone { Drone }
import ./flight
import ./hunt
import ./level { Level }
import ./place { Place }
import ./run { Run }
import ./signal { Signal }
import ./site { Hollow, Site, is_found_from }
import ./swarm { Mind, Onlooker, Sighting, Swarm, destination_of }
import ./vector { Vector, golden_angle }

part game/handover, game/short_day, game/stopping

// The player's number among the bees.
pub const player = 0

const undecided_bees = 130

// A watcher who sees no run for this many seconds forgets those that she has seen.
pub const attention_span = 8.0

// This is about enough spots to show a whole figure eight.
const trail_size = 110

// Bodies would pass through each other in a longer step than this.
const longest_step = 1.0 / 55.0

// One of the player's runs, and how many bees it reached.
pub data Performance { run: Run, audience: Int, time: F64 }

pub type Game {
  pub readonly level: Level,
  pub readonly swarm: Swarm,
  pub readonly bees: List<Bee>,
  pub readonly drones: List<Drone>,
  pub readonly time: F64 = 0.0,
  // A short day is for practice.
  pub readonly is_short: Bool = false,
  pub readonly performances: List<Performance> = [],
  // Every stop signal that has landed today, oldest first.
  pub readonly signals: List<Signal> = [],
  // Where the player has just been, oldest first.
  pub readonly trail: List<Vector> = [],
  // The scouts have the first numbers: the player, and then one for each rival.
  pub readonly scout_count: Size,
  rng: Rng,
}
  claim @bees.size == @swarm.minds.size
  // A home needs half as many supporters just when the day is short, which only the switch changes.
  claim @swarm.quorum == if @is_short { @level.quorum / 2 } else { @level.quorum }
  claim every method except [set_short] { @is_short == old @is_short }
  // Each scout supports her own site all day.
  claim @scout_count == 1 + @level.rivals.size and @scout_count <= @bees.size
  claim @swarm.minds[player] == :supporting(:oak)
  claim every index, rival in @level.rivals {
    @swarm.minds[player + 1 + index] == :supporting(rival.hollow.site)
  }
  // Only a supporter dances. She dances for her own site, and aims for where it is on the map.
  claim every number, bee in @bees {
    if bee.dancer is some(dancer) {
      @swarm.minds[number] == :supporting(dancer.dance.site)
        and @level.has(dancer.dance.site, dancer.routine.target)
    }
  }
  // No bee goes by a run that her beads don't show.
  claim every number, bee in @bees {
    if @swarm.minds[number] is :undecided(seen) { seen.size <= bee.runs_wanted }
  }
  claim every method {
    identical(@level, old @level) and @bees.size == old @bees.size
  }
  claim every method { old @swarm.choice is none or identical(@swarm, old @swarm) }
  claim every method {
    every number, was in old @bees { @bees[number].runs_wanted == was.runs_wanted }
  }
  // Only `stop` adds to the signals, and no silence or wait is ended by dropping one.
  claim every method except [advance, step, give_signal, hunt, stop] {
    identical(@signals, old @signals)
  }
  claim every method {
    @signals.size >= old @signals.size
      and every index, was in old @signals { identical(@signals[index], was) }
  }
  // Minds and clocks change only in `think`, `present`, `stop` and `take_turn`, whose claims say
  // just how. `set_short` changes only the swarm's quorum. The others here lead to or from those,
  // and add no change of their own, as game/handover.stet explains.
  claim every method except [
    advance,
    step,
    take_turn,
    think,
    land,
    move,
    dance,
    present,
    give_signal,
    hunt,
    stop,
    set_short,
  ] { has_same_minds(self, old self) }

pub fn Game.new(level: Level, seed: Int) -> Game {
  // Nobody but the scouts knows anything yet.
  claim identical(result.level, level) and not result.is_short
  claim every mind in result.swarm.minds[result.scout_count..] { mind == :undecided([]) }

  var rng = random.new(seed)
  scouts = [Site.oak] + level.rivals.map(it => it.hollow.site)
  swarm = Swarm(scouts, undecided_bees, level.quorum)
  bees = List.filled_by(swarm.minds.size, number => Bee(seat(number, swarm.minds.size), edit rng))
  drones = List.filled_by(level.drones, _ => Drone(edit rng))
  var game = Game { level, swarm, bees, drones, scout_count: scouts.size, rng }
  game.place_scouts()
  game
}

// The bees start in a sunflower's spiral, which spreads them evenly.
fn seat(number: Int, count: Int) -> Vector {
  Vector.at_angle(F64(number) * golden_angle, (F64(number) / F64(count)).sqrt() * floor_radius)
}

// The player starts in the middle, and her rivals are spaced around her.
fn Game.place_scouts(edit self) {
  @bees[player].body = Body { position: Vector {} }
  @bees[player].start_dancing(Dancer.player(@level.oak, edit @rng))
  for index, rival in @level.rivals {
    degrees = 140.0 + 360.0 * F64(index + 1) / F64(@level.rivals.size)
    center = Vector.at_angle(degrees.to_radians(), 180.0)
    edit scout = @bees[player + 1 + index]
    scout.body = Body { position: center }
    scout.start_dancing(Dancer.rival(rival, center, edit @rng))
  }
}

pub fn Game.place_of(self, site: Site) -> Place {
  claim @level.has(site, result)

  @level.hollows().first_where(it => it.site == site)?.place else panic("the site isn't on the map")
}

// The sun's bearing.
pub fn Game.sun(self) -> F64 { (@level.sun + @level.sun_speed * @time).to_radians() }

pub fn Game.player_body(self) -> Body { @bees[player].body }

pub fn Game.player_dance(self) -> Dance {
  @bees[player].dancer?.dance else panic("a scout never stops dancing")
}

pub fn Game.player_run(self) -> Run? { @player_dance().run_so_far(@player_body(), @sun()) }

pub fn Game.abandon_run(edit self) {
  if edit @bees[player].dancer is some(dancer) { dancer.dance.abandon_run() }
}

pub fn Game.is_home(self, number: Size) -> Bool { @swarm.minds[number] is not :away(_) }

pub fn Game.is_scout(self, number: Size) -> Bool { number < @scout_count }

// Moves the day on by `seconds`, or until the swarm chooses. At each step, `steer` is given the
// player's body and the step's seconds. If it returns none, she dances by herself.
pub fn Game.advance(edit self, seconds: F64, steer: fn(Body, F64) -> Steering?) {
  // Each step finds the bees' minds as the last one left them, and so does the caller.
  claim before Game.step(game, _, _) { is_as_last_step_left(game, old self) }
  claim is_as_last_step_left(self, old self)

  steps = (seconds / longest_step).ceil().to_int_clamped(0)
  for _ in 0..steps {
    invariant is_as_last_step_left(self, old self)

    if @swarm.choice is not none { return }
    step = seconds / F64(steps)
    @step(step, steer(@player_body(), step))
  }
}

fn Game.step(edit self, seconds: F64, steering: Steering?) {
  // Every bee thinks once, in the order of their numbers.
  claim before Game.think(_, number) { number == Game.think.calls.size }
  claim Game.think.calls.size == @bees.size

  // Each turn or hunt finds the bees' minds as the last one left them, and so does the caller.
  claim before Game.take_turn(game, _, _, step) {
    is_as_last_turn_left(game, old self) and identical(step, seconds) and Game.hunt never called
  }

  claim before Game.hunt(game, _) { is_as_last_hunt_left(game, old self) }
  claim is_as_last_hunt_left(self, old self)

  @time += seconds
  for number in 0..@bees.size {
    invariant is_as_last_turn_left(self, old self)

    @take_turn(number, if number == player { steering } else { none }, seconds)
  }

  for edit drone in @drones {
    drone.blunder(@bees[player].body.position, seconds, edit @rng)
  }

  @jostle_everyone(seconds)
  @extend_trail(@player_body().position)

  // This comes last, so that a rival's reach is measured where everyone is seen to stand.
  for scout in player + 1..@scout_count {
    invariant is_as_last_hunt_left(self, old self)

    @hunt(scout)
  }
}

fn Game.take_turn(edit self, number: Size, steering: Steering?, seconds: F64) {
  // Her clock moves on by the step before she thinks, and no other bee's does.
  claim before Game.think(game, thinker) {
    thinker == number and identical(game.swarm, old @swarm) and every other, was in old @bees {
      identical(
        game.bees[other].clock,
        if other == number { was.clock + seconds } else { was.clock },
      )
    }
  }

  claim before Game.move(game, _, _, _) {
    last Game.think(left) returned _ and has_same_minds(game, left)
  }

  claim last Game.move(left) returned _ and has_same_minds(self, left)
  claim Game.think.calls.size == 1 and Game.move.calls.size == 1

  @bees[number].clock += seconds
  @think(number)
  @move(number, steering, seconds)
}

fn Game.think(edit self, number: Size) {
  claim if old @swarm.choice is none {
    is_next_thought(
      @level,
      old @bees[number],
      number < @scout_count,
      old @swarm.minds[number],
      @swarm.minds[number],
    )
  }

  claim every other, was in old @swarm.minds { other == number or @swarm.minds[other] == was }

  claim restarts_clocks(self, old self)

  clock = @bees[number].clock
  match @swarm.minds[number] {
    :undecided(seen) if seen.size >= @bees[number].runs_wanted => @swarm.send_out(number)
    :undecided(seen) if seen.size > 0 and clock > attention_span => @swarm.lose_interest(number)
    :away(destination) if clock >= flight.round_trip_seconds(destination) => @land(number)
    :supporting(site) if not @is_scout(number) and clock > site.loyalty => {
      @swarm.lose_interest(number)
      @bees[number].stop_dancing()
    }
    else => return
  }

  @bees[number].clock = 0.0
}

// What a bee's mind becomes when she thinks. `bee.clock` is how long it has been as it `was`.
spec fn is_next_thought(level: Level, bee: Bee, is_scout: Bool, was: Mind, now: Mind) -> Bool {
  match was {
    :undecided(seen) if seen.size >= bee.runs_wanted => now == :away(destination_of(seen))
    :undecided(_) => now == if bee.clock > 8.0 { :undecided([]) } else { was }
    :away(destination) if bee.clock >= flight.round_trip_seconds(destination) =>
      is_home_from(level, destination, now)
    :away(_) => now == was
    :supporting(site) if bee.clock > site.loyalty and not is_scout => now == :undecided([])
    :supporting(_) => now == was
  }
}

// She supports a site that she came within range of, and is undecided only if there was none.
spec fn is_home_from(level: Level, destination: Place, now: Mind) -> Bool {
  if now is :supporting(site) {
    any place: Place { level.has(site, place) and is_found_from(destination, place) }
  } else {
    now == :undecided([])
      and not is_found_from(destination, level.oak)
      and every rival in level.rivals { not is_found_from(destination, rival.hollow.place) }
  }
}

// A recruit who has found a hollow looks for some room, and dances for it.
fn Game.land(edit self, number: Size) {
  @swarm.come_home(number, @level.hollows())
  :supporting(site) = @swarm.minds[number] else return
  center = random_spot(floor_radius - 90.0, edit @rng)
  hollow = Hollow { site, place: @place_of(site) }
  @bees[number].start_dancing(Dancer.recruit(hollow, center, edit @rng))
}

fn Game.move(edit self, number: Size, steering: Steering?, seconds: F64) {
  // A silenced scout doesn't dance, and every other dancer does.
  claim Game.dance.calls.size
    == if old @bees[number].dancer is none or signal.is_silent(old self, number) { 0 } else { 1 }
  claim before Game.dance(_, dancer, _, _) { dancer == number }

  claim before Game.present(game, _, _) { is_as_run_left(game, old self) }
  claim is_as_run_left(self, old self)

  match @swarm.minds[number] {
    :away(_) => {}
    :supporting(_) if signal.is_silenced(self, number) => {
      @bees[number].walk_silently(steering else Steering {}, seconds)
    }
    :supporting(_) if @bees[number].dancer is not none => {
      @dance(number, steering else hunt.pursuit(self, number), seconds)
    }
    :undecided(seen) if seen.size > 0 => {
      dancer = @bees[@bees[number].watching].body.position
      @bees[number].watch(dancer, seconds)
    }
    :undecided(_) => {
      attraction = @attraction()
      @bees[number].wander(attraction, seconds, edit @rng)
    }
    :supporting(_) => @bees[number].wander(none, seconds, edit @rng)
  }
}

// The spot where a scout has caught an idle bee's eye, if any has. That takes flair, and a silenced
// scout has none.
fn Game.attraction(edit self) -> Vector? {
  for scout in @bees[..@scout_count] {
    dancer = scout.dancer else continue
    if @rng.chance(dancer.charm * F64(dancer.dance.flair())) { return scout.body.position }
  }

  none
}

fn Game.dance(edit self, number: Size, chosen: Steering?, seconds: F64) {
  // She dances from where she stands, by the sun of that moment.
  claim Dance.advance.calls.size == if old @bees[number].dancer is none { 0 } else { 1 }
  claim before Dance.advance(dance, body, _, sun, step) {
    old @bees[number].dancer is some(dancer)
      and identical(dance, dancer.dance)
      and identical(body, old @bees[number].body)
      and identical(sun, old @sun())
      and identical(step, seconds)
  }

  // Each run that she finishes is presented once, just as it was measured.
  claim before Game.present(_, _, run) {
    last Dance.advance returned some(made) and identical(run, made)
  }

  claim Game.present.calls.size == if Dance.advance returned some(_) { 1 } else { 0 }

  claim before Game.present(game, _, _) { is_as_run_left(game, old self) }
  claim is_as_run_left(self, old self)

  sun = @sun()
  edit bee = @bees[number]
  if edit bee.dancer is some(dancer) {
    steering = chosen else dancer.routine.steer(bee.body, sun, seconds, edit @rng)
    run = dancer.dance.advance(edit bee.body, steering, sun, seconds) else return
    bee.count_run()
    @present(number, run)
  }
}

fn Game.present(edit self, dancer: Size, take run: Run) {
  claim every number, was in old @swarm.minds {
    if old @swarm.choice is none { is_shown(run, old @bees[number], was, @swarm.minds[number]) }
  }

  claim restarts_clocks(self, old self)
  claim every number, was in old @bees { identical(@bees[number].body, was.body) }

  before = copy @swarm.minds
  onlookers =
    @bees.map(bee => Onlooker { position: bee.body.position, runs_wanted: bee.runs_wanted })
  @swarm.show(run, onlookers)
  var audience = 0
  for number, edit bee in @bees {
    if @swarm.minds[number] == before[number] { continue }
    bee.clock = 0.0
    bee.watching = dancer
    audience += 1
  }

  if dancer == player {
    @performances.push(Performance { run, audience, time: @time })
  }
}

// What a bee's mind becomes when a run ends.
spec fn is_shown(run: Run, bee: Bee, was: Mind, now: Mind) -> Bool {
  if was is :undecided(seen)
      and seen.size < bee.runs_wanted
      and run.is_visible_from(bee.body.position) {
    now is :undecided(more)
      and more == seen + [Sighting { place: run.points_to(), danced_for: run.danced_for }]
  } else {
    now == was
  }
}

fn Game.jostle_everyone(edit self, seconds: F64) {
  var at_home = List<Size>()
  for number in 0..@bees.size {
    if @is_home(number) { at_home.push(number) }
  }

  var bodies = at_home.map(number => @bees[number].body)
  for later in 0..bodies.size {
    for earlier in 0..later {
      jostle(edit bodies[..later][earlier], edit bodies[later], seconds)
    }
  }

  for index, edit body in bodies {
    for edit drone in @drones { drone.barge(edit body, seconds) }
    body.ride_swell(@time, @level.swell, seconds)
    @bees[at_home[index]].body = body
  }

  for edit drone in @drones { drone.body.ride_swell(@time, @level.swell, seconds) }
}

fn Game.extend_trail(edit self, position: Vector) {
  if @trail.last() is some(last) and last.distance_to(position) < 7.0 { return }
  @trail.push(position)
  if @trail.size > trail_size { _ = @trail.remove(0) }
}

// The prover needs one game that keeps the type's claims, before it will reason about a var of one.
pub spec fn sample_game() -> Game {
  Game(Level { title: "", briefing: "", oak: Place {}, quorum: 2, par: 1 }, 0)
}
