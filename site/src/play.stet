// The game that's on the screen, and the loop that moves it.
import storage
import ./rules/controls { Controls, Input, Source }
import ./rules/game { Game, has_same_minds, is_same_but_for_length }
import ./rules/level { levels }
import ./rules/records { Records }
import ./rules/report { Report, report_on }
import ./rules/vector { Vector }

// During the briefing, the player's bee dances by herself to show how it's done.
pub type Phase = briefing | dancing | paused | over(Report)

// A slow frame counts as at most this many milliseconds, so the game never leaps ahead.
const longest_frame = 100.0

live records = storage.slot("hollow-oak-records", Records {})

pub var phase = Phase.briefing
pub var day = @records.value.next_day(levels.size)

// The game holds the Short day switch, and hands it on to the next.
pub var game = new_game(@day, false)
pub var seconds_since_choice = 0.0
var controls = Controls()

fn new_game(day: Int, is_short: Bool) -> Game {
  var fresh = Game(levels[day], Random.below(1_000_000))
  fresh.set_short(is_short)
  fresh
}

pub fn best_seconds(day: Int) -> Int? { @records.value.best_seconds.get(day) }

pub fn choose_day(chosen: Int) {
  proved require 0 <= chosen < levels.size

  @day = chosen
  @game = new_game(chosen, @game.is_short)
  @phase = :briefing
}

pub fn start() {
  @game = new_game(@day, @game.is_short)
  resume()
}

pub fn resume() {
  @controls = Controls()
  @phase = :dancing

  // The player has no hand free to scroll with, and all that she needs is at the top of the page.
  Window.scroll("html", 0, 0)
  Window.focus("floor")
}

pub fn pause() {
  claim has_same_minds(@game, old @game)

  if @phase != :dancing { return }
  interrupt()
  @phase = :paused
}

pub fn set_short(is_short: Bool) {
  // On the pause card, the day carries on from where it was.
  claim if old @phase != :briefing { is_same_but_for_length(@game, old @game) }
  claim if old @phase != :briefing {
    @game.is_short == if old @game.may_set_short(is_short) { is_short } else { old @game.is_short }
  }

  // The demonstration starts again, if it has gone too far to be made short.
  if @phase == :briefing and not @game.may_set_short(is_short) {
    @game = new_game(@day, is_short)
  } else {
    @game.set_short(is_short)
  }
}

// The player didn't choose to end her run here, so it mustn't send anyone anywhere.
pub fn interrupt() {
  claim has_same_minds(@game, old @game)

  if @phase != :dancing { return }
  @controls = Controls()
  @game.abandon_run()
}

pub fn point_at(source: Source, spot: Vector) {
  claim has_same_minds(@game, old @game)

  @controls.point_at(source, spot)
}

pub fn stop_pointing(source: Source) {
  claim has_same_minds(@game, old @game)

  @controls.stop_pointing(source)
}

pub fn hold(source: Source, input: Input) {
  claim has_same_minds(@game, old @game)

  @controls.hold(source, input)
}

pub fn let_go(source: Source) {
  claim has_same_minds(@game, old @game)

  @controls.let_go(source)
}

pub fn give_signal() {
  // A press is one try at a signal, or nothing at all if the player isn't dancing.
  claim Game.give_signal.calls.size == if old @phase == :dancing { 1 } else { 0 }
  claim before Game.give_signal(game) { identical(game, old @game) }
  claim if old @phase == :dancing {
    last Game.give_signal(left) returned _ and identical(@game, left)
  } else {
    identical(@game, old @game)
  }

  if @phase == :dancing { @game.give_signal() }
}

// A key that's let go in another window is never reported.
task pause_when_away {
  loop {
    await Window.wait_for(["blur", "visibilitychange"])
    pause()
  }
}

task run_frames {
  var last_frame = await Window.next_frame()
  loop {
    now = await Window.next_frame()
    advance(min(now - last_frame, longest_frame) / 1000.0)
    last_frame = now
  }
}

fn advance(seconds: F64) {
  claim if old @phase is :paused | :over(_) { identical(@game, old @game) }

  match @phase {
    :briefing if Window.matches_media("(prefers-reduced-motion: reduce)") => {}
    :briefing => {
      @game.advance(seconds, (_, _) => none)
      if @game.swarm.choice is not none { @game = new_game(@day, @game.is_short) }
    }
    :dancing => {
      play_for(seconds)
      if report_on(@game) is some(report) { finish(report) }
    }
    :paused => {}
    :over(_) => @seconds_since_choice += seconds
  }
}

fn play_for(seconds: F64) {
  // The day moves on once, by the frame's time, and nothing else here changes a bee's mind.
  claim Game.advance.calls.size == 1
  claim before Game.advance(game, time, _) {
    has_same_minds(game, old @game) and identical(time, seconds)
  }

  claim last Game.advance(left) returned _ and has_same_minds(@game, left)

  var steered = copy @controls
  is_hushed = @game.is_player_hushed()
  @game.advance(seconds, (body, step) => steered.steer(body, step, is_hushed: is_hushed))
  @controls = steered
}

fn finish(report: Report) {
  @seconds_since_choice = 0.0
  @phase = :over(report)
  won_day = @day
  if report.choice == :oak and not report.is_short {
    @records.change(it => it.add_win(won_day, report.seconds))
  }
}
