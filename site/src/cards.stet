// The cards that lie over the swarm whenever the player isn't dancing.
import ./help { Steps }
import ./play
import ./rules/level { levels }
import ./rules/report { Report, sequel_to }
import ./rules/site { Site }
import ./rules/wording
import ./sound
import ./stars { Stars }

// The outcome waits this long, so that it doesn't hide the swarm as it takes off.
const seconds_to_watch = 3.0

pub view Card() {
  live has_left = play.seconds_since_choice > seconds_to_watch

  match play.phase {
    :briefing => <Briefing/>
    :paused => <Paused/>
    :over(report) => if @has_left { <Outcome report={report}/> }
    :dancing => {}
  }
}

view Briefing() {
  live level = levels[play.day]

  fn begin() {
    sound.wake()
    play.start()
  }

  <section class="game-card briefing">
    <div>
      <h2><small>"Day {play.day + 1}"</small>" {@level.title}"</h2>
      <p>{@level.briefing}</p>
      if play.best_seconds(play.day) is some(best) {
        <p class="best">"Your best time is {wording.clock(F64(best))}."</p>
      }
    </div>
    <div class="start">
      <button class="primary" autofocus key={play.day} on.click={begin()}>"Dance"</button>
      <ShortDay/>
    </div>
    if play.day == 0 { <Steps/> }
  </section>
}

view Paused() {
  live is_too_late = not play.game.may_set_short(true)

  <section class="game-card paused">
    <h2>"Paused"</h2>
    <div class="choices">
      <button class="primary" autofocus on.click={play.resume()}>"Carry on"</button>
      <button on.click={play.start()}>"Start over"</button>
    </div>
    <ShortDay is_too_late={@is_too_late}/>
    if @is_too_late {
      <p id="too-late">"Too late to shorten: a home has had {play.game.level.quorum_for(true)}."</p>
    }
  </section>
}

view ShortDay(is_too_late: Bool = false) {
  <label class="short-day">
    <input
      type="checkbox"
      role="switch"
      checked={play.game.is_short}
      disabled={is_too_late}
      aria-describedby={if is_too_late { "too-late" } else { none }}
      on.change={play.set_short(checked)}
    />
    "Short day"
  </label>
}

view Outcome(report: Report) {
  live level = levels[play.day]
  live has_won = report.choice == :oak
  live sequel = sequel_to(play.day, report.choice, report.is_short)
  live has_next = @sequel is :next_day(_)

  <section class="game-card outcome">
    if report.is_short {
      <p class="practice">"A short day, for practice."</p>
    } else if @has_won {
      <Stars count={report.stars}/>
    }
    <h2>"The swarm chose the {report.choice.title}"</h2>
    <p>{epilogue(report.choice)}</p>
    if @sequel == :end_of_season { <p>"That was the last swarm of the season. Well danced!"</p> }
    <dl>
      <div><dt>"Time"</dt><dd>{wording.clock(F64(report.seconds))}</dd></div>
      if not report.is_short {
        <div><dt>"For three stars"</dt><dd>{wording.clock(F64(@level.par))}</dd></div>
      }
      <div><dt>"Runs on the oak"</dt><dd>"{report.true_runs} of {report.runs}"</dd></div>
      if not @level.rivals.is_empty() {
        <div><dt>"Dancers stopped"</dt><dd>"{report.dancers_stopped}"</dd></div>
      }
    </dl>
    <div class="choices">
      if @sequel is :next_day(next) {
        <button class="primary" autofocus on.click={play.choose_day(next)}>"Next day"</button>
      }
      <button class.primary={not @has_next} autofocus={not @has_next} on.click={play.start()}>
        "Dance again"
      </button>
    </div>
  </section>
}

table epilogue(choice: Site) -> Str {
  :oak       => "It's dry, roomy and high off the ground. They'll see out the winter here."
  :chimney   => "It will do nicely, until somebody lights a fire."
  :birdhouse => "Ten thousand bees, and room for one wren."
  :barrel    => "All will be well, as long as it never rains."
}
