// The swarm that the player dances on.
import browser
import icons { Icon }
import ./canvases { Backdrop, animate }
import ./cards { Card }
import ./paint/bough
import ./paint/floor
import ./play
import ./pointer
import ./rules/coach
import ./rules/figure { most_flair }
import ./rules/signal
import ./rules/wording

pub view Stage() {
  <div class="stage">
    <div class="layers">
      <Backdrop width="1480" height="1480" on.paint={bough.paint_sky(value)}/>
      <Backdrop
        width="1480"
        height="1480"
        class.gone={play.phase is :over(_)}
        on.paint={bough.paint_cluster(value)}
      />
      <Floor/>
    </div>
    if play.phase == :briefing { <p class="gauge left">"Demonstration"</p> } else { <Gauges/> }
    if play.phase == :dancing {
      <p class="coach" role="status">{coach.advice(play.game)}</p>
    }
    <Card/>
  </div>
}

view Floor() {
  fn paint(canvas: HTMLCanvasElement) {
    floor.paint(canvas, play.game, play.phase == :dancing, play.seconds_since_choice)
  }

  <pointer.Surface
    id="floor"
    width="1184"
    height="1184"
    role="img"
    aria-label="The swarm"
    tabindex="-1"
    on.mount={await animate(() => paint(element))}
  />
}

view Gauges() {
  live flair = play.game.player_dance().flair()
  live wait = signal.wait_left(play.game)

  <p class="gauge left clock" role="timer">{wording.clock(play.game.time)}</p>
  <p class="gauge right flair" role="img" aria-label="Flair {@flair} of {most_flair}">
    "Flair"
    for step in 0..most_flair { <Icon name={icons.infinity} class.lit={step < @flair}/> }
  </p>
  <p class="gauge left signal" class.ready={@wait is none}>
    <Icon name={icons.octagon_x} role="img" aria-label="Stop signal"/>
    if @wait is some(seconds) { {wording.countdown(seconds)} } else { "Ready" }
  </p>
}
