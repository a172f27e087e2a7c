// The swarm that the player dances on.
import browser
import icons { Icon }
import ./rules/wording
import ./cards { Card }
import ./input
import ./paint/bough
import ./paint/floor
import ./play
import ./rules/coach
import ./rules/figure { most_flair }

fn animate(canvas: HTMLCanvasElement) {
  loop {
    floor.paint(canvas, play.game, play.seconds_since_choice)
    _ = await Window.next_frame()
  }
}

pub view Stage() {
  <div class="stage">
    <div class="layers">
      <canvas
        width="1480"
        height="1480"
        aria-hidden="true"
        on.mount={bough.paint_sky(element)}
      ></canvas>
      <canvas
        width="1480"
        height="1480"
        aria-hidden="true"
        class.gone={play.phase is :over(_)}
        on.mount={bough.paint_cluster(element)}
      ></canvas>
      <Floor/>
    </div>
    if play.phase == :briefing { <p class="chip left">"Demonstration"</p> } else { <Gauges/> }
    if play.phase == :dancing {
      <p class="coach" role="status">{coach.advice(play.game)}</p>
    }
    <Card/>
  </div>
}

view Floor() {
  <canvas
    id="floor"
    width="1184"
    height="1184"
    role="img"
    aria-label="The swarm"
    tabindex="-1"
    on.mount={await animate(element)}
    on.pointerdown={input.press_pointer(event)}
    on.pointermove={input.move_pointer(event)}
    on.pointerup={input.release_pointer(event)}
    on.pointerleave={play.stop_pointing(input.source_of(event))}
    on.pointercancel={play.interrupt()}
    on.contextmenu={if play.phase == :dancing { event.prevent_default() }}
  ></canvas>
}

view Gauges() {
  live flair = play.game.player_dance().flair()

  <p class="chip left" role="timer">{wording.clock(play.game.time)}</p>
  <p class="chip right flair" role="img" aria-label="Flair {@flair} of {most_flair}">
    "Flair"
    for step in 0..most_flair { <Icon name={icons.infinity} class.lit={step < @flair}/> }
  </p>
}

// This is shown only on a touch screen, for the thumb that isn't steering.
pub view WaggleButton() {
  <button
    class="waggle primary"
    disabled={play.phase != :dancing}
    on.pointerdown={play.hold(input.source_of(event), :waggle)}
    on.pointermove={}
    on.pointerup={play.let_go(input.source_of(event))}
    on.pointercancel={play.interrupt()}
    on.contextmenu={event.prevent_default()}
  >
    "Hold to waggle"
  </button>
}
