// The swarm that the player dances on.
import browser
import icons { Icon }
import ./rules/wording
import ./backdrop { Backdrop }
import ./cards { Card }
import ./input
import ./paint/bough
import ./paint/floor
import ./play
import ./rules/coach
import ./rules/figure { most_flair }
import ./rules/signal

fn animate(canvas: HTMLCanvasElement) {
  loop {
    floor.paint(canvas, play.game, play.phase == :dancing, play.seconds_since_choice)
    _ = await Window.next_frame()
  }
}

pub view Stage() {
  <div class="stage">
    <div class="layers">
      <Backdrop width="1480" height="1480" on.paint={bough.paint_sky(value)}/>
      <Backdrop
        width="1480"
        height="1480"
        class.gone={play.phase is :over(_)}
        on.paint={bough.paint_cluster(value)}
      />
      <Floor/>
    </div>
    if play.phase == :briefing { <p class="chip left">"Demonstration"</p> } else { <Gauges/> }
    if play.phase == :dancing {
      <p class="coach" role="status">{coach.advice(play.game)}</p>
    }
    <Card/>
  </div>
}

view Floor() {
  <canvas
    id="floor"
    width="1184"
    height="1184"
    role="img"
    aria-label="The swarm"
    tabindex="-1"
    on.mount={await animate(element)}
    on.pointerdown={input.move_or_press_pointer(event)}
    on.pointermove={input.move_or_press_pointer(event)}
    on.pointerup={if event.touch { play.stop_pointing(input.source_of(event)) }}
    on.pointerleave={play.stop_pointing(input.source_of(event))}
    on.pointercancel={play.interrupt()}
  ></canvas>
}

view Gauges() {
  live flair = play.game.player_dance().flair()
  live wait = signal.wait_left(play.game)

  <p class="chip left clock" role="timer">{wording.clock(play.game.time)}</p>
  <p class="chip right flair" role="img" aria-label="Flair {@flair} of {most_flair}">
    "Flair"
    for step in 0..most_flair { <Icon name={icons.infinity} class.lit={step < @flair}/> }
  </p>
  <p class="chip left signal" class.ready={@wait is none}>
    <Icon name={icons.octagon_x} role="img" aria-label="Stop signal"/>
    if @wait is some(seconds) { {wording.countdown(seconds)} } else { "Ready" }
  </p>
}

// These are shown only on a touch screen, for the thumb that isn't steering.
pub view TouchButtons() {
  <div class="touch-buttons">
    <WaggleButton/>
    <StopButton/>
  </div>
}

// It acts as it's touched, since a second finger on the screen makes no click.
view StopButton() {
  <button
    class="stop"
    class.ready={signal.wait_left(play.game) is none}
    disabled={play.phase != :dancing}
    on.pointerdown={play.give_signal()}
    on.contextmenu={event.prevent_default()}
  >
    "Stop"
  </button>
}

view WaggleButton() {
  <button
    class="waggle primary"
    disabled={play.phase != :dancing}
    on.pointerdown={play.hold(input.source_of(event), :waggle)}
    on.pointermove={input.waggle_at_left_press(event)}
    on.pointerup={play.let_go(input.source_of(event))}
    on.pointercancel={play.interrupt()}
    on.contextmenu={event.prevent_default()}
  >
    "Hold to waggle"
  </button>
}
