// A game in which the player is a scout bee, and dances to win a swarm over to a hollow oak.
import icons { Icon }
import ./days { Days }
import ./help { Help, Keys }
import ./input
import ./play
import ./stage { Stage, WaggleButton }
import ./survey { Chart, Readout, Tally }

view Page() {
  var shows_help = false

  fn open_help() {
    play.pause()
    @shows_help = true
  }

  <main class="dark" on.keydown={input.press_key(event)} on.keyup={input.release_key(event)}>
    <header>
      <h1>"Dance for the Hollow Oak"</h1>
      <Days/>
      <div class="tools">
        <button class="ghost icon" aria-label="How to play" on.click={open_help()}>
          <Icon name={icons.circle_question_mark}/>
        </button>
        <button
          class="ghost icon"
          aria-label="Pause"
          disabled={play.phase != :dancing}
          on.click={play.pause()}
        >
          <Icon name={icons.pause}/>
        </button>
      </div>
    </header>
    <Stage/>
    <aside>
      <Chart/>
      <Tally/>
      <Readout/>
      <Keys/>
      <WaggleButton/>
    </aside>
    if @shows_help { <Help on.close={@shows_help = false}/> }
  </main>
}
