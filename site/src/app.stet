// A game in which the player is a scout bee, and dances to win a swarm over to a hollow oak.
import icons { Icon }
import ./days { Days }
import ./input
import ./play
import ./stage { Stage, WaggleButton }
import ./survey { Chart, Readout, Tally }

view Page() {
  <main class="dark" on.keydown={input.press_key(event)} on.keyup={input.release_key(event)}>
    <header>
      <h1>"Dance for the Hollow Oak"</h1>
      <Days/>
      <button
        class="ghost icon"
        aria-label="Pause"
        disabled={play.phase != :dancing}
        on.click={play.pause()}
      >
        <Icon name={icons.pause}/>
      </button>
    </header>
    <Stage/>
    <aside>
      <Chart/>
      <Tally/>
      <Readout/>
      <WaggleButton/>
    </aside>
  </main>
}
