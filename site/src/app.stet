// A game in which the player is a scout bee, and dances to win a swarm over to a hollow oak.
import icons { Icon }
import ./days { Days }
import ./help { Help, Keys }
import ./keyboard
import ./play
import ./pointer { TouchButtons }
import ./rules/dance { Dance }
import ./rules/game { Game }
import ./rules/records { Records }
import ./rules/report { report_on }
import ./rules/swarm { Swarm }
import ./sound
import ./stage { Stage }
import ./survey { Chart, Readout, Tally }
import ./taps

// Nothing on the page can go around the functions whose claims say how a bee's mind changes.
claim never uses Swarm.new except [Game.new]
claim never uses Game.advance except [play.advance]
claim never uses Swarm.show except [Game.present]
claim never uses Game.present except [Game.dance]
claim never uses Game.dance except [Game.move]
claim never uses Dance.advance except [Game.dance]
claim never uses Swarm.send_out except [Game.think]
claim never uses Swarm.come_home except [Game.think]
claim never uses Swarm.lose_interest except [Game.think, Game.stop]
claim never uses Swarm.set_quorum except [Game.set_short]
claim never uses Game.stop except [Game.give_signal, Game.hunt]
claim never uses Game.give_signal except [play.give_signal]
claim never uses Game.set_short except [play.set_short, play.new_game]

// A short day never adds a time. One is added only if the oak had the day's full number.
claim before Records.add_win(_, _, seconds) {
  any report_on(game) returned some(report) {
    not game.is_short
      and game.swarm.support(:oak) == game.level.quorum
      and seconds == report.seconds
  }
}

view Page() {
  var shows_help = false

  fn open_help() {
    play.pause()
    @shows_help = true
  }

  <main
    class="dark"
    on.keydown={keyboard.press(event)}
    on.keyup={keyboard.release(event)}
    on.mount={pointer.hear_releases()}
    on.contextmenu={pointer.keep_menu_shut(event)}
    on.touchstart={taps.note_landing(event.handle)}
    on.touchend={taps.click_what_was_tapped(event.handle)}
  >
    <header>
      <h1>"Dance for the Hollow Oak"</h1>
      <Days/>
      <Tools on.help={open_help()}/>
    </header>
    <Stage/>
    <aside>
      <Chart/>
      <Tally/>
      <Readout/>
      <Keys/>
      <TouchButtons/>
    </aside>
    if @shows_help { <Help on.close={@shows_help = false}/> }
  </main>
}

view Tools(on.help) {
  <div class="tools">
    <button class="ghost icon" aria-label="How to play" on.click={on.help()}>
      <Icon name={icons.circle_question_mark}/>
    </button>
    <button
      class="ghost icon"
      aria-label="Sound"
      aria-pressed={sound.is_on}
      on.click={sound.toggle()}
    >
      <Icon name={if sound.is_on { icons.volume_2 } else { icons.volume_x }}/>
    </button>
    <button
      class="ghost icon"
      aria-label="Pause"
      disabled={play.phase != :dancing}
      on.click={play.pause()}
    >
      <Icon name={icons.pause}/>
    </button>
  </div>
}
