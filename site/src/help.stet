// How to play, in brief and in full.
import widgets/dialog
import ./rules/bee
import ./rules/body { floor_radius }
import ./rules/game { player }
import ./rules/run { meters_per_second }
import ./rules/signal
import ./rules/site { search_radius }

pub view Steps() {
  <ol class="steps">
    <li>
      <b>"Steer"</b>
      <span class="for-mouse">"She follows your mouse."</span>
      <span class="for-touch">"She follows your finger."</span>
    </li>
    <li>
      <b>"Waggle"</b>
      <span class="for-mouse">"Hold the mouse button, and let go at the gold ring."</span>
      <span class="for-touch">"Hold the big button, and let go at the ring."</span>
    </li>
    <li>
      <b>"Loop back"</b>
      <span>"Go round by each side in turn, and repeat."</span>
    </li>
  </ol>
}

pub view Keys() {
  <p class="keys for-mouse">
    "Keys: " <kbd>"←"</kbd> <kbd>"→"</kbd> " turn, " <kbd>"↑"</kbd> " walk, "
    <kbd>"Space"</kbd> " waggle, " <kbd>"↓"</kbd> " or " <kbd>"S"</kbd> " stop signal, "
    <kbd>"P"</kbd> " pause"
  </p>
}

pub view Help(on.close) {
  <dialog.Dialog class="help" aria-label="How to play" on.close={on.close()}>
    // Otherwise Close would take the focus, and scroll a small screen to the end.
    <h2 tabindex="-1" autofocus>"How to play"</h2>
    <Steps/>
    <Keys/>
    <dl>
      <dt>"The angle gives the bearing"</dt>
      <dd>
        "Straight up the swarm means toward the sun, wherever that is on the map. "
        "What counts is the line from where your run began to where it ended, shoves and all."
      </dd>
      <dt>"The time gives the distance"</dt>
      <dd>
        "Each second of waggling means {meters_per_second.to_fixed(0)} meters. "
        "A recruit finds a home if she arrives within {search_radius} meters of it."
      </dd>
      <dt>"Only those nearby can watch"</dt>
      <dd>
        "They're the undecided bees in your patch of light when a run ends. Each wants to see "
        "{bee.fewest_runs_wanted} to {bee.most_runs_wanted} runs, as the beads above her show, "
        "and then flies to their average. If you keep her waiting, she forgets them."
      </dd>
      <dt>"A figure eight draws a crowd"</dt>
      <dd>"Loop back to your start by each side in turn to gain flair, which widens the light."</dd>
      <dt>"The first home with enough supporters wins"</dt>
      <dd>
        "A recruit who finds a home comes back wearing its color, and dances for it too. "
        "She supports that home alone, until she loses interest a few minutes later."
      </dd>
      <dt>"The stop signal answers a rival"</dt>
      <dd>
        <span class="for-mouse">"Press the right mouse button, ↓ or S"</span>
        <span class="for-touch">"Press Stop"</span>
        " to signal the nearest bee who is dancing for another home. It reaches two bee lengths "
        "({signal.reach.to_fixed(0)} units, on a swarm {(2.0 * floor_radius).to_fixed(0)} across) "
        "from your middle to hers, and a red stop sign marks her. You can't signal as you waggle, "
        "or more than once in {signal.recharge(player).to_fixed(0)} seconds."
      </dd>
      <dt>"A stopped dancer loses her run"</dt>
      <dd>
        "A recruit also gives up her home, and its tally falls by one. A scout keeps hers, but is "
        "silenced for {signal.silence(player + 1).to_fixed(0)} seconds."
      </dd>
      <dt>"On days 8 and 9, rivals signal too"</dt>
      <dd>
        "A red circle shows her reach, and takes a second to fill. Step out of it or signal first, "
        "or you'll lose your run and your flair, and be silenced for "
        "{signal.silence(player).to_fixed(0)} seconds."
      </dd>
      <dt>"A short day is for practice"</dt>
      <dd>
        "With Short day on, a home needs half as many supporters. The switch is on the briefing "
        "and the pause card, and you can turn it on until some home has had that many. After "
        "that, start over first. If the swarm chooses while it's on, you earn no stars, and no "
        "time is saved."
      </dd>
    </dl>
    <footer><button class="primary" on.click={on.close()}>"Close"</button></footer>
  </dialog.Dialog>
}
