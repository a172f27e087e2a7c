// The cards that lie over the swarm whenever the player isn't dancing.
import ./play
import ./rules/level { levels }

pub view Card() {
  match play.phase {
    :briefing => <Briefing/>
    :paused => <Paused/>
    :dancing => {}
  }
}

view Briefing() {
  live level = levels[play.day]

  <section class="note briefing">
    <div>
      <h2><small>"Day {play.day + 1}"</small>" {@level.title}"</h2>
      <p>{@level.briefing}</p>
    </div>
    <button class="primary" autofocus on.click={play.start()}>"Dance"</button>
  </section>
}

view Paused() {
  <section class="note">
    <h2>"Paused"</h2>
    <div class="choices">
      <button class="primary" autofocus on.click={play.resume()}>"Carry on"</button>
      <button on.click={play.start()}>"Start over"</button>
    </div>
  </section>
}
