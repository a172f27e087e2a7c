// A game in which the player is a scout bee, and dances to win a swarm over to a hollow oak.
import ./stage { Stage }
import ./survey { Chart, Tally }

view Page() {
  <main class="dark">
    <header>
      <h1>"Dance for the Hollow Oak"</h1>
    </header>
    <div class="stage"><Stage/></div>
    <aside>
      <Chart/>
      <Tally/>
    </aside>
  </main>
}
