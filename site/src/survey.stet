// The column beside the swarm, with the map and the count of supporters.
import browser
import ./canvases { Backdrop, animate }
import ./paint/chart
import ./paint/country
import ./play
import ./rules/level { levels }
import ./rules/run { directions_to }
import ./rules/site { Site }
import ./rules/wording

pub view Chart() {
  <div class="layers map">
    <Backdrop
      id="country"
      key={play.day}
      width="960"
      height="960"
      on.paint={country.paint(value, play.game.level)}
    />
    <canvas
      id="chart"
      width="960"
      height="960"
      role="img"
      aria-label="The map"
      on.mount={await animate(() => chart.paint(element, play.game, play.seconds_since_choice))}
    ></canvas>
    for seconds in country.ring_seconds { <RingLabel seconds={seconds}/> }
  </div>
}

// These aren't painted, since paint would shrink with the map until it couldn't be read.
view RingLabel(seconds: Int) {
  live share =
    (country.label_spot(levels[play.day], seconds) + country.origin) * (100.0 / country.size)

  <span aria-hidden="true" style.left="{@share.x}%" style.top="{@share.y}%">"{seconds} s"</span>
}

pub view Tally() {
  live quorum = play.game.swarm.quorum
  live sites = play.game.level.hollows().map(hollow => hollow.site)

  <section class="tally" aria-label="Supporters">
    <h2>"First to {@quorum} supporters"</h2>
    <ul>
      for site in @sites { <Support site={site} quorum={@quorum}/> }
    </ul>
  </section>
}

view Support(site: Site, quorum: Int) {
  live count = play.game.swarm.support(site)

  <li>
    <span>{site.title}</span>
    <div class="bar">
      <div
        style.width="{F64(@count) * 100.0 / F64(quorum)}%"
        style.background-color={site.color}
      ></div>
    </div>
    <b>"{@count}"</b>
  </li>
}

// The run that would point to the oak, beside the one that the player really made.
pub view Readout() {
  live needed = {
    (angle, seconds) = directions_to(play.game.level.oak, play.game.sun())
    wording.directions(angle, seconds)
  }

  // The demonstration's runs aren't the player's.
  live last = if play.phase == :briefing { none } else { play.game.performances.last() }
  live danced = @last.map(it => wording.directions(it.run.angle, it.run.seconds))

  <dl class="readout">
    <div><dt>"To the oak"</dt><dd id="needed">{@needed}</dd></div>
    <div><dt>"Your last run"</dt><dd id="danced">{@danced else "None yet"}</dd></div>
  </dl>
}
