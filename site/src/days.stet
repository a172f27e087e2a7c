// The row of days at the top of the page. Any of them can be played at any time.
import ./play
import ./rules/level { Level, levels }
import ./rules/report { stars_for }
import ./stars { Stars }

pub view Days() {
  <nav class="days" aria-label="Days">
    for day, level in levels key day { <Day day={day} level={level}/> }
  </nav>
}

view Day(day: Int, level: Level) {
  require 0 <= day < levels.size

  live stars = play.best_seconds(day).map(best => stars_for(best, level.par)) else 0

  <button
    class="plain"
    aria-label="Day {day + 1}: {level.title}, {@stars.with_noun("star", "stars")}"
    aria-current={day == play.day}
    on.click={play.choose_day(day)}
  >
    "{day + 1}"
    <Stars count={@stars}/>
  </button>
}
