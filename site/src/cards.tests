import test_tabs { BrowserTab, TestColor, css, role, wait }
import ./helpers {
  barrel_purple, chimney_red, dance_to_the_end, day_button, farewell, floor_color, map_color, point,
  start_day, text_of, win,
}
import ./rules/vector { Vector, turn_between }

with test_tabs

// The colors on a circle around a home, which is where the swarm flies once it has arrived.
fn colors_around(tab: BrowserTab, degrees: F64, meters: F64) -> List<TestColor> {
  home = Vector.at_angle(degrees.to_radians(), meters)
  List.filled_by(60, step => {
    spot = home + Vector.at_angle(F64(6 * step).to_radians(), 195.0)
    map_color(tab, "#chart", spot.x, -spot.y)
  })
}

// The angle from the middle of the swarm's picture to the middle of the bees that are in it.
fn angle_of_bees(tab: BrowserTab) -> F64 {
  var total = Vector {}
  for y in -320..=320 by 40 {
    for x in -320..=320 by 40 {
      spot = Vector { x: F64(x), y: F64(y) }
      if floor_color(tab, spot).a > 0 { total += spot }
    }
  }

  total.angle()
}

test "a good dance wins the first day, and leads on to the second" {
  set_time_limit(3m)
  tab = start_day(1)
  verdicts = dance_to_the_end(tab, 40.0, 1600ms)
  time = tab.texts(role(:timer))[0]
  expect text_of(tab, ".tally li") == "Hollow Oak 20"
  expect tab.count(css(".outcome")) == 0

  wait(3500ms)
  expect tab.is_visible("The swarm chose the Hollow Oak")
  figures = tab.texts(css(".outcome dd"))
  expect not tab.is_visible(farewell)
  expect figures.size == 3 and figures[..2] == [time, "0:35"]

  // A shove may spoil a run. The coach gives no verdict on one that nobody saw, or that ends as the
  // swarm chooses.
  hits = verdicts.count(it => it.starts_with("Right on the oak!"))
  misses = verdicts.count(it => it.starts_with("Missed"))
  expect any count in hits..=verdicts.size - misses { figures[2] == "{count} of {verdicts.size}" }
  expect time <= "0:35" and tab.count(css(".outcome .earned")) == 3
  tab.press("enter")
  expect text_of(tab, ".game-card h2") == "Day 2 A Rival"
  tab.click("Dance")
  expect text_of(tab, ".tally li") == "Hollow Oak 1|Sooty Chimney 1"

  tab.reload()
  expect text_of(tab, ".game-card h2") == "Day 2 A Rival"
  expect tab.name_of(day_button(1)) == "Day 1: First Steps, 3 stars"
  tab.click(day_button(1))
  expect tab.is_visible("Your best time is {time}.")
}

test "a win is kept under the day that was won" {
  set_time_limit(3m)
  tab = start_day(2)
  _ = dance_to_the_end(tab, 295.0, 1700ms)
  time = tab.texts(role(:timer))[0]
  tab.reload()
  expect text_of(tab, ".game-card h2") == "Day 1 First Steps" and tab.count(css(".best")) == 0
  tab.click(day_button(2))
  expect text_of(tab, ".best") == "Your best time is {time}."
}

test "the outcome isn't skipped by a player who is still holding Space when it appears" {
  set_time_limit(3m)
  tab = start_day(1)
  _ = dance_to_the_end(tab, 40.0, 1600ms)
  tab.key_down("space")
  wait(3500ms)
  tab.key_repeat("space")
  tab.key_up("space")
  expect text_of(tab, ".game-card h2") == "The swarm chose the Hollow Oak"
}

test "dancing the way to the chimney loses the day, and sets no record" {
  set_time_limit(3m)
  tab = start_day(2)

  // The scout waits about here for her first run.
  for spot in [Vector { x: 117.0, y: 138.0 }, Vector {}] {
    point(tab, spot)
    wait(1500ms)
    tab.press("s")
  }

  runs = dance_to_the_end(tab, 130.0, 1500ms).size
  expect text_of(tab, ".tally li") == "Hollow Oak 1|Sooty Chimney 30"

  wait(3500ms)
  expect tab.is_visible("The swarm chose the Sooty Chimney")
  expect tab.texts(css(".outcome dd"))[2..] == ["0 of {runs}", "1"]
  expect tab.texts(css(".outcome dt"))[3] == "Dancers stopped"
  expect tab.texts(css(".outcome button")) == ["Dance again"] and not tab.is_visible(farewell)
  expect tab.name_of(day_button(2)) == "Day 2: A Rival, 0 stars"

  wait(1s)
  expect colors_around(tab, 130.0, 650.0).has(chimney_red)
  expect colors_around(tab, 295.0, 750.0).all(it => it.a == 0)
  tab.click("Dance again")
  expect text_of(tab, ".tally li") == "Hollow Oak 1|Sooty Chimney 1"
}

test "a player who touches nothing on day 7 loses it to the birdhouse" {
  set_time_limit(5m)
  tab = start_day(7)
  while tab.count(css(".outcome")) == 0 { wait(1s) }
  expect text_of(tab, ".outcome h2") == "The swarm chose the Tiny Birdhouse"
  expect text_of(tab, ".outcome p") == "Ten thousand bees, and room for one wren."
  expect tab.texts(css(".outcome dl > div"))[2..] == ["Runs on the oak 0 of 0", "Dancers stopped 0"]
  expect tab.texts(css(".outcome button")) == ["Dance again"]
}

// The barrel is 800 meters away at 100°, and the sun is at 240°, so its dance is 140° to the left.
test "a swarm that chooses the barrel takes off the way that was danced, and flies to the barrel" {
  set_time_limit(3m)
  tab = start_day(5)
  _ = dance_to_the_end(tab, -140.0, 1800ms)
  expect text_of(tab, ".tally li") == "Hollow Oak 1|Damp Barrel 30"

  // The card comes while the last of them are still in sight.
  while tab.count(css(".outcome")) == 0 { wait(100ms) }
  expect tab.is_visible("The swarm chose the Damp Barrel")
  expect turn_between(angle_of_bees(tab), (-140.0).to_radians()).abs() < 45.0.to_radians()

  wait(1500ms)
  expect colors_around(tab, 100.0, 800.0).has(barrel_purple)
  expect colors_around(tab, 330.0, 750.0).all(it => it.a == 0)
}

test "winning the last day ends the season" {
  set_time_limit(40m)
  tab = start_day(9)
  time = win(tab)
  expect tab.is_visible(farewell)
  expect tab.texts(css(".outcome button")) == ["Dance again"] and tab.is_focused("Dance again")

  // No card has more on it than this one.
  for (width, height) in [(640, 340), (360, 600), (1280, 800)] {
    tab.resize(width, height)
    card = tab.bounding_box(css(".outcome"))
    expect card.y >= 0.0 and card.y + card.height <= F64(height)
    expect not tab.overflows_horizontally(css(".outcome, .outcome dl"))
  }

  tab.click("Dance again")
  expect tab.count(css(".game-card")) == 0 and tab.texts(role(:timer)) == ["0:00"]
  expect text_of(tab, ".days [aria-current=true]") == "9"
  expect text_of(tab, "#needed") == "60° right, 1.7 s" and tab.count(css(".tally li")) == 4

  tab.reload()
  for day in 1..=9 {
    tab.click(day_button(day))
    expect text_of(tab, ".best") == if day == 9 { "Your best time is {time}." } else { "" }
  }
}

test "winning day 6, or the last day but one, leads on to the next" {
  set_time_limit(32m)
  (day, next) = each((6, "Day 7 A Word to Stop"), (8, "Day 9 The Last Word"))
  tab = start_day(day)
  _ = win(tab)
  expect not tab.is_visible(farewell)
  expect tab.texts(css(".outcome button")) == ["Next day", "Dance again"]
  tab.click("Next day")
  expect text_of(tab, ".game-card h2") == next
}
