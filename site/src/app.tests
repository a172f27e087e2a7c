import test_tabs { BrowserTab, css, role, wait }
import ./helpers { Device, map_color, open_page, start_day, text_of, white }

with test_tabs

test "the swarm is painted, with the player's bee on it" {
  tab = open_page()
  floor = tab.bounding_box(css("#floor"))
  expect tab.color_at(css("#floor"), floor.width * 0.5, floor.height * 390.0 / 740.0).a > 200
  expect tab.color_at(css("#floor"), 2.0, 2.0).a == 0
}

test "the first day starts with one supporter, and says the way to the oak" {
  tab = start_day(1)
  expect tab.is_visible("First to 20 supporters")
  expect text_of(tab, ".tally li") == "Hollow Oak 1"
  (bar, filled) = (tab.bounding_box(css(".bar")), tab.bounding_box(css(".bar > div")))
  expect filled.width.is_near(bar.width / 20.0, 0.5)
  expect text_of(tab, "#needed") == "40° right, 1.4 s"
}

test "opening the help pauses the game, and Escape closes only the help" {
  tab = start_day(1)
  tab.click("How to play")
  expect tab.has_text(role(:dialog), "Each second of waggling means 500 meters.")
  expect tab.has_text(role(:dialog), "It reaches two bee lengths (72 units, on a swarm 600 across)")
  expect tab.has_text(role(:dialog), "With Short day on, a home needs half as many supporters.")
  expect tab.has_text(css(".help .keys"), "↓ or S stop signal")
  tab.press("escape")
  expect tab.count(role(:dialog)) == 0 and tab.is_visible("Paused")
}

test "on a small screen, the help opens at its beginning" {
  set_time_limit(2m)
  (width, height) = each((375, 667), (844, 390))
  tab = open_page(device: Device { width, height })
  tab.click("How to play")
  expect tab.bounding_box(css(".help h2")).y >= tab.bounding_box(role(:dialog)).y
}

test "the sound stays off once it's turned off, and waggling doesn't turn it back on" {
  tab = start_day(1)
  expect tab.attribute("Sound", "aria-pressed") == "true"
  tab.click("Sound")
  tab.press("space")
  expect tab.attribute("Sound", "aria-pressed") == "false"
  tab.reload()
  expect tab.attribute("Sound", "aria-pressed") == "false"
}

test "clicking and typing at random breaks nothing" {
  set_time_limit(3m)
  tab = start_day(1, frame_rate: 2)
  tab.run_random_steps(25)
  expect tab.is_visible("Dance for the Hollow Oak")
}

// The first day's oak is 450 meters east and 536 north.
fn marks_a_run_near_the_oak(tab: BrowserTab) -> Bool {
  for east in 290..=610 by 20 {
    for north in 376..=696 by 20 {
      if map_color(tab, "#chart", F64(east), F64(north)) == white { return true }
    }
  }

  false
}

test "the demonstration dances by itself, unless less motion has been asked for" {
  set_time_limit(2m)
  is_reduced = each(false, true)
  tab = open_page()
  tab.set_reduced_motion(is_reduced)
  wait(3s)
  expect marks_a_run_near_the_oak(tab) == not is_reduced

  // That run wasn't the player's.
  expect text_of(tab, "#danced") == "None yet"
}
