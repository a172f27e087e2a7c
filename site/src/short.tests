// The Short day switch, as it's used and seen on the page. rules/game/short_day.tests stages its
// rules exactly.
import test_tabs { BrowserTab, css, role, wait }
import ./helpers {
  dance_to_the_end, day_button, farewell, open_page, records_key, run_and_loop, start_day, text_of,
  win,
}

with test_tabs

const practice = "A short day, for practice."

fn heading(tab: BrowserTab) -> Text { text_of(tab, ".tally h2") }

// The oak's comes first.
fn tallies(tab: BrowserTab) -> List<Int> {
  tab.texts(css(".tally b")).map(it => it.to_int() else panic("a tally isn't a number"))
}

fn saved_times(tab: BrowserTab) -> Text? { tab.stored(:local, records_key) }

// Dances figure eights until the oak has this many supporters or more, and pauses.
fn dance_up_to(tab: BrowserTab, tally: Int, degrees: F64, time: Duration) {
  var run = 0
  while tallies(tab)[0] < tally {
    _ = run_and_loop(tab, run, degrees, time)
    run += 1
  }

  tab.click("Pause")
}

test "a short first day ends at ten supporters, earns nothing, and leads to a short second day" {
  set_time_limit(3m)
  tab = open_page()
  expect not tab.is_checked("Short day") and heading(tab) == "First to 20 supporters"
  tab.click("Short day")
  expect heading(tab) == "First to 10 supporters"
  tab.click("Dance")
  _ = dance_to_the_end(tab, 40.0, 1600ms)
  expect tallies(tab) == [10]

  wait(3500ms)
  expect tab.is_visible("The swarm chose the Hollow Oak") and tab.is_visible(practice)
  expect tab.count(css(".outcome .stars")) == 0
  expect tab.texts(css(".outcome dt")) == ["Time", "Runs on the oak"]
  tab.click("Next day")
  expect text_of(tab, ".game-card h2") == "Day 2 A Rival"
  expect tab.is_checked("Short day") and heading(tab) == "First to 15 supporters"

  tab.reload()
  expect text_of(tab, ".game-card h2") == "Day 1 First Steps" and tab.count(css(".earned")) == 0
  expect not tab.is_checked("Short day") and heading(tab) == "First to 20 supporters"
  expect saved_times(tab) is none
}

test "on the pause card, the switch changes the heading and the bars, and the day carries on" {
  set_time_limit(3m)
  tab = start_day(2)
  dance_up_to(tab, 4, 295.0, 1700ms)
  (counts, time) = (tallies(tab), tab.texts(role(:timer)))
  for quorum in [15, 30, 15] {
    tab.click("Short day")
    wait(1s)
    expect heading(tab) == "First to {quorum} supporters" and tallies(tab) == counts
    for index, count in counts {
      style = tab.attribute(css(".tally li:nth-child({index + 1}) .bar > div"), "style") else ""
      percent = style.cut_text("width: ").1?.cut('%').0.to_float() else panic("no width: {style}")
      expect percent.is_near(100.0 * F64(count) / F64(quorum), 0.01)
    }
  }

  tab.click("Carry on")
  expect tab.texts(role(:timer)) == time and tallies(tab) == counts
  _ = dance_to_the_end(tab, 295.0, 1700ms)
  expect tallies(tab)[0] == 15
}

test "a day that began short and ends full counts as usual" {
  set_time_limit(3m)
  tab = open_page()
  tab.click(day_button(3))
  tab.click("Short day")
  tab.click("Dance")
  dance_up_to(tab, 4, 70.0, 1900ms)
  tab.click("Short day")
  tab.click("Carry on")
  _ = dance_to_the_end(tab, 70.0, 1900ms)
  time = tab.texts(role(:timer))[0]
  wait(3500ms)
  expect tallies(tab)[0] == 30 and not tab.is_visible(practice)
  expect tab.texts(css(".outcome dd"))[..2] == [time, "0:45"]
  expect time <= "0:45" and tab.count(css(".outcome .earned")) == 3

  tab.reload()
  expect tab.name_of(day_button(3)) == "Day 3: Morning Sun, 3 stars"
  tab.click(day_button(3))
  expect tab.is_visible("Your best time is {time}.")
}

test "a quicker win on a short day leaves the best time as it was" {
  set_time_limit(3m)
  saved = `{"best_seconds":[[1,50]]}`
  tab = open_page(saved: saved)
  expect tab.name_of(day_button(2)) == "Day 2: A Rival, 2 stars"
  tab.click(day_button(2))
  tab.click("Short day")
  tab.click("Dance")
  _ = dance_to_the_end(tab, 295.0, 1700ms)
  expect tallies(tab)[0] == 15 and tab.texts(role(:timer))[0] <= "0:40"
  wait(3500ms)
  expect tab.name_of(day_button(2)) == "Day 2: A Rival, 2 stars"
  tab.click(day_button(2))
  expect tab.is_visible("Your best time is 0:50.") and saved_times(tab) == saved
}

test "a short day is lost to the first rival with 15, and Dance again starts another" {
  set_time_limit(5m)
  tab = open_page()
  tab.click(day_button(4))
  tab.click("Short day")
  tab.click("Dance")
  while tab.count(css(".outcome")) == 0 { wait(1s) }
  expect tallies(tab).count(it => it >= 15) == 1
  winner = tallies(tab).find(15) else panic("no home has just 15")
  expect winner > 0 and tab.is_visible(practice)
  expect text_of(tab, ".game-card h2")
    == "The swarm chose the {tab.texts(css(".tally span"))[winner]}"
  expect tab.texts(css(".outcome dt")) == ["Time", "Runs on the oak", "Dancers stopped"]
  expect tab.texts(css(".outcome button")) == ["Dance again"]
  tab.click("Dance again")
  expect heading(tab) == "First to 15 supporters" and tallies(tab) == [1, 1, 1]
}

test "winning a short day 9 doesn't end the season, or lead to another day" {
  set_time_limit(10m)
  tab = open_page()
  tab.click("Short day")
  tab.click(day_button(9))
  tab.click("Dance")

  // A short day leaves her less time to wear the rivals down, so she loops more briskly.
  _ = win(tab, beats: 3)
  expect tallies(tab)[0] == 15 and tab.is_visible(practice) and not tab.is_visible(farewell)
  expect tab.texts(css(".outcome button")) == ["Dance again"] and tab.is_focused("Dance again")
  expect saved_times(tab) is none
}

test "the keys alone flip the switch on either card, and it stays so through Start over" {
  set_time_limit(2m)
  tab = open_page()
  for key in ["tab", "space"] { tab.press(key) }
  expect heading(tab) == "First to 10 supporters"
  for key in ["space", "shift+tab", "enter"] { tab.press(key) }
  expect heading(tab) == "First to 20 supporters" and tab.is_enabled("Pause")

  wait(1100ms)
  for key in ["p", "tab", "tab", "space", "p"] { tab.press(key) }
  expect heading(tab) == "First to 10 supporters" and tab.is_enabled("Pause")
  expect tab.texts(role(:timer)) == ["0:01"]

  for key in ["p", "tab", "enter", "p"] { tab.press(key) }
  expect tab.texts(role(:timer)) == ["0:00"]
  expect tab.is_checked("Short day") and heading(tab) == "First to 10 supporters"
}

test "once a home has had half the supporters, the pause card says why the day can't be short" {
  set_time_limit(3m)
  too_late = "Too late to shorten: a home has had 10."
  tab = start_day(1)
  dance_up_to(tab, 10, 40.0, 1600ms)
  expect tab.is_disabled("Short day") and not tab.is_checked("Short day")
  expect tab.is_visible(too_late) and heading(tab) == "First to 20 supporters"

  tab.click("Start over")
  tab.click("Pause")
  tab.click("Short day")
  expect not tab.is_visible(too_late) and heading(tab) == "First to 10 supporters"
}

test "on the briefing, the switch works however far the demonstration has gone, and stays on" {
  set_time_limit(3m)
  tab = open_page()
  while tallies(tab)[0] < 10 { wait(200ms) }
  tab.click("Short day")
  expect tab.is_checked("Short day") and heading(tab) == "First to 10 supporters"
  expect tallies(tab) == [1]

  // The demonstration starts again each time that its swarm chooses.
  while tallies(tab) == [1] { wait(200ms) }
  while tallies(tab) != [1] { wait(200ms) }
  expect tab.is_checked("Short day") and heading(tab) == "First to 10 supporters"
}
