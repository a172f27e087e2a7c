import test_tabs { css, open_tab, role, wait }
import ./helpers { start_dancing, text_of, dance_to_the_end }

with test_tabs

test "a good dance wins the first day, and leads on to the second" {
  set_time_limit(3m)
  tab = start_dancing()
  verdicts = dance_to_the_end(tab, 40.0, 1600ms)
  time = tab.texts(role(:timer))[0]
  expect text_of(tab, ".tally li") == "Hollow Oak 20"
  expect tab.count(css(".outcome")) == 0

  wait(3500ms)
  expect tab.is_visible("The swarm chose the Hollow Oak")
  figures = tab.texts(css(".outcome dd"))
  expect figures.size == 3 and figures[..2] == [time, "0:35"]

  // A shove may spoil a run. The coach gives no verdict on one that nobody saw, or that ends as the
  // swarm chooses.
  hits = verdicts.count(it => it.starts_with("Right on the oak!"))
  misses = verdicts.count(it => it.starts_with("Missed"))
  expect any count in hits..=verdicts.size - misses { figures[2] == "{count} of {verdicts.size}" }
  expect time <= "0:35" and tab.count(css(".outcome .earned")) == 3
  tab.press("enter")
  expect text_of(tab, ".note h2") == "Day 2 A Rival"
  tab.click("Dance")
  expect text_of(tab, ".tally li") == "Hollow Oak 1|Sooty Chimney 1"

  tab.reload()
  expect text_of(tab, ".note h2") == "Day 2 A Rival"
  tab.click("Day 1: First Steps, 3 stars")
  expect tab.is_visible("Your best time is {time}.")
}

test "dancing the way to the chimney loses the day, and sets no record" {
  set_time_limit(3m)
  tab = open_tab("/")
  tab.click("Day 2: A Rival, 0 stars")
  tab.click("Dance")
  runs = dance_to_the_end(tab, 130.0, 1500ms).size
  expect text_of(tab, ".tally li") == "Hollow Oak 1|Sooty Chimney 30"

  wait(3500ms)
  expect tab.is_visible("The swarm chose the Sooty Chimney")
  expect tab.texts(css(".outcome dd"))[2] == "0 of {runs}"
  expect tab.texts(css(".outcome button")) == ["Dance again"]
  expect tab.is_visible("Day 2: A Rival, 0 stars")
  tab.click("Dance again")
  expect text_of(tab, ".tally li") == "Hollow Oak 1|Sooty Chimney 1"
}
