import test_tabs { css, role, wait }
import ./helpers { start_dancing, text_of, dance_to_the_end }

with test_tabs

test "a good dance wins the first day, and leads on to the second" {
  set_time_limit(3m)
  tab = start_dancing()
  runs = dance_to_the_end(tab, 40.0, 1600ms)
  time = tab.texts(role(:timer))[0]
  expect text_of(tab, ".tally li") == "Hollow Oak 20"
  expect tab.count(css(".outcome")) == 0

  wait(3500ms)
  expect tab.is_visible("The swarm chose the Hollow Oak")
  expect tab.texts(css(".outcome dd")) == [time, "0:35", "{runs} of {runs}"]
  expect time <= "0:35" and tab.count(css(".outcome .earned")) == 3
  tab.press("enter")
  expect text_of(tab, ".note h2") == "Day 2 A Rival"
  tab.click("Dance")
  expect text_of(tab, ".tally li") == "Hollow Oak 1|Sooty Chimney 1"
}
