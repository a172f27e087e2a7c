import test_tabs { css, open_tab, wait }
import ./helpers { start_dancing, text_of }

with test_tabs

test "the swarm is painted, with the player's bee on it" {
  tab = open_tab("/")
  floor = tab.bounding_box(css("#floor"))
  expect tab.color_at(css("#floor"), floor.width * 0.5, floor.height * 390.0 / 740.0).a > 200
  expect tab.color_at(css("#floor"), 2.0, 2.0).a == 0
}

test "the first day starts with one supporter, and says the way to the oak" {
  tab = start_dancing()
  expect tab.is_visible("First to 20 supporters")
  expect text_of(tab, ".tally li") == "Hollow Oak 1"
  expect text_of(tab, "#needed") == "40° right, 1.4 s"
}
