import test_tabs { css, open_tab, wait }

with test_tabs

test "the swarm is painted, with the player's bee on it" {
  tab = open_tab("/")
  floor = tab.bounding_box(css("#floor"))
  expect tab.color_at(css("#floor"), floor.width * 0.5, floor.height * 390.0 / 740.0).a > 200
  expect tab.color_at(css("#floor"), 2.0, 2.0).a == 0
}

test "the tally starts with one scout for each site" {
  tab = open_tab("/")
  expect tab.is_visible("First to 30 supporters")
  expect tab.texts(css(".tally li")) == ["Hollow Oak 1", "Sooty Chimney 1"]
}
