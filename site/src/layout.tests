// Whether the game fits the window. A player has no hand free to scroll with.
import test_tabs { BrowserTab, css, open_blank_tab }
import ./helpers { waggle_toward }
import ./rules/vector { Vector }

with test_tabs

// The last day has the longest tally, and this run takes three digits to describe.
fn fullest_page(has_touch: Bool) -> BrowserTab {
  tab = open_blank_tab()
  if has_touch { tab.add_touch_screen() }
  tab.visit("/")
  tab.set_frame_rate(10)
  tab.click("Day 6: The Great Debate, 0 stars")
  tab.click("Dance")
  waggle_toward(tab, Vector { x: -200.0, y: 200.0 }, 1s)
  tab
}

test "on a tablet, the waggle button and the coach are in view" {
  set_time_limit(2m)
  tab = fullest_page(true)
  tab.resize(1133, 660)
  for part in [".waggle", ".coach"] {
    box = tab.bounding_box(css(part))
    expect box.y + box.height <= 660.0
  }
}

test "on a small phone that's on its side, the last run isn't cut off" {
  set_time_limit(2m)
  tab = fullest_page(true)
  tab.resize(667, 375)
  box = tab.bounding_box(css("#danced"))
  expect box.x + box.width <= 667.0
}
