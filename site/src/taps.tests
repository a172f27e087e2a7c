// Taps that are made while other fingers are on the screen.
import test_tabs { BrowserTab, css, role, wait }
import ./helpers { floor, last_run, on_screen, open_on_phone, text_of }
import ./rules/vector { Vector }

with test_tabs

fn start_eighth_day() -> BrowserTab {
  tab = open_on_phone(390, 664)
  tab.tap("Day 8: Tit for Tat, 0 stars")
  tab.tap("Dance")
  tab
}

fn steer_toward(tab: BrowserTab, spot: Vector) {
  pixel = on_screen(tab, spot)
  tab.finger_down(floor(), pixel.x, pixel.y)
}

const tapping_finger = 5

fn touch(tab: BrowserTab, target: Str) {
  tab.finger_down(target, 20.0, 20.0, finger: tapping_finger)
}

fn tap_with_spare_finger(tab: BrowserTab, target: Str) {
  touch(tab, target)
  tab.finger_up(finger: tapping_finger)
}

fn is_sound_on(tab: BrowserTab) -> Bool { tab.attribute("Sound", "aria-pressed") == "true" }

test "a third finger pauses the day in the middle of a run, and drops the run" {
  set_time_limit(2m)
  tab = start_eighth_day()
  steer_toward(tab, Vector { x: 280.0 })
  tab.finger_down("Hold to waggle", 20.0, 20.0, finger: 2)
  wait(1200ms)
  waggling = "Let go when the white dot is in the gold ring."
  expect text_of(tab, ".coach") == waggling
  tap_with_spare_finger(tab, "Pause")
  expect tab.is_visible("Paused")
  wait(2s)
  tab.finger_up(finger: 2)
  tab.finger_up()
  wait(2s)
  expect tab.is_visible("Paused") and tab.texts(role(:timer)) == ["0:01"]

  tab.tap("Carry on")
  wait(500ms)
  expect text_of(tab, "#danced") == "None yet"
  expect text_of(tab, ".coach") == "Hold to waggle along the line to the gold ring."
}

test "Sound and How to play take a second finger, and she still follows the first" {
  set_time_limit(2m)
  tab = start_eighth_day()
  steer_toward(tab, Vector { x: -280.0 })
  tap_with_spare_finger(tab, "Sound")
  expect not is_sound_on(tab)
  tab.finger_down("Hold to waggle", 20.0, 20.0, finger: 2)
  wait(1500ms)
  tab.finger_up(finger: 2)
  wait(100ms)
  expect last_run(tab).0.is_near(-90.0, 10.0)
  tab.finger_up()
  tab.tap("Sound")
  expect is_sound_on(tab)

  steer_toward(tab, Vector { x: -280.0 })
  tap_with_spare_finger(tab, "How to play")
  wait(1s)
  tab.finger_up()
  wait(1s)
  expect tab.count(role(:dialog)) == 1 and tab.count(css(".paused")) == 1

  tab.tap("Close")
  tab.click("Sound")
  expect not is_sound_on(tab)
  tab.press_in("Sound", "enter")
  expect is_sound_on(tab)
}
