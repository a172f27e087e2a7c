import test_tabs { BrowserTab, css, open_blank_tab, wait }
import ./helpers { floor, last_run, on_screen, point, start_dancing, text_of, waggle_toward }

with test_tabs

fn start_by_touch() -> BrowserTab {
  tab = open_blank_tab()
  tab.add_touch_screen()
  tab.visit("/")
  tab.set_frame_rate(20)
  tab.tap("Dance")
  tab
}

test "holding the mouse button waggles toward the pointer" {
  tab = start_dancing()
  expect text_of(tab, "#danced") == "None yet"
  waggle_toward(tab, Vector { x: -200.0, y: -200.0 }, 1600ms)
  (degrees, seconds) = last_run(tab)
  expect degrees.is_near(-45.0, 6.0) and seconds.is_near(1.5, 0.11)
}

test "the arrow keys turn her, and Space waggles" {
  tab = start_dancing()
  tab.key_down("right")
  wait(500ms)
  tab.key_up("right")
  tab.key_down("space")
  wait(1s)
  tab.key_up("space")
  wait(100ms)

  // She turns 2.4 radians a second, which is 69° in half a second. The crowd nudges her a little.
  (degrees, seconds) = last_run(tab)
  expect degrees.is_near(69.0, 10.0) and seconds == 1.0
}

test "letting go of D doesn't stop her turning while the right arrow is held" {
  tab = start_dancing()
  tab.key_down("right")
  tab.key_down("d")
  tab.key_up("d")
  wait(500ms)
  tab.key_up("right")
  tab.key_down("space")
  wait(1s)
  tab.key_up("space")
  wait(100ms)
  expect last_run(tab).0.is_near(69.0, 10.0)
}

test "a click is too short to be a run" {
  tab = start_dancing()
  waggle_toward(tab, Vector { y: -200.0 }, 100ms)
  expect text_of(tab, "#danced") == "None yet"
}

test "pausing or leaving in the middle of a run drops it, and lets go of the keys" {
  set_time_limit(2m)
  tab = start_dancing()
  tab.key_down("space")
  wait(1s)
  if each(true, false) {
    tab.press("escape")
  } else {
    tab.hide()
    tab.show()
  }

  expect tab.is_visible("Paused")
  tab.click("Carry on")
  wait(3s)
  expect not tab.is_visible("Paused") and text_of(tab, "#danced") == "None yet"
}

test "on a touch screen, one finger steers and another waggles, unless they're interrupted" {
  set_time_limit(2m)
  tab = start_by_touch()
  pixel = on_screen(tab, Vector { x: 280.0 })
  tab.finger_down(floor(), pixel.x, pixel.y)
  wait(300ms)
  tab.finger_down("Hold to waggle", 20.0, 20.0, finger: 2)
  wait(1s)
  if each(true, false) {
    tab.finger_up(finger: 2)
    wait(100ms)
    (degrees, seconds) = last_run(tab)
    expect degrees.is_near(90.0, 10.0) and seconds.is_near(1.0, 0.11)
  } else {
    tab.cancel_touch()
    wait(3s)
    expect text_of(tab, "#danced") == "None yet"
  }
}

test "a second finger that brushes the waggle button doesn't end the run" {
  tab = start_by_touch()
  tab.finger_down("Hold to waggle", 20.0, 20.0)
  wait(500ms)
  tab.finger_down("Hold to waggle", 120.0, 20.0, finger: 2)
  tab.finger_up(finger: 2)
  wait(1s)
  tab.finger_up()
  wait(100ms)
  expect last_run(tab).1.is_near(1.5, 0.11)
}

test "a second finger that brushes the swarm doesn't stop her following the first" {
  tab = start_by_touch()
  (steering, stray) = (on_screen(tab, Vector { x: 280.0 }), on_screen(tab, Vector { x: -280.0 }))
  tab.finger_down(floor(), steering.x, steering.y)
  tab.finger_down(floor(), stray.x, stray.y, finger: 2)
  tab.finger_up(finger: 2)
  tab.finger_down("Hold to waggle", 20.0, 20.0, finger: 3)
  wait(1s)
  tab.finger_up(finger: 3)
  wait(100ms)
  expect last_run(tab).0.is_near(90.0, 10.0)
}
