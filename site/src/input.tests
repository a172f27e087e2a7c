import test_tabs { css, open_blank_tab, wait }
import ./helpers { floor, last_run, on_screen, point, start_dancing, text_of, waggle_toward }

with test_tabs

test "holding the mouse button waggles toward the pointer" {
  tab = start_dancing()
  expect text_of(tab, "#danced") == "None yet"
  waggle_toward(tab, Vector { x: -200.0, y: -200.0 }, 1600ms)
  (degrees, seconds) = last_run(tab)
  expect degrees.is_near(-45.0, 6.0) and seconds.is_near(1.5, 0.11)
}

test "the arrow keys turn her, and Space waggles" {
  tab = start_dancing()
  tab.key_down("right")
  wait(500ms)
  tab.key_up("right")
  tab.key_down("space")
  wait(1s)
  tab.key_up("space")
  wait(100ms)

  // She turns 2.4 radians a second, which is 69° in half a second. The crowd nudges her a little.
  (degrees, seconds) = last_run(tab)
  expect degrees.is_near(69.0, 10.0) and seconds == 1.0
}

test "a click is too short to be a run" {
  tab = start_dancing()
  waggle_toward(tab, Vector { y: -200.0 }, 100ms)
  expect text_of(tab, "#danced") == "None yet"
}

test "pausing or leaving in the middle of a run drops it, and lets go of the keys" {
  set_time_limit(2m)
  tab = start_dancing()
  tab.key_down("space")
  wait(1s)
  if each(true, false) {
    tab.press("escape")
  } else {
    tab.hide()
    tab.show()
  }

  expect tab.is_visible("Paused")
  tab.click("Carry on")
  wait(3s)
  expect not tab.is_visible("Paused") and text_of(tab, "#danced") == "None yet"
}

test "on a touch screen, one finger steers and another waggles, unless they're interrupted" {
  set_time_limit(2m)
  tab = open_blank_tab()
  tab.add_touch_screen()
  tab.visit("/")
  tab.set_frame_rate(20)
  tab.tap("Dance")
  pixel = on_screen(tab, Vector { x: 280.0 })
  tab.finger_down(floor(), pixel.x, pixel.y)
  wait(300ms)
  tab.finger_down("Hold to waggle", 20.0, 20.0, finger: 2)
  wait(1s)
  if each(true, false) {
    tab.finger_up(finger: 2)
    wait(100ms)
    (degrees, seconds) = last_run(tab)
    expect degrees.is_near(90.0, 10.0) and seconds.is_near(1.0, 0.11)
  } else {
    tab.cancel_touch()
    wait(3s)
    expect text_of(tab, "#danced") == "None yet"
  }
}
