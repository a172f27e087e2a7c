// Taps that are made while other fingers are on the screen.
import test_tabs { BrowserTab, css, role, wait }
import ./helpers { day_button, floor, last_run, on_screen, phone, start_day, text_of }
import ./rules/vector { Vector }

with test_tabs

const small_phone = phone(390, 664)

fn steer_toward(tab: BrowserTab, spot: Vector) {
  pixel = on_screen(tab, spot)
  tab.finger_down(floor(), pixel.x, pixel.y)
}

const tapping_finger = 5

fn touch(tab: BrowserTab, target: Str) {
  tab.finger_down(target, 10.0, 10.0, finger: tapping_finger)
}

fn tap_with_spare_finger(tab: BrowserTab, target: Str) {
  touch(tab, target)
  tab.finger_up(finger: tapping_finger)
}

fn is_sound_on(tab: BrowserTab) -> Bool { tab.attribute("Sound", "aria-pressed") == "true" }

test "a third finger pauses the day in the middle of a run, and drops the run" {
  set_time_limit(2m)
  tab = start_day(8, device: small_phone)
  steer_toward(tab, Vector { x: 280.0 })
  tab.finger_down("Hold to waggle", 20.0, 20.0, finger: 2)
  wait(1200ms)
  waggling = "Let go when the white dot is in the gold ring."
  expect text_of(tab, ".coach") == waggling
  tap_with_spare_finger(tab, "Pause")
  expect tab.is_visible("Paused")
  wait(2s)
  tab.finger_up(finger: 2)
  tab.finger_up()
  wait(2s)
  expect tab.is_visible("Paused") and tab.texts(role(:timer)) == ["0:01"]

  tab.tap("Carry on")
  wait(500ms)
  expect text_of(tab, "#danced") == "None yet"
  expect text_of(tab, ".coach") == "Hold to waggle along the line to the gold ring."
}

test "Sound and How to play take a second finger, and she still follows the first" {
  set_time_limit(2m)
  tab = start_day(8, device: small_phone)
  steer_toward(tab, Vector { x: -280.0 })
  tap_with_spare_finger(tab, "Sound")
  expect not is_sound_on(tab)
  tab.finger_down("Hold to waggle", 20.0, 20.0, finger: 2)
  wait(1500ms)
  tab.finger_up(finger: 2)
  wait(100ms)
  expect last_run(tab).0.is_near(-90.0, 10.0)
  tab.finger_up()
  tab.tap("Sound")
  expect is_sound_on(tab)

  steer_toward(tab, Vector { x: -280.0 })
  tap_with_spare_finger(tab, "How to play")
  wait(1s)
  tab.finger_up()
  wait(1s)
  expect tab.count(role(:dialog)) == 1 and tab.count(css(".paused")) == 1

  tab.tap("Close")
  tab.click("Sound")
  expect not is_sound_on(tab)
  tab.press_in("Sound", "enter")
  expect is_sound_on(tab)
}

type Grip = nothing | swarm | waggle | both | map | dragged_map

fn hold(tab: BrowserTab, grip: Grip) {
  if grip is :swarm | :both { steer_toward(tab, Vector { y: -200.0 }) }
  if grip is :waggle | :both { tab.finger_down("Hold to waggle", 20.0, 20.0, finger: 2) }
  if grip is :map | :dragged_map { tab.finger_down(css("#chart"), 60.0, 20.0) }
  if grip == :dragged_map { tab.finger_move(css("#chart"), 60.0, 80.0) }
}

// Which card is up, the quorum, whether the sound is on and whether the help is open.
fn state_of(tab: BrowserTab) -> (Text, Text, Bool, Bool) {
  quorum = text_of(tab, ".tally h2").replace("First to ", "").replace(" supporters", "")
  (text_of(tab, ".game-card h2"), quorum, is_sound_on(tab), tab.count(role(:dialog)) == 1)
}

test "every button and switch acts once for a tap, whatever the other fingers are holding" {
  set_time_limit(3m)
  tab = start_day(8, device: small_phone)
  hold(tab, each(Grip.nothing, :swarm, :waggle, :both, :map, :dragged_map))
  for (control, state) in [
    ("Sound", ("", "30", false, false)),
    ("Pause", ("Paused", "30", false, false)),
    ("Short day", ("Paused", "15", false, false)),
    ("Carry on", ("", "15", false, false)),
    ("How to play", ("Paused", "15", false, true)),
    ("Close", ("Paused", "15", false, false)),
    ("Start over", ("", "15", false, false)),
    ("Pause", ("Paused", "15", false, false)),
    ("Sound", ("Paused", "15", true, false)),
    (day_button(2), ("Day 2 A Rival", "15", true, false)),
    ("Short day", ("Day 2 A Rival", "30", true, false)),
    ("Dance", ("", "30", true, false)),
  ] {
    tap_with_spare_finger(tab, control)
    wait(100ms)
    expect (control, state_of(tab)) == (control, state)
  }
}

test "a tap counts once, in whatever order it and another finger land and lift" {
  set_time_limit(2m)
  tab = start_day(8, device: small_phone)
  for lands_first in [true, false] {
    for lifts_first in [true, false] {
      was_on = is_sound_on(tab)
      if lands_first { touch(tab, "Sound") }
      steer_toward(tab, Vector {})
      if not lands_first { touch(tab, "Sound") }
      for finger in if lifts_first { [tapping_finger, 1] } else { [1, tapping_finger] } {
        tab.finger_up(finger: finger)
      }

      expect (lands_first, lifts_first, is_sound_on(tab)) == (lands_first, lifts_first, not was_on)
    }
  }
}

test "a finger that slides off a button, or is interrupted, doesn't press it" {
  set_time_limit(2m)
  tab = start_day(8, device: small_phone)
  hold(tab, each(Grip.nothing, :swarm))
  touch(tab, "Pause")
  tab.finger_move("Pause", -120.0, 10.0, finger: tapping_finger)
  tab.finger_up(finger: tapping_finger)
  touch(tab, "Sound")
  tab.cancel_touch()
  expect state_of(tab) == ("", "30", true, false)
}

test "a second finger that slides 18 pixels on Pause has tapped it, and one that slides 22 hasn't" {
  set_time_limit(2m)
  (slide, is_tap) = each((18.0, true), (22.0, false))
  tab = start_day(8, device: small_phone)
  hold(tab, :swarm)
  expect tab.bounding_box("Pause").width > 10.0 + slide
  touch(tab, "Pause")
  tab.finger_move("Pause", 10.0 + slide, 10.0, finger: tapping_finger)
  tab.finger_up(finger: tapping_finger)
  wait(1200ms)
  expect tab.is_visible("Paused") == is_tap
  expect tab.texts(role(:timer)) == [if is_tap { "0:00" } else { "0:01" }]
}

test "a thumb that misses the waggle button doesn't give up the day for another" {
  set_time_limit(2m)
  tab = start_day(8, device: small_phone)
  hold(tab, :swarm)
  tap_with_spare_finger(tab, day_button(2))
  expect state_of(tab) == ("", "30", true, false)
  tab.finger_up()
  tap_with_spare_finger(tab, day_button(2))
  expect tab.is_visible("Day 2 A Rival")
}
