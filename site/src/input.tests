// Steering and waggling by keyboard.stet and pointer.stet, alone and together.
import test_tabs { BrowserTab, css, wait }
import ./helpers {
  day_button, floor, last_run, on_screen, point, start_day, text_of, touch_laptop, waggle_toward,
}
import ./rules/vector { Vector }

with test_tabs

test "holding the mouse button waggles toward the pointer" {
  tab = start_day(1)
  expect text_of(tab, "#danced") == "None yet"
  waggle_toward(tab, Vector { x: -200.0, y: -200.0 }, 1600ms)
  (degrees, seconds) = last_run(tab)
  expect degrees.is_near(-45.0, 6.0) and seconds.is_near(1.5, 0.11)
}

test "the arrow keys turn her, slowly at a tap and quickly if they're held, and Space waggles" {
  set_time_limit(2m)
  (time, turn) = each((100ms, 11.0), (500ms, 144.0), (1s, 350.0 - 360.0))
  tab = start_day(1)
  tab.key_down("right")
  wait(time)
  tab.key_up("right")
  tab.key_down("space")
  wait(1s)
  tab.key_up("space")
  wait(100ms)

  // The crowd nudges her a little. controls.tests measures her turns without it.
  (degrees, seconds) = last_run(tab)
  expect degrees.is_near(turn, 10.0) and seconds == 1.0
}

test "letting go of D doesn't stop her turning while the right arrow is held" {
  tab = start_day(1)
  tab.key_down("right")
  tab.key_down("d")
  tab.key_up("d")
  wait(500ms)
  tab.key_up("right")
  tab.key_down("space")
  wait(1s)
  tab.key_up("space")
  wait(100ms)
  expect last_run(tab).0.is_near(144.0, 10.0)
}

test "a click is too short to be a run" {
  tab = start_day(1)
  waggle_toward(tab, Vector { y: -200.0 }, 100ms)
  expect text_of(tab, "#danced") == "None yet"
}

test "pausing or leaving in the middle of a run drops it, and lets go of the keys" {
  set_time_limit(2m)
  tab = start_day(1)
  tab.key_down("space")
  wait(1s)
  if each(true, false) {
    tab.press("escape")
  } else {
    tab.hide()
    tab.show()
  }

  expect tab.is_visible("Paused")
  tab.click("Carry on")
  wait(3s)
  expect not tab.is_visible("Paused") and text_of(tab, "#danced") == "None yet"
}

test "letting go of Space after clicking Pause leaves the game paused" {
  tab = start_day(1)
  tab.key_down("space")
  wait(500ms)
  tab.click("Pause")
  tab.key_repeat("space")
  tab.key_up("space")
  expect tab.is_visible("Paused")
}

fn keep_holding_and_let_go(tab: BrowserTab, key: Str) {
  for _ in 0..3 { tab.key_repeat(key) }
  tab.key_up(key)
}

test "however a card comes up, its button ignores a key that's already held, and obeys a new one" {
  set_time_limit(2m)
  key = each("space", "enter")
  tab = start_day(1)
  for way in ["Pause", "escape", "leave", day_button(2)] {
    tab.key_down(key)
    match way {
      "escape" => tab.press("escape")
      "leave" => {
        tab.hide()
        tab.show()
      }
      else => tab.click(way)
    }

    keep_holding_and_let_go(tab, key)
    expect (way, tab.count(css(".game-card"))) == (way, 1)
    tab.key_down(key)
    keep_holding_and_let_go(tab, key)
    expect (way, tab.count(css(".game-card"))) == (way, 0)
  }
}

test "on a touch screen, one finger steers and another waggles, unless they're interrupted" {
  set_time_limit(2m)
  tab = start_day(1, device: touch_laptop)
  pixel = on_screen(tab, Vector { x: 280.0 })
  tab.finger_down(floor(), pixel.x, pixel.y)
  wait(300ms)
  tab.finger_down("Hold to waggle", 20.0, 20.0, finger: 2)
  wait(1s)
  if each(true, false) {
    tab.finger_up(finger: 2)
    wait(100ms)
    (degrees, seconds) = last_run(tab)
    expect degrees.is_near(90.0, 10.0) and seconds.is_near(1.0, 0.11)
  } else {
    tab.cancel_touch()
    wait(3s)
    expect text_of(tab, "#danced") == "None yet"
  }
}

test "a second finger that brushes the waggle button doesn't end the run" {
  set_time_limit(2m)
  tab = start_day(1, device: touch_laptop)
  tab.finger_down("Hold to waggle", 20.0, 20.0)
  wait(500ms)
  tab.finger_down("Hold to waggle", 120.0, 20.0, finger: 2)
  tab.finger_up(finger: 2)
  wait(1s)
  tab.finger_up()
  wait(100ms)
  expect last_run(tab).1.is_near(1.5, 0.11)
}

test "a second finger that brushes the swarm doesn't stop her following the first" {
  set_time_limit(2m)
  tab = start_day(1, device: touch_laptop)
  (steering, stray) = (on_screen(tab, Vector { x: 280.0 }), on_screen(tab, Vector { x: -280.0 }))
  tab.finger_down(floor(), steering.x, steering.y)
  tab.finger_down(floor(), stray.x, stray.y, finger: 2)
  tab.finger_up(finger: 2)
  tab.finger_down("Hold to waggle", 20.0, 20.0, finger: 3)
  wait(1s)
  tab.finger_up(finger: 3)
  wait(100ms)
  expect last_run(tab).0.is_near(90.0, 10.0)
}

type Control = key(Text) | mouse | thumb(Int)

fn press(tab: BrowserTab, control: Control) {
  match control {
    :key(name) => tab.key_down(name)
    :mouse => {
      point(tab, Vector { y: -280.0 })
      tab.pointer_down()
    }
    :thumb(number) => tab.finger_down("Hold to waggle", 40.0 * F64(number), 20.0, finger: number)
  }
}

fn release(tab: BrowserTab, control: Control) {
  match control {
    :key(name) => tab.key_up(name)
    :mouse => tab.pointer_up()
    :thumb(number) => tab.finger_up(finger: number)
  }
}

// Presses two controls in a new game, lets go of one, and holds `kept` for 0.3 seconds.
fn hold_one_of_two(tab: BrowserTab, kept: Control, dropped: Control, is_kept_first: Bool) {
  for control in if is_kept_first { [kept, dropped] } else { [dropped, kept] } {
    press(tab, control)
  }

  release(tab, dropped)
  wait(300ms)
  release(tab, kept)
}

fn start_over(tab: BrowserTab) {
  tab.press("p")
  tab.click("Start over")
}

test "any way of waggling goes on when any other is let go" {
  set_time_limit(3m)
  tab = start_day(1, device: touch_laptop)
  ways = [Control.key("space"), :mouse, :thumb(1), :thumb(2)]
  is_kept_first = each(true, false)
  for kept in ways {
    for dropped in ways.filter(it => it != kept) {
      start_over(tab)
      hold_one_of_two(tab, kept, dropped, is_kept_first)
      wait(100ms)
      expect (kept, dropped, text_of(tab, "#danced").ends_with(", 0.3 s")) == (kept, dropped, true)
    }
  }
}

// In 0.3 seconds she turns 62° on the spot, and 85° if she's walking too.
test "either key for a move goes on working when the other is let go" {
  set_time_limit(3m)
  tab = start_day(1)
  is_kept_first = each(true, false)
  for (arrow, letter, degrees) in [("left", "a", -62.0), ("right", "d", 62.0), ("up", "w", 85.0)] {
    for (kept, dropped) in [(arrow, letter), (letter, arrow)] {
      start_over(tab)
      if arrow == "up" { tab.key_down("right") }
      hold_one_of_two(tab, :key(kept), :key(dropped), is_kept_first)
      if arrow == "up" { tab.key_up("right") }
      tab.key_down("space")
      wait(1s)
      tab.key_up("space")
      wait(100ms)
      expect last_run(tab).0.is_near(degrees, 10.0)
    }
  }
}
