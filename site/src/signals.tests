// The stop signal, as it's given and seen on the page. rules/game/stopping.tests stages its
// rules exactly.
import test_tabs { BrowserTab, TestColor, css, wait }
import ./helpers { floor, last_run, point, spots_near, start_day, stop_red, text_of, touch_laptop }
import ./rules/vector { Vector }

with test_tabs

// The second day's scout waits about here for her first run, which begins after four seconds.
const scouts_spot = Vector { x: 72.0, y: 118.0 }

fn walk_to_the_scout(tab: BrowserTab) {
  point(tab, scouts_spot + Vector { x: 45.0, y: 20.0 })
  wait(1500ms)
}

fn signal_by(tab: BrowserTab, way: Str) {
  match way {
    "mouse" => tab.right_click(floor())
    "touch" => {
      tab.finger_down("Stop", 20.0, 20.0, finger: 2)
      tab.finger_up(finger: 2)
    }
    else => tab.press(way)
  }
}

fn readiness(tab: BrowserTab) -> Text { text_of(tab, ".signal") }

test "each control signals a rival in reach, and the page shows the two seconds that follow" {
  set_time_limit(2m)
  way = each("mouse", "down", "s", "touch")
  tab = start_day(2, device: touch_laptop)
  point(tab, Vector {})
  signal_by(tab, way)
  walk_to_the_scout(tab)
  expect readiness(tab) == "Ready" and tab.count(css(".stop.ready")) == 1

  signal_by(tab, way)
  expect readiness(tab) == "2.0 s" and tab.count(css(".stop.ready")) == 0
  wait(1900ms)
  expect readiness(tab) is "0.1 s" | "0.2 s"
  wait(200ms)
  expect readiness(tab) == "Ready" and tab.count(css(".stop.ready")) == 1
  expect text_of(tab, ".tally li") == "Hollow Oak 1|Sooty Chimney 1"
  expect text_of(tab, "#danced") == "None yet"
}

test "a key that's kept down gives no signal when one could be given, but a new press does" {
  set_time_limit(2m)
  key = each("down", "s")
  tab = start_day(2)
  tab.key_down(key)
  walk_to_the_scout(tab)
  tab.key_repeat(key)
  wait(100ms)
  tab.key_up(key)
  expect readiness(tab) == "Ready"
  tab.press(key)
  expect readiness(tab) == "2.0 s"
}

test "S and P do nothing with Ctrl, Alt or Meta held, and work as usual with Shift" {
  set_time_limit(2m)
  tab = start_day(2)
  walk_to_the_scout(tab)
  for modifier in ["ctrl", "alt", "meta"] {
    for key in ["s", "p"] { tab.press("{modifier}+{key}") }
    expect (modifier, readiness(tab), tab.is_visible("Paused")) == (modifier, "Ready", false)
  }

  tab.press("shift+s")
  expect readiness(tab) == "2.0 s"
  tab.press("shift+p")
  expect tab.is_visible("Paused")
}

// test/two-buttons.mjs tries this with both of the mouse's buttons, which a page test can't hold.
test "a press in the middle of a waggle stops nobody, and the run goes on" {
  set_time_limit(2m)
  way = each("s", "mouse", "touch")
  tab = start_day(2, device: touch_laptop)
  walk_to_the_scout(tab)
  point(tab, scouts_spot + Vector { x: -200.0, y: 60.0 })
  if way == "touch" { tab.finger_down("Hold to waggle", 20.0, 20.0) } else { tab.key_down("space") }
  wait(700ms)
  signal_by(tab, way)
  wait(300ms)
  expect text_of(tab, "#danced") == "None yet"
  if way == "touch" { tab.finger_up() } else { tab.key_up("space") }
  wait(100ms)
  expect readiness(tab) == "Ready" and last_run(tab).1 >= 0.6

  // The scout was there to be stopped.
  signal_by(tab, way)
  expect readiness(tab) == "2.0 s"
}

test "nobody is signaled during a pause, or afterward for a press that came in it" {
  set_time_limit(2m)
  tab = start_day(2, device: touch_laptop)
  walk_to_the_scout(tab)
  tab.click("Pause")
  point(tab, scouts_spot)
  for way in ["mouse", "s"] { signal_by(tab, way) }
  expect tab.is_disabled("Stop")
  tab.click("Carry on")
  wait(200ms)
  expect readiness(tab) == "Ready"
  tab.press("s")
  expect readiness(tab) == "2.0 s"
}

const silence_gray = TestColor { r: 223, g: 232, b: 240, a: 255 }

test "a rival is marked just when a press would reach her, and the signal is seen to land" {
  set_time_limit(3m)
  tab = start_day(2)
  point(tab, Vector {})
  wait(1s)
  expect spots_near(tab, scouts_spot, 54, [stop_red]).size == 0
  walk_to_the_scout(tab)
  expect spots_near(tab, scouts_spot, 54, [stop_red]).size > 10
    and spots_near(tab, scouts_spot, 54, [silence_gray]).size == 0

  // She can't be marked once she's silenced, so this red is the signal's.
  tab.press("s")
  wait(200ms)
  expect spots_near(tab, scouts_spot, 54, [stop_red]).size > 10
  wait(2s)
  expect spots_near(tab, scouts_spot, 54, [stop_red]).size == 0
    and spots_near(tab, scouts_spot, 54, [silence_gray]).size > 10
}

test "a scout's ten seconds of silence run out before the player's eyes, and count play only" {
  set_time_limit(3m)

  // Each device is dealt its own crowd, and in the desktop's a drone shoves the scout out of reach.
  tab = start_day(2, device: touch_laptop)
  walk_to_the_scout(tab)
  tab.press("s")
  wait(1s)
  at_first = spots_near(tab, scouts_spot, 54, [silence_gray]).size
  wait(3s)
  tab.click("Pause")
  wait(20s)
  tab.click("Carry on")
  expect 0 < spots_near(tab, scouts_spot, 54, [silence_gray]).size < at_first

  wait(5800ms)
  tab.press("s")
  expect readiness(tab) == "Ready"
  wait(400ms)
  tab.press("s")
  expect readiness(tab) == "2.0 s"
}

test "starting over leaves nobody silenced, and the signal ready" {
  set_time_limit(3m)
  tab = start_day(2)
  walk_to_the_scout(tab)
  tab.press("s")
  wait(each(0s, 4s))
  tab.click("Pause")
  tab.click("Start over")
  expect readiness(tab) == "Ready"
  walk_to_the_scout(tab)
  tab.press("s")
  expect readiness(tab) == "2.0 s"
}

const about_to = "She's about to stop you! Step away, or signal first."

// The player stands in the middle on day 8, until the first rival has come up to her.
fn await_a_warning() -> BrowserTab {
  tab = start_day(8)
  point(tab, Vector {})
  while text_of(tab, ".coach") != about_to {
    expect text_of(tab, "[role=timer]") < "0:12"
    wait(100ms)
  }

  tab
}

// The arrow takes over from the pointer, which she would otherwise turn to face first.
fn waggle_by_keys(tab: BrowserTab, time: Duration) {
  tab.press("up")
  tab.key_down("space")
  wait(time)
  tab.key_up("space")
  wait(100ms)
}

test "on day 8, a rival warns for a second, and then drops the player's run and silences her" {
  set_time_limit(3m)
  tab = await_a_warning()
  wait(500ms)
  expect spots_near(tab, Vector {}, 54, [stop_red]).size > 0
  tab.click("Pause")
  wait(5s)
  tab.click("Carry on")
  tab.key_down("space")
  wait(300ms)
  expect text_of(tab, ".coach") == "She's about to stop you! Let go, and step away or signal."
  wait(300ms)
  expect text_of(tab, ".coach").starts_with("A rival has stopped you.")
  expect tab.count(css(".ready")) == 0

  // She walks off with the key still down, and is still silenced when she gets there.
  point(tab, Vector { y: 200.0 })
  wait(2s)
  expect spots_near(tab, Vector { y: 200.0 }, 54, [silence_gray]).size > 0
  wait(1200ms)
  tab.key_repeat("space")
  wait(500ms)
  expect text_of(tab, ".coach") == "Your silence is over. Let go, and press again to waggle."
  tab.key_up("space")
  wait(100ms)
  expect text_of(tab, "#danced") == "None yet" and readiness(tab) == "Ready"
  expect text_of(tab, ".tally li").starts_with("Hollow Oak 1|")

  waggle_by_keys(tab, 500ms)
  expect last_run(tab).1 == 0.5
}

test "on day 8, signaling first leaves the player free to dance" {
  set_time_limit(3m)
  tab = await_a_warning()
  wait(500ms)
  tab.press("s")
  waggle_by_keys(tab, 1s)
  expect last_run(tab).1 == 1.0
}
