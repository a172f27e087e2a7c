// Steps that the page tests share. Spots on the swarm are measured from its middle, as in the
// rules.
import test_tabs { BrowserTab, TestColor, css, open_blank_tab, role, wait }
import ./rules/vector { Vector }

pub const white = TestColor { r: 255, g: 255, b: 255, a: 255 }
pub const gold = TestColor { r: 255, g: 201, b: 60, a: 255 }
pub const empty_bead = TestColor { r: 93, g: 74, b: 48, a: 255 }
pub const stop_red = TestColor { r: 217, g: 32, b: 60, a: 255 }
pub const chimney_red = TestColor { r: 255, g: 122, b: 107, a: 255 }
pub const birdhouse_blue = TestColor { r: 108, g: 196, b: 255, a: 255 }
pub const barrel_purple = TestColor { r: 201, g: 160, b: 255, a: 255 }

pub const farewell = "That was the last swarm of the season. Well danced!"

pub fn floor() -> Text { css("#floor") }

pub data Device { width: Int = 1280, height: Int = 800, has_touch: Bool = false }

pub const desktop = Device {}

// It has a mouse and keys too, so one test can try every control.
pub const touch_laptop = Device { has_touch: true }

pub fn phone(width: Int, height: Int) -> Device { Device { width, height, has_touch: true } }

pub const records_key = "hollow-oak-records"

pub fn every_day_won_in(seconds: Int) -> Text {
  `{"best_seconds":[` + List.filled_by(9, day => "[{day},{seconds}]").join(",") + "]}"
}

// `saved` is the best times, as the browser keeps them. The game takes the same steps at 10 frames
// a second as at 60, so a test needs more only if it waits for less than a tenth.
pub fn open_page(device: Device = desktop, frame_rate: Int = 10, saved: Str? = none) -> BrowserTab {
  tab = open_blank_tab()
  if device.has_touch { tab.add_touch_screen() }

  // Even resizing to the same size would deal the test another crowd.
  if (device.width, device.height) != (desktop.width, desktop.height) {
    tab.resize(device.width, device.height)
  }

  if saved is some(times) { tab.store(:local, records_key, times) }
  tab.visit("/")
  tab.set_frame_rate(frame_rate)
  tab
}

// Days are counted from 1, as on the page.
pub fn day_button(day: Int) -> Text { css(".days button:nth-child({day})") }

// Opens the page, chooses the day and presses Dance, by a finger if the device takes one.
pub fn start_day(day: Int, device: Device = desktop, frame_rate: Int = 10) -> BrowserTab {
  tab = open_page(device: device, frame_rate: frame_rate)
  for button in [day_button(day), "Dance"] {
    if device.has_touch { tab.tap(button) } else { tab.click(button) }
  }

  tab
}

pub fn on_screen(tab: BrowserTab, spot: Vector) -> Vector {
  (spot + Vector { x: 370.0, y: 390.0 }) * (tab.bounding_box(floor()).width / 740.0)
}

pub fn point(tab: BrowserTab, spot: Vector) {
  pixel = on_screen(tab, spot)
  tab.point_at(floor(), pixel.x, pixel.y)
}

pub fn waggle_toward(tab: BrowserTab, spot: Vector, time: Duration) {
  point(tab, spot)
  tab.pointer_down()
  wait(time)
  tab.pointer_up()
  wait(100ms)
}

// The map is 480 units wide with the swarm in the middle, and a unit is 1 / 0.18 meters.
pub fn map_color(tab: BrowserTab, canvas: Str, east: F64, north: F64) -> TestColor {
  scale = tab.bounding_box(css(canvas)).width / 480.0
  tab.color_at(css(canvas), (240.0 + 0.18 * east) * scale, (240.0 - 0.18 * north) * scale)
}

pub fn floor_color(tab: BrowserTab, spot: Vector) -> TestColor {
  pixel = on_screen(tab, spot)
  tab.color_at(floor(), pixel.x, pixel.y)
}

// The spots that have one of the colors, in a square of the swarm that reaches `radius` units each
// way from `middle`.
pub fn spots_near(
  tab: BrowserTab,
  middle: Vector,
  radius: Int,
  colors: [TestColor],
  spacing: Int = 6,
) -> List<(Vector, TestColor)> {
  var found = List<(Vector, TestColor)>()
  for y in -radius..=radius by spacing {
    for x in -radius..=radius by spacing {
      spot = middle + Vector { x: F64(x), y: F64(y) }
      color = floor_color(tab, spot)
      if colors.has(color) { found.push((spot, color)) }
    }
  }

  found
}

pub fn text_of(tab: BrowserTab, selector: Str) -> Text { tab.texts(css(selector)).join("|") }

pub fn last_run(tab: BrowserTab) -> (F64, F64) { directions_in(tab, "#danced") }

// Reads "38° left, 1.2 s" as (-38.0, 1.2).
pub fn directions_in(tab: BrowserTab, selector: Str) -> (F64, F64) {
  text = text_of(tab, selector).replace("straight up", "0° right").replace("°", "")
  [degrees, side, seconds, _] = text.split(' ').list() else panic("no run is shown: {text}")
  size = degrees.to_float() else panic("the angle isn't a number")
  (
    if side == "left," { -size } else { size },
    seconds.to_float() else panic("the time isn't a number"),
  )
}

fn has_chosen(tab: BrowserTab) -> Bool { tab.is_disabled("Pause") }

// Makes a run from the middle as a person with a mouse would, and loops back by the left or the
// right as `run` is even or odd. Returns what the coach said, unless the swarm chose first.
pub fn run_and_loop(tab: BrowserTab, run: Int, degrees: F64, time: Duration) -> Text? {
  angle = degrees.to_radians()
  point(tab, Vector.at_angle(angle, 280.0))
  tab.pointer_down()
  wait(time)
  tab.pointer_up()
  if has_chosen(tab) { return none }
  wait(100ms)
  verdict = text_of(tab, ".coach")

  side = if run % 2 == 0 { -0.8 } else { 0.8 }
  for spot in [Vector.at_angle(angle + side, 100.0), Vector {}] {
    if has_chosen(tab) { break }
    point(tab, spot)
    wait(700ms)
  }

  verdict
}

// Dances figure eights until the swarm chooses, and returns what the coach said of each run.
pub fn dance_to_the_end(tab: BrowserTab, degrees: F64, time: Duration) -> List<Text> {
  var verdicts = List<Text>()
  for run in 0..20 {
    if run_and_loop(tab, run, degrees, time) is some(verdict) { verdicts.push(verdict) }
    if has_chosen(tab) { return verdicts }
  }

  panic("the swarm never chose")
}

// Dances figure eights around the middle, the way that the readout says, until the swarm chooses.
// She can't see the rivals, so she presses Stop all the way round each loop, each half of which
// takes `beats` fifths of a second.
fn follow_the_readout(tab: BrowserTab, beats: Int) {
  for run in 0..80 {
    (degrees, seconds) = directions_in(tab, "#needed")

    // The sun may have moved on by the end of the run.
    angle = (degrees - 2.0).to_radians()
    side = if run % 2 == 0 { -1.4 } else { 1.4 }
    for spot in [Vector.at_angle(angle + side, 70.0), Vector.at_angle(angle, -85.0)] {
      if has_chosen(tab) { return }
      point(tab, spot)
      for _ in 0..beats {
        wait(200ms)
        tab.press("s")
      }
    }

    if has_chosen(tab) { return }
    point(tab, Vector.at_angle(angle, 290.0))
    tab.pointer_down()
    wait(300ms + 100ms * (10.0 * seconds).round().to_int_clamped(0, 24))
    tab.pointer_up()
  }

  panic("the swarm never chose")
}

// Wins the day that has just started. The rivals may win, so she has three tries. Returns her time.
pub fn win(tab: BrowserTab, beats: Int = 4) -> Text {
  for _ in 0..3 {
    follow_the_readout(tab, beats)
    wait(3500ms)
    if tab.is_visible("The swarm chose the Hollow Oak") { return tab.texts(role(:timer))[0] }
    tab.click("Dance again")
  }

  panic("she never won")
}
