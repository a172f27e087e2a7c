// Whether the game fits the window. A player has no hand free to scroll with.
import test_tabs { BoundingBox, BrowserTab, becomes_true, css, wait }
import ./helpers {
  Device, dance_to_the_end, day_button, every_day_won_in, gold, on_screen, open_page, phone, point,
  spots_near, start_day, stop_red, text_of, waggle_toward,
}
import ./rules/body { floor_radius }
import ./rules/level { levels }
import ./rules/signal
import ./rules/vector { Vector }

with test_tabs

// No day has a longer tally than this one, and this run takes three digits to describe.
fn fullest_page(has_touch: Bool) -> BrowserTab {
  tab = start_day(6, device: Device { has_touch })
  waggle_toward(tab, Vector { x: -200.0, y: 200.0 }, 1s)
  tab
}

fn is_in_view(box: BoundingBox, device: Device) -> Bool {
  box.x >= 0.0
    and box.x + box.width <= F64(device.width)
    and box.y >= 0.0
    and box.y + box.height <= F64(device.height)
}

// Whether the coach or a gauge lies over the swarm's picture, nearer than `radius` to a spot. Both
// are in the swarm's units.
fn covers(tab: BrowserTab, spot: Vector, radius: F64) -> Bool {
  floor = tab.bounding_box(css("#floor"))
  middle = Vector { x: floor.x, y: floor.y } + on_screen(tab, spot)
  tab.bounding_boxes(css(".gauge, .coach")).any(box => {
    nearest = Vector {
      x: middle.x.clamp(box.x, box.x + box.width),
      y: middle.y.clamp(box.y, box.y + box.height),
    }

    box.overlaps(floor) and nearest.distance_to(middle) < radius * floor.width / 740.0
  })
}

// A bee's widest mark is the rim of a rival's warning, and she may stand at the very edge.
const farthest_mark = floor_radius + signal.reach + 4.0

// Says what's out of the window, on top of something else, or spilling out of its panel.
fn faults(tab: BrowserTab, device: Device) -> List<Text> {
  var parts: List<Str> = [".tools", "#floor", "#chart", ".tally", ".readout", ".coach"]
  if device.has_touch { parts.extend([".waggle", ".stop"]) }
  var found = List<Text>()
  boxes = parts.map(part => tab.bounding_box(css(part)))
  for index, box in boxes {
    if not is_in_view(box, device) { found.push("{parts[index]} is cut off") }
    if boxes[..index].any(other => other.overlaps(box)) { found.push("{parts[index]} overlaps") }
  }

  if not is_in_view(tab.bounding_box(css("#danced")), device) {
    found.push("the last run is cut off")
  }

  if tab.overflows_horizontally(css("html, .tally, .readout, .days, h1")) {
    found.push("some words spill")
  }

  days = tab.bounding_box(css(".days"))
  if boxes.any(it => it.overlaps(days)) { found.push("the days overlap") }
  if tab.bounding_box(css("#chart")).width < 100.0 { found.push("the map is too small") }
  if covers(tab, Vector {}, farthest_mark) { found.push("words could hide a bee or her mark") }
  gauges = tab.bounding_boxes(css(".gauge"))
  expect gauges.size == 3
  for index, gauge in gauges {
    if not is_in_view(gauge, device) { found.push("a gauge is cut off") }
    if gauges[..index].any(it => it.overlaps(gauge)) { found.push("the gauges overlap") }
  }

  found
}

const smallest_upright = phone(360, 600)
const smallest_sideways = phone(640, 340)

// These lie on both sides of each size at which the style sheets change the layout.
fn every_window(has_touch: Bool) -> List<Device> {
  widths = [360, 375, 412, 600, 640, 667, 700, 768, 844, 960, 1024, 1133, 1366, 1920]
  heights = [340, 375, 412, 540, 541, 600, 660, 700, 768, 900, 1080]
  widths
    .flat_map(width => heights.map(height => Device { width, height, has_touch }))
    .filter(it => it.width >= 640 or it.height >= 600)
}

fn size_of(device: Device) -> Text { "{device.width}x{device.height}" }

fn scroll_to_the_bottom(tab: BrowserTab) { tab.scroll_by(css(".tally"), 0.0, 5000.0) }

test "the whole game fits any window from 360 by 600, or 640 by 340, even after scrolling" {
  set_time_limit(5m)
  has_touch = each(false, true)
  tab = fullest_page(has_touch)
  var found = List<Text>(), scrolls = 0
  for device in every_window(has_touch) {
    tab.resize(device.width, device.height)
    found.extend(faults(tab, device).map(it => "{size_of(device)}: {it}"))
    if tab.bounding_box(css("main")).height <= F64(device.height) { continue }

    tab.press("p")
    scroll_to_the_bottom(tab)
    if tab.bounding_box(css("main")).y < 0.0 { scrolls += 1 }
    tab.press("p")
    found.extend(faults(tab, device).map(it => "{size_of(device)}, after scrolling: {it}"))
  }

  expect found == []

  // Only the touch buttons make the page taller than the smallest of these.
  expect (scrolls > 0) == has_touch
}

test "on a phone, either way up, a day starts with everything in view" {
  set_time_limit(2m)
  device = each(phone(375, 667), phone(844, 390))
  expect faults(start_day(6, device: device), device) == []
}

test "on a phone, a day that's chosen from the row at the bottom starts with everything in view" {
  set_time_limit(2m)
  device = each(phone(390, 664), smallest_upright)
  tab = open_page(device: device)
  scroll_to_the_bottom(tab)
  tab.tap(day_button(6))
  expect tab.bounding_box("Pause").y < 0.0
  tab.tap("Dance")
  expect faults(tab, device) == []
}

test "on the smallest phone, every day can be chosen, and starts with Stop beside the waggle button" {
  set_time_limit(2m)
  tab = open_page(device: smallest_upright)
  for day in 1..=9 {
    scroll_to_the_bottom(tab)
    expect is_in_view(tab.bounding_box(day_button(day)), smallest_upright)
    tab.tap(day_button(day))
    expect text_of(tab, ".game-card h2").starts_with("Day {day} ")
    tab.tap("Dance")
    expect faults(tab, smallest_upright) == []
    (waggle, stop) = (tab.bounding_box("Hold to waggle"), tab.bounding_box("Stop"))
    expect stop.y == waggle.y and stop.width >= 44.0 and stop.height >= 44.0
  }
}

test "on a phone, every way of starting or carrying on brings everything back into view" {
  set_time_limit(3m)
  device = each(phone(390, 664), smallest_upright)
  tab = open_page(device: device)
  var found = List<Text>()
  for way in ["Dance", "Carry on", "Start over", "p", "escape", "Dance again"] {
    match way {
      "Dance" => tab.tap(day_button(2))
      "Dance again" => {
        _ = dance_to_the_end(tab, 130.0, 1500ms)
        wait(3500ms)
      }
      else => tab.tap("Pause")
    }

    scroll_to_the_bottom(tab)
    expect (way, tab.bounding_box("Pause").y < 0.0) == (way, true)
    if way is "p" | "escape" { tab.press(way) } else { tab.tap(way) }
    found.extend(faults(tab, device).map(it => "{way}: {it}"))
  }

  expect found == []
}

// Says what's wrong with the briefing or the pause card.
fn card_faults(tab: BrowserTab, device: Device) -> List<Text> {
  var found = List<Text>()
  card = tab.bounding_box(css(".game-card"))
  if not is_in_view(card, device) { found.push("the card is cut off") }
  if tab.overflows_horizontally(css("html, .game-card")) { found.push("some words spill") }
  if tab.bounding_boxes(css("h1, .days, .tools, .gauge, #chart, .tally, .readout"))
      .any(it => it.overlaps(card)) {
    found.push("the card covers something")
  }

  switch = tab.bounding_box(css(".short-day"))
  if not is_in_view(switch, device) { found.push("the switch is cut off") }
  if switch.width < 44.0 or switch.height < 44.0 { found.push("the switch is too small") }
  if tab.bounding_boxes(css(".game-card button")).any(it => it.overlaps(switch)) {
    found.push("the switch overlaps a button")
  }

  found
}

// A best time adds a line to a briefing.
const best_times = every_day_won_in(99)

test "on the smallest phones, each briefing and pause card is in view, and a tap flips its switch" {
  set_time_limit(3m)
  device = each(smallest_upright, smallest_sideways)
  tab = open_page(device: device, saved: best_times)
  for day in 1..=9 {
    scroll_to_the_bottom(tab)
    tab.tap(day_button(day))
    expect tab.is_visible("Your best time is 1:39.")
    expect (day, card_faults(tab, device)) == (day, [])
    tab.tap("Short day")
    expect tab.is_visible(
      if day == 1 { "First to 10 supporters" } else { "First to 15 supporters" }
    )

    tab.tap("Dance")
    tab.tap("Pause")
    expect (day, card_faults(tab, device)) == (day, [])
    tab.tap("Short day")
    expect tab.is_visible(
      if day == 1 { "First to 20 supporters" } else { "First to 30 supporters" }
    )
  }
}

test "the tallest cards fit any window that the game fits, with their switches" {
  set_time_limit(8m)
  (has_touch, card) = (each(false, true), each("day 1", "day 6", "too late"))
  tab = open_page(device: Device { has_touch }, saved: best_times)
  tab.click(day_button(if card == "day 1" { 1 } else { 6 }))
  if card == "too late" {
    tab.click("Dance")
    while not tab.texts(css(".tally b")).any(it => it.to_int() is some(15..=29)) { wait(1s) }
    tab.click("Pause")
    expect tab.is_disabled("Short day")
  }

  var found = List<Text>()
  for device in every_window(has_touch) {
    tab.resize(device.width, device.height)
    found.extend(card_faults(tab, device).map(it => "{size_of(device)}: {it}"))
  }

  expect found == []
}

const about_to = "She's about to stop you! Step away, or signal first."

test "on the smallest phone, the coach hides nothing of a warning at the very foot of the swarm" {
  set_time_limit(2m)
  tab = start_day(8, device: smallest_upright)
  finger = on_screen(tab, Vector { y: 340.0 })
  tab.finger_down(css("#floor"), finger.x, finger.y)
  expect becomes_true(20s, () => text_of(tab, ".coach") == about_to)

  // Her gold and the rival's red are painted down there, and nothing on the page lies over them.
  foot = Vector { y: 296.0 }
  colors = spots_near(tab, foot, 46, [gold, stop_red], spacing: 4).map(it => it.1)
  expect colors.has(gold) and colors.has(stop_red)
  expect faults(tab, smallest_upright) == []
}

// Her ring and a stop sign both lie within this many units of a bee's middle.
const marked_bee = 35.0

test "on the smallest phones, the gauges hide nothing of a bee who walks round the swarm's edge" {
  set_time_limit(2m)
  device = each(smallest_upright, smallest_sideways)
  tab = start_day(8, device: device)
  for degrees in 0..360 by 15 {
    spot = Vector.at_angle(F64(degrees).to_radians(), 300.0)
    point(tab, spot)
    wait(400ms)
    expect (degrees, covers(tab, spot, marked_bee)) == (degrees, false)
    expect faults(tab, device) == []
  }
}

test "in a larger window too, the coach hides nothing of a warning at the very foot of the swarm" {
  set_time_limit(2m)
  (width, height) = each((800, 560), (1024, 768), (1366, 625))
  device = Device { width, height }
  tab = start_day(8, device: device)
  point(tab, Vector { y: 340.0 })
  expect becomes_true(20s, () => text_of(tab, ".coach") == about_to)
  expect not covers(tab, Vector { y: 300.0 }, marked_bee)
  expect is_in_view(tab.bounding_box(css(".coach")), device)
}

test "on the smallest phones, the coach's longest advice fits below the swarm" {
  set_time_limit(2m)
  device = each(smallest_upright, smallest_sideways)
  tab = start_day(2, device: device)
  waggle_toward(tab, Vector.at_angle(110.0.to_radians(), 280.0), 2300ms)
  longest = "Missed: aim counterclockwise and let go sooner. Signal the rival near your watchers!"
  expect becomes_true(6s, () => text_of(tab, ".coach") == longest)
  expect faults(tab, device) == []
}

test "on a phone, the map's seconds can be read, lie on their rings, and cover no home" {
  set_time_limit(2m)
  device = each(smallest_upright, smallest_sideways)
  tab = open_page(device: device)
  for day, level in levels {
    tab.tap(day_button(day + 1))
    expect tab.texts(css(".map span")) == ["1 s", "2 s"]
    (map, labels) = (tab.bounding_box(css("#chart")), tab.bounding_boxes(css(".map span")))
    expect not labels[0].overlaps(labels[1])

    // The map is 480 units wide, and a unit is 1 / 0.18 meters.
    (swarm, meter) = (middle_of(map), map.width * 0.18 / 480.0)
    for index, label in labels {
      expect label.height >= 13.0
      expect middle_of(label).distance_to(swarm).is_near(500.0 * F64(index + 1) * meter, 1.0)
      for hollow in level.hollows() {
        corner = swarm + (hollow.place.offset() - Vector { x: 110.0, y: 110.0 }) * meter
        home = BoundingBox { x: corner.x, y: corner.y, width: 220.0 * meter, height: 220.0 * meter }
        expect (day, label.overlaps(home)) == (day, false)
      }
    }
  }
}

fn middle_of(box: BoundingBox) -> Vector {
  Vector { x: box.x + box.width / 2.0, y: box.y + box.height / 2.0 }
}
