import test_tabs { BrowserTab, TestColor, becomes_true, css, wait }
import ./helpers {
  chimney_red, day_button, every_day_won_in, map_color, open_page, point, start_day, text_of,
  waggle_toward, white,
}
import ./rules/vector { Vector }

with test_tabs

fn is_gold(color: TestColor) -> Bool { color.r > 230 and 190 < color.g < 230 and color.b < 110 }

test "choosing a day in the middle of a game shows that day's briefing, sun and oak" {
  tab = start_day(1)
  tab.key_down("space")
  wait(500ms)

  // This is the south half of the third day's oak, which is 850 meters away at 160°.
  expect not is_gold(map_color(tab, "#country", 291.0, -870.0))
  tab.click(day_button(3))
  wait(100ms)
  expect is_gold(map_color(tab, "#country", 291.0, -870.0))
  expect is_gold(map_color(tab, "#chart", 1200.0, 0.0))
  expect map_color(tab, "#chart", 0.0, 1200.0).a == 0
  expect text_of(tab, ".game-card h2") == "Day 3 Morning Sun" and tab.is_focused("Dance")
  expect text_of(tab, "#needed") == "70° right, 1.7 s"
}

test "each day shows its own title and quorum, and a tally for each of its sites" {
  tab = open_page(frame_rate: 2)
  for (day, title, quorum, tallies) in [
    (2, "A Rival", 30, "Hollow Oak 1|Sooty Chimney 1"),
    (3, "Morning Sun", 30, "Hollow Oak 1|Tiny Birdhouse 1"),
    (4, "The Long Way", 30, "Hollow Oak 1|Sooty Chimney 1|Damp Barrel 1"),
    (5, "By Heart", 30, "Hollow Oak 1|Damp Barrel 1"),
    (6, "The Great Debate", 30, "Hollow Oak 1|Sooty Chimney 1|Tiny Birdhouse 1|Damp Barrel 1"),
    (7, "A Word to Stop", 30, "Hollow Oak 1|Tiny Birdhouse 1"),
    (8, "Tit for Tat", 30, "Hollow Oak 1|Damp Barrel 1|Sooty Chimney 1"),
    (9, "The Last Word", 30, "Hollow Oak 1|Tiny Birdhouse 1|Damp Barrel 1|Sooty Chimney 1"),
    (1, "First Steps", 20, "Hollow Oak 1"),
  ] {
    expect tab.name_of(day_button(day)) == "Day {day}: {title}, 0 stars"
    tab.click(day_button(day))
    expect text_of(tab, ".tally h2") == "First to {quorum} supporters"
    expect text_of(tab, ".tally li") == tallies
    bar = tab.bounding_boxes(css(".bar"))[0]
    for filled in tab.bounding_boxes(css(".bar > div")) {
      expect filled.width.is_near(bar.width / F64(quorum), 0.5)
    }
  }
}

// The first day's oak is 450 meters east and 536 north.
test "the gold around the oak covers the 110 meters from which it's found" {
  tab = open_page()
  expect is_gold(map_color(tab, "#country", 450.0, 536.0 - 95.0))
  expect not is_gold(map_color(tab, "#country", 450.0, 536.0 - 125.0))
}

// The third day's sun is in the east, so this run points 300 meters that way. It ends at the frame
// after Space is let go.
fn waggle_straight_up(tab: BrowserTab) {
  tab.key_down("space")
  wait(600ms)
  tab.key_up("space")
  wait(100ms)
}

test "a run is marked on the map by its angle from the sun" {
  tab = start_day(3)
  waggle_straight_up(tab)
  expect map_color(tab, "#chart", 300.0, 0.0) == white
  expect map_color(tab, "#chart", 0.0, 300.0).a == 0
}

test "a run's mark is solid for eight seconds of play, and fades away over eight more" {
  set_time_limit(2m)
  tab = start_day(3)
  waggle_straight_up(tab)

  // This is in the mark, and just clear of the line to the sun.
  (east, north) = (305.0, 12.0)
  wait(7900ms)
  expect map_color(tab, "#chart", east, north) == white
  tab.click("Pause")
  wait(10s)
  tab.click("Carry on")
  wait(4100ms)
  expect 0 < map_color(tab, "#chart", east, north).a < 255
  wait(4100ms)
  expect map_color(tab, "#chart", east, north).a == 0
}

test "recruits cross the map the way that was danced, and not toward the oak" {
  set_time_limit(2m)
  tab = start_day(1)
  for _ in 0..3 {
    point(tab, Vector {})
    wait(1s)
    waggle_toward(tab, Vector { x: -280.0 }, 1800ms)
  }

  var sightings = 0
  for _ in 0..25 {
    wait(100ms)
    sightings += [-30.0, 0.0, 30.0].count(north => map_color(tab, "#chart", -500.0, north).a == 255)

    // This is on the way to the oak, and clear of the wedge that's drawn toward it.
    expect map_color(tab, "#chart", 320.0, 380.0).a == 0
  }

  expect sightings > 0
}

// On the second day, the chimney is at 130°, and there's nothing at 220°.
test "recruits fly home in the color of the site that they found, or in gray if they found none" {
  set_time_limit(3m)
  gray = TestColor { r: 124, g: 128, b: 120, a: 255 }
  (degrees, color) = each((130.0, chimney_red), (220.0, gray))
  angle = degrees.to_radians()
  tab = start_day(2)
  for _ in 0..4 {
    point(tab, Vector {})
    wait(1s)
    waggle_toward(tab, Vector.at_angle(angle, 280.0), 1600ms)
  }

  way = List.filled_by(12, step => Vector.at_angle(angle, 200.0 + 25.0 * F64(step)))
  expect becomes_true(8s, () => way.any(it => map_color(tab, "#chart", it.x, -it.y) == color))
}

test "on day 6, the way to the oak turns as the sun moves" {
  tab = start_day(6)
  expect text_of(tab, "#needed") == "75° right, 1.6 s"
  wait(3s)
  expect text_of(tab, "#needed") == "72° right, 1.6 s"
}

test "saved times earn stars, and the page opens on the first day that isn't won" {
  tab = open_page(saved: `{"best_seconds":[[0,71],[1,41],[3,55]]}`)
  expect text_of(tab, ".game-card h2") == "Day 3 Morning Sun"
  earned = List.filled_by(6, day => tab.count(css(".days button:nth-child({day + 1}) .earned")))
  expect earned == [1, 2, 0, 3, 0, 0]
}

test "with times that were saved when the season had six days, the page opens on day 7" {
  tab = open_page(saved: `{"best_seconds":[[0,35],[1,41],[2,91],[3,55],[4,56],[5,80]]}`)
  expect text_of(tab, ".game-card h2") == "Day 7 A Word to Stop"
  earned = List.filled_by(9, day => tab.count(css(".days button:nth-child({day + 1}) .earned")))
  expect earned == [3, 2, 1, 3, 2, 3, 0, 0, 0]
}

test "once every day is won, the page opens on the last" {
  tab = open_page(saved: every_day_won_in(9))
  expect text_of(tab, ".game-card h2") == "Day 9 The Last Word"
}

test "records that can't be read are like having none" {
  tab = open_page(saved: "buzz")
  expect text_of(tab, ".game-card h2") == "Day 1 First Steps"
}
