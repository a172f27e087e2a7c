import test_tabs { BrowserTab, TestColor, css, role, wait }
import ./helpers {
  barrel_purple, birdhouse_blue, chimney_red, day_button, empty_bead, floor_color, gold, open_page,
  point, spots_near, start_day, text_of, waggle_toward,
}
import ./rules/vector { Vector }

with test_tabs

fn walk(tab: BrowserTab, spots: [Vector]) {
  for spot in spots {
    point(tab, spot)
    wait(900ms)
  }
}

// The first oak is 40° right of the sun and 1.4 seconds away, in which she waggles 146 units. That
// puts the ring's middle at (94, -112), and its radius is 23.
test "the gold ring is drawn where a perfect run would end" {
  tab = start_day(1)
  wait(100ms)
  for edge in [Vector { x: 117.0, y: -112.0 }, Vector { x: 94.0, y: -135.0 }] {
    expect floor_color(tab, edge) == gold
  }
}

// The third oak is 70° right of the sun and 177 units away, and the fifth is 90° right and 156
// away.
test "the ring allows for the sun, and is left out on a day that has none" {
  tab = open_page()
  for (day, edge, has_ring) in [
    (3, Vector { x: 189.0, y: -60.0 }, true),
    (5, Vector { x: 179.0 }, false),
  ] {
    tab.click(day_button(day))
    tab.click("Dance")
    wait(100ms)
    expect (floor_color(tab, edge) == gold) == has_ring
  }
}

// The patch of light where no bee covers it, give or take the canvas's rounding.
fn is_bare_light(color: TestColor) -> Bool {
  color.a is 76 | 77 and color.r > 250 and color.g > 215
}

// How far to one side the patch of light ends on this row, or none if a bee hides its edge.
fn edge_of_light(tab: BrowserTab, y: F64, side: F64) -> F64? {
  // It's painted at `inside`, and clear at `outside`.
  var inside = 0.0, outside = 64.0
  if floor_color(tab, Vector { x: side * outside, y }).a > 0 { return none }
  while outside - inside > 1.0 {
    middle = (inside + outside) / 2.0
    if floor_color(tab, Vector { x: side * middle, y }).a > 0 {
      inside = middle
    } else {
      outside = middle
    }
  }

  if is_bare_light(floor_color(tab, Vector { x: side * (inside - 1.5), y })) {
    inside
  } else {
    none
  }
}

// Waggles straight up, and measures across the light. If the crowd hides its edges all the way,
// this tries another crowd.
fn width_of_light(tab: BrowserTab) -> F64 {
  for _ in 0..4 {
    tab.click(day_button(1))
    tab.click("Dance")
    point(tab, Vector { y: -280.0 })
    tab.pointer_down()
    wait(2300ms)
    for above in 10..190 by 3 {
      left = edge_of_light(tab, -F64(above), -1.0) else continue
      right = edge_of_light(tab, -F64(above), 1.0) else continue
      return left + right
    }

    tab.pointer_up()
  }

  panic("the light has no edge to be seen")
}

test "the patch of light spreads 40 units to each side, which is the player's reach" {
  set_time_limit(2m)
  expect width_of_light(open_page()).is_near(80.0, 3.0)
}

// Looks around a run that went straight up, for a gold bead with an empty one beside it.
fn shows_beads(tab: BrowserTab) -> Bool {
  for y in -230..0 by 4 {
    for x in -52..36 by 4 {
      spot = Vector { x: F64(x), y: F64(y) }
      if floor_color(tab, spot) == gold
          and floor_color(tab, spot + Vector { x: 8.0 }) == empty_bead {
        return true
      }
    }
  }

  false
}

test "those who have watched a run wear beads, with the first filled in" {
  set_time_limit(2m)
  tab = start_day(1)
  waggle_toward(tab, Vector { y: -280.0 }, 2s)
  expect shows_beads(tab)
}

// By now each has shouldered her way to the start of her first run. Nobody has any beads yet.
test "each rival's scout is marked with the color of her own site" {
  set_time_limit(2m)
  tab = start_day(6)
  wait(1500ms)
  for (spot, color) in [
    (Vector { x: -114.0, y: -5.0 }, chimney_red),
    (Vector { x: 88.0, y: -113.0 }, birdhouse_blue),
    (Vector { x: 69.0, y: 57.0 }, barrel_purple),
  ] {
    expect spots_near(tab, spot, 48, [color]).size > 0
  }
}

test "the white dot shows how far the run has gone" {
  tab = start_day(1)
  point(tab, Vector { y: -280.0 })
  tab.pointer_down()
  wait(1s)
  expect floor_color(tab, Vector { y: -104.0 }) == TestColor { r: 255, g: 255, b: 255, a: 255 }
}

test "the coach talks the player through a good run" {
  tab = start_day(1, frame_rate: 20)
  expect text_of(tab, ".coach") == "Hold to waggle along the line to the gold ring."
  point(tab, Vector { x: 160.0, y: -191.0 })
  tab.pointer_down()
  wait(1450ms)
  expect text_of(tab, ".coach") == "Let go when the white dot is in the gold ring."
  tab.pointer_up()
  wait(100ms)
  expect text_of(tab, ".coach") == "Right on the oak! Loop back to the start."
}

test "the coach says how to mend a bad run" {
  tab = start_day(1)
  waggle_toward(tab, Vector { y: -200.0 }, 700ms)
  expect text_of(tab, ".coach") == "Missed: aim clockwise and hold longer. Loop back to the start."
}

test "a figure eight builds flair, and going round one side twice costs some" {
  set_time_limit(2m)
  tab = start_day(1)
  waggle_toward(tab, Vector { y: -200.0 }, 1s)
  for (side, flair) in [(70.0, 1), (-70.0, 2), (-70.0, 1)] {
    walk(tab, [Vector { x: side, y: -40.0 }, Vector {}])
    waggle_toward(tab, Vector { y: -200.0 }, 1s)
    expect tab.is_visible(role(:img, "Flair {flair} of 3")) and tab.count(css(".lit")) == flair
  }
}

test "turning round and walking straight back isn't a loop" {
  tab = start_day(1)
  waggle_toward(tab, Vector { y: -280.0 }, 1400ms)
  walk(tab, [Vector {}, Vector {}])
  waggle_toward(tab, Vector { y: -280.0 }, 1s)
  expect tab.is_visible(role(:img, "Flair 0 of 3"))
}

test "the clock runs only while the player is dancing" {
  tab = start_day(1)
  wait(2200ms)
  tab.click("Pause")
  wait(3s)
  expect tab.texts(role(:timer)) == ["0:02"]
  tab.click("Start over")
  expect tab.texts(role(:timer)) == ["0:00"]
}

test "a frame that takes half a second counts as a tenth" {
  tab = start_day(1, frame_rate: 2)
  wait(24 * 500ms)
  expect tab.texts(role(:timer)) == ["0:02"]
}
