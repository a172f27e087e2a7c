// What an interruption does to the bees, as far as the pictures show it. The page's clock moves
// only while a test waits, so a picture can be compared with one from before, pixel for pixel.
import test_tabs { BrowserTab, TestColor, wait }
import ./helpers {
  chimney_red, empty_bead, gold, map_color, point, spots_near, start_day, text_of, touch_laptop,
  waggle_toward,
}
import ./rules/vector { Vector }

with test_tabs

fn beads_near(tab: BrowserTab, middle: Vector) -> List<(Vector, TestColor)> {
  spots_near(tab, middle, 60, [empty_bead, chimney_red, gold])
}

fn has_empty(beads: [(Vector, TestColor)]) -> Bool { beads.any(it => it.1 == empty_bead) }

// Carries on, and pauses again before any time has passed, so that the swarm is painted afresh.
fn carry_on_and_look(tab: BrowserTab) {
  tab.click("Carry on")
  tab.click("Pause")
  wait(200ms)
}

test "watchers keep their beads through a pause, and forget after eight seconds of play" {
  set_time_limit(3m)
  around_the_run = Vector { y: -90.0 }
  tab = start_day(1)
  waggle_toward(tab, Vector { y: -280.0 }, 2s)
  wait(3s)
  beads = beads_near(tab, around_the_run)
  expect has_empty(beads)

  tab.click("Pause")
  wait(20s)
  carry_on_and_look(tab)
  expect beads_near(tab, around_the_run) == beads

  tab.click("Carry on")
  wait(4800ms)
  expect has_empty(beads_near(tab, around_the_run))
  wait(300ms)
  expect not has_empty(beads_near(tab, around_the_run))
}

// The map's colors on the way to the second day's oak, which are clear unless a recruit is there.
fn flight_path(tab: BrowserTab) -> List<TestColor> {
  List.filled_by(30, step => {
    spot = Vector.at_angle(295.0.to_radians(), 300.0 + 10.0 * F64(step))
    map_color(tab, "#chart", spot.x, -spot.y)
  })
}

// The player's own marks change when her run is dropped, so this looks at her rival's watchers.
const around_the_rival = Vector { x: 130.0, y: 130.0 }

fn second_day_in_full_swing() -> BrowserTab {
  tab = start_day(2, device: touch_laptop)
  for _ in 0..5 {
    waggle_toward(tab, Vector.at_angle(295.0.to_radians(), 280.0), 1700ms)
    point(tab, Vector {})
    wait(1s)
  }

  tab
}

test "leaving, pausing or an interrupted touch drops the run, and does nothing else to any bee" {
  set_time_limit(3m)
  way = each("leave", "Pause", "How to play", "touch")
  tab = second_day_in_full_swing()
  last_run = text_of(tab, "#danced")
  tab.finger_down("Hold to waggle", 20.0, 20.0)
  wait(800ms)
  expect text_of(tab, ".coach") == "Let go when the white dot is in the gold ring."
  (tallies, beads) = (text_of(tab, ".tally li"), beads_near(tab, around_the_rival))
  flights = flight_path(tab)
  expect not tallies.starts_with("Hollow Oak 1|")
  expect has_empty(beads) and flights.any(it => it.a == 255)

  match way {
    "leave" => {
      tab.hide()
      tab.show()
    }
    "touch" => {
      tab.cancel_touch()
      expect text_of(tab, ".coach").contains("Loop back")
      tab.click("Pause")
    }
    else => tab.click(way)
  }

  if way == "How to play" { tab.click("Close") }
  wait(2s)
  carry_on_and_look(tab)
  expect text_of(tab, ".tally li") == tallies
  expect beads_near(tab, around_the_rival) == beads
  expect flight_path(tab) == flights

  tab.click("Carry on")
  wait(3s)
  expect text_of(tab, "#danced") == last_run
}
