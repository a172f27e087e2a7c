// The browser makes no click of a tap if another finger is on the screen, and the player's usually
// is. So the page makes that click itself. It goes by touch events, since pointer events stop once
// any finger has begun to scroll.
import browser
import ./play
import ./rules/vector { Vector }

// A finger that's lifted more than this many pixels from where it landed hasn't tapped.
const longest_slide = 20.0

// Where each finger has landed, since the screen was last clear.
var landings = Map<Int, Vector>()

pub fn note_landing(handle: EventHandle) {
  event = browser.event_of(handle)?.as<TouchEvent>() else return
  if event.touches.size == 1 { @landings.clear() }
  for finger in event.changed_touches { @landings[finger.identifier] = spot_of(finger) }
}

pub fn click_what_was_tapped(handle: EventHandle) {
  // The browser sees to a finger that was alone.
  if @landings.size < 2 { return }
  event = browser.event_of(handle)?.as<TouchEvent>() else return
  for finger in event.changed_touches {
    // Fingers that lift together are all listed, in the event of each one's element.
    if event.target != some(finger.target) { continue }
    landing = @landings.get(finger.identifier) else continue
    if landing.distance_to(spot_of(finger)) > longest_slide { continue }
    control = finger.target.as<Element>()?.closest("button, label")?.as<HTMLElement>() else continue
    if takes_only_a_lone_finger(control) { continue }

    // If some browser would click too, the tap mustn't count twice.
    if event.cancelable { event.prevent_default() }
    click(control)
  }
}

// While she dances, a second finger on the row of days has most likely missed the waggle button,
// and mustn't throw the day away.
fn takes_only_a_lone_finger(control: HTMLElement) -> Bool {
  play.phase == :dancing and control.closest(".days") is not none
}

action click(control: HTMLElement) {
  overlap if running

  await control.click()
}

fn spot_of(finger: Touch) -> Vector { Vector { x: finger.screen_x, y: finger.screen_y } }
