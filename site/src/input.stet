// Handlers for the keyboard, the mouse and fingers.
import browser
import ./paint/bough
import ./play
import ./rules/controls { Input, Source }
import ./rules/vector { Vector }

// The letters go by their place on the keyboard, whatever its layout.
table input_for(code: Str) -> Input? {
  "ArrowLeft" or "KeyA"  => some(:left)
  "ArrowRight" or "KeyD" => some(:right)
  "ArrowUp" or "KeyW"    => some(:forward)
  "Space"                => some(:waggle)
  else                   => none
}

pub fn press_key(event: KeyEvent) {
  if event.ctrl or event.meta or event.alt { return }
  if event.key is "Escape" | "p" | "P" and not event.repeat {
    if play.phase == :paused { play.resume() } else { play.pause() }
  }

  // A card takes the focus as it appears, and a key that's still held mustn't press its button.
  if event.repeat and event.key is " " | "Enter" { event.prevent_default() }

  if play.phase != :dancing { return }
  if event.code is "ArrowDown" | "KeyS" {
    event.prevent_default()
    if not event.repeat { play.give_signal() }
  }

  input = input_for(event.code) else return
  event.prevent_default()
  play.hold(:key(event.code), input)
}

pub fn release_key(event: KeyEvent) {
  if input_for(event.code) is none { return }
  play.let_go(:key(event.code))

  // Otherwise Space would also press whichever button was clicked last.
  if play.phase == :dancing { event.prevent_default() }
}

pub fn source_of(event: PointerEvent) -> Source {
  if event.touch { :finger(event.id) } else { :mouse }
}

// A mouse steers by hovering, which leaves its buttons free to waggle and signal. A finger only
// steers. While one button is down, the browser reports the other's press or release as a move.
pub fn move_or_press_pointer(event: PointerEvent) {
  spot = Vector { x: event.x, y: event.y } * (bough.size / event.width) - bough.origin
  play.point_at(source_of(event), spot)
  waggle_at_left_press(event)
  if event.button == 2 and is_down(event, 2) { play.give_signal() }
}

pub fn waggle_at_left_press(event: PointerEvent) {
  if not event.touch and event.button == 0 and is_down(event, 1) { play.hold(:mouse, :waggle) }
}

// The browser has a bit for each button that's down: 1 for the left, and 2 for the right.
fn is_down(event: PointerEvent, bit: Int) -> Bool {
  browser.event_of(event.handle)?.as<MouseEvent>() is some(mouse) and (mouse.buttons & bit) != 0
}

// Only the window is sure to hear that the left button is let go. An element follows the pointer
// outside its edges only if the first of the buttons was pressed on it.
pub fn hear_mouse_releases() {
  window.on_pointerup(event => if event.pointer_type != "touch" { play.let_go(:mouse) })
  window.on_pointermove(event => {
    if event.button == 0 and (event.buttons & 1) == 0 { play.let_go(:mouse) }
  })
}
