// Handlers for the keyboard, the mouse and fingers.
import ./paint/bough
import ./play
import ./rules/controls { Input }
import ./rules/vector { Vector }

// The letters go by their place on the keyboard, whatever its layout.
table input_for(code: Str) -> Input? {
  "ArrowLeft" or "KeyA"  => some(:left)
  "ArrowRight" or "KeyD" => some(:right)
  "ArrowUp" or "KeyW"    => some(:forward)
  "Space"                => some(:space)
  else                   => none
}

pub fn press_key(event: KeyEvent) {
  if event.ctrl or event.meta or event.alt { return }
  if event.key is "Escape" | "p" | "P" and not event.repeat {
    if play.phase == :paused { play.resume() } else { play.pause() }
  }

  if play.phase != :dancing { return }
  input = input_for(event.code) else return
  event.prevent_default()
  play.hold(input)
}

pub fn release_key(event: KeyEvent) {
  input = input_for(event.code) else return
  play.let_go(input)

  // Otherwise Space would also press whichever button was clicked last.
  if play.phase == :dancing { event.prevent_default() }
}

// A mouse steers by hovering, which leaves its button free to waggle. A finger only steers.
pub fn press_pointer(event: PointerEvent) {
  move_pointer(event)
  if not event.touch and event.button == 0 { play.hold(:mouse_button) }
}

pub fn move_pointer(event: PointerEvent) {
  play.point_at(Vector { x: event.x, y: event.y } * (bough.size / event.width) - bough.origin)
}

pub fn release_pointer(event: PointerEvent) {
  if event.touch { play.point_at(none) } else { play.let_go(:mouse_button) }
}
