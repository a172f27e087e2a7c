// Handlers for the keyboard, the mouse and fingers.
import ./paint/bough
import ./play
import ./rules/controls { Input, Source }
import ./rules/vector { Vector }

// The letters go by their place on the keyboard, whatever its layout.
table input_for(code: Str) -> Input? {
  "ArrowLeft" or "KeyA"  => some(:left)
  "ArrowRight" or "KeyD" => some(:right)
  "ArrowUp" or "KeyW"    => some(:forward)
  "Space"                => some(:waggle)
  else                   => none
}

pub fn press_key(event: KeyEvent) {
  if event.ctrl or event.meta or event.alt { return }
  if event.key is "Escape" | "p" | "P" and not event.repeat {
    if play.phase == :paused { play.resume() } else { play.pause() }
  }

  // A card takes the focus as it appears, and a key that's still held mustn't press its button.
  if event.repeat and event.key is " " | "Enter" { event.prevent_default() }

  if play.phase != :dancing { return }
  input = input_for(event.code) else return
  event.prevent_default()
  play.hold(:key(event.code), input)
}

pub fn release_key(event: KeyEvent) {
  if input_for(event.code) is none { return }
  play.let_go(:key(event.code))

  // Otherwise Space would also press whichever button was clicked last.
  if play.phase == :dancing { event.prevent_default() }
}

pub fn source_of(event: PointerEvent) -> Source {
  if event.touch { :finger(event.id) } else { :mouse }
}

// A mouse steers by hovering, which leaves its button free to waggle. A finger only steers.
pub fn press_pointer(event: PointerEvent) {
  move_pointer(event)
  if not event.touch and event.button == 0 { play.hold(:mouse, :waggle) }
}

pub fn move_pointer(event: PointerEvent) {
  spot = Vector { x: event.x, y: event.y } * (bough.size / event.width) - bough.origin
  play.point_at(source_of(event), spot)
}

pub fn release_pointer(event: PointerEvent) {
  if event.touch { play.stop_pointing(source_of(event)) } else { play.let_go(:mouse) }
}
