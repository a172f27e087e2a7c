// What each key does. The mouse and fingers are in pointer.stet.
import ./play
import ./rules/controls { Input }

// The letters go by their place on the keyboard, whatever its layout.
table input_for(code: Str) -> Input? {
  "ArrowLeft" or "KeyA"  => some(:left)
  "ArrowRight" or "KeyD" => some(:right)
  "ArrowUp" or "KeyW"    => some(:forward)
  "Space"                => some(:waggle)
  else                   => none
}

pub fn press(event: KeyEvent) {
  if event.ctrl or event.meta or event.alt { return }
  if event.key is "Escape" | "p" | "P" and not event.repeat {
    if play.phase == :paused { play.resume() } else { play.pause() }
  }

  // A card takes the focus as it appears, and a key that's still held mustn't press its button.
  if event.repeat and event.key is " " | "Enter" { event.prevent_default() }

  if play.phase != :dancing { return }
  if event.code is "ArrowDown" | "KeyS" {
    event.prevent_default()
    if not event.repeat { play.give_signal() }
  }

  input = input_for(event.code) else return
  event.prevent_default()
  play.hold(:key(event.code), input)
}

pub fn release(event: KeyEvent) {
  if input_for(event.code) is none { return }
  play.let_go(:key(event.code))

  // Otherwise Space would also press whichever button was clicked last.
  if play.phase == :dancing { event.prevent_default() }
}
