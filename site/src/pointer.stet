// All that the mouse and fingers do in the dance. A pen counts as a mouse. Taps on the page's other
// buttons are in taps.stet.
//
// A waggle begins at a press of the left button on the swarm, or at any press of the waggle button.
// It lasts until `hear_releases` lets go of it, unless the browser cancels the pointer, which drops
// the run.
import browser
import ./paint/bough
import ./play
import ./rules/controls { Source }
import ./rules/signal
import ./rules/vector { Vector }

// An event names the button that changed by its number, and those that are down by their bits.
table Button | number: Int | bit: Int {
  left       | 0           | 1
  right      | 2           | 2
}

type Change = pressed(Button) | released(Button)

// Any move may be one of these. Only the first button's press is reported as a pointerdown, and
// only the last one's release as a pointerup.
fn change_in(event: MouseEvent) -> Change? {
  button = try Button.all.first_where(it => it.number == event.button)
  if (event.buttons & button.bit) != 0 { :pressed(button) } else { :released(button) }
}

// The browser reports a finger as a left button, but here it has none.
fn button_pressed_in(event: PointerEvent) -> Button? {
  if event.touch { return none }
  mouse = try browser.event_of(event.handle)?.as<MouseEvent>()
  if change_in(mouse) is some(:pressed(button)) { button } else { none }
}

fn source_of(event: PointerEvent) -> Source {
  if event.touch { :finger(event.id) } else { :mouse }
}

// Only the window is sure to hear a release. An element follows the mouse outside its edges only if
// the first of the buttons was pressed on it.
pub fn hear_releases() {
  window.on_pointerup(event => {
    play.let_go(if event.pointer_type == "touch" { :finger(event.pointer_id) } else { :mouse })
  })

  window.on_pointermove(event => {
    if change_in(event) == some(:released(:left)) { play.let_go(:mouse) }
  })
}

// The right button signals, and a waggle may have taken the mouse anywhere on the page.
pub fn keep_menu_shut(event: PointerEvent) {
  if play.phase == :dancing { event.prevent_default() }
}

// The swarm's canvas. A mouse steers by hovering, which leaves its buttons free to waggle and
// signal. A finger only steers.
pub view Surface(...canvas) {
  fn follow(event: PointerEvent) {
    spot = Vector { x: event.x, y: event.y } * (bough.size / event.width) - bough.origin
    play.point_at(source_of(event), spot)
    match button_pressed_in(event) {
      some(:left) => play.hold(:mouse, :waggle)
      some(:right) => play.give_signal()
      none => {}
    }
  }

  <canvas
    on.pointerdown={follow(event)}
    on.pointermove={follow(event)}
    on.pointerup={if event.touch { play.stop_pointing(source_of(event)) }}
    on.pointerleave={play.stop_pointing(source_of(event))}
    on.pointercancel={play.interrupt()}
    ...
  ></canvas>
}

// These are shown only on a touch screen, for the thumb that isn't steering.
pub view TouchButtons() {
  <div class="touch-buttons">
    <WaggleButton/>
    <StopButton/>
  </div>
}

view WaggleButton() {
  <button
    class="waggle primary"
    disabled={play.phase != :dancing}
    on.pointerdown={play.hold(source_of(event), :waggle)}
    on.pointermove={if button_pressed_in(event) == some(:left) { play.hold(:mouse, :waggle) }}
    on.pointercancel={play.interrupt()}
    on.contextmenu={event.prevent_default()}
  >
    "Hold to waggle"
  </button>
}

// It signals as it's touched, as a key does, and ignores the click that comes as the finger lifts.
view StopButton() {
  <button
    class="stop"
    class.ready={signal.wait_left(play.game) is none}
    disabled={play.phase != :dancing}
    on.pointerdown={play.give_signal()}
    on.contextmenu={event.prevent_default()}
  >
    "Stop"
  </button>
}
