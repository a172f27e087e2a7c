// The two ways to keep a canvas painted.
import browser

// Paints a moving picture now and at every frame, for as long as its canvas is on the page.
pub fn animate(paint: fn()) {
  loop {
    paint()
    _ = await Window.next_frame()
  }
}

// A picture that isn't painted at every frame, and so has to outlast a reset of the browser's
// graphics.
pub view Backdrop(on.paint: HTMLCanvasElement, ...canvas) {
  fn keep_painted(element: HTMLCanvasElement) {
    // This keeps it off the GPU, where it would be lost, and could take seconds to paint again.
    _ = element.get_context("2d", will_read_frequently: true)
    on.paint(element)

    // A browser may lose it even so.
    element.on_contextrestored(_ => on.paint(element))
  }

  <canvas aria-hidden="true" on.mount={keep_painted(element)} ...></canvas>
}
