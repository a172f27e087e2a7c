// The swarm that the player dances on.
import browser
import ./paint/bough
import ./paint/floor
import ./play

fn animate(canvas: HTMLCanvasElement) {
  loop {
    floor.paint(canvas, play.game)
    _ = await Window.next_frame()
  }
}

pub view Stage() {
  <div class="layers">
    <canvas
      width="1480"
      height="1480"
      aria-hidden="true"
      on.mount={bough.paint_sky(element)}
    ></canvas>
    <canvas
      width="1480"
      height="1480"
      aria-hidden="true"
      on.mount={bough.paint_cluster(element)}
    ></canvas>
    <canvas
      id="floor"
      width="1184"
      height="1184"
      role="img"
      aria-label="The swarm"
      on.mount={await animate(element)}
    ></canvas>
  </div>
}
