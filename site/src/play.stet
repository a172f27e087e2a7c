// The game that's on the screen, and the loop that moves it.
import ./rules/game { Game }
import ./rules/level { levels }

// A hidden tab gets no frames, so a longer gap than this counts as this many milliseconds.
const longest_frame = 100.0

pub var game = Game(levels[1], Random.below(1_000_000))

task run_frames {
  var last_frame = await Window.next_frame()
  loop {
    now = await Window.next_frame()
    @game.advance(min(now - last_frame, longest_frame) / 1000.0, _ => none)
    last_frame = now
  }
}
