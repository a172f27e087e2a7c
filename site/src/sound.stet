// The game's sounds, which follow what happens in it. The demonstration is silent.
import browser
import storage
import ./play
import ./rules/site { Site }

live muted = storage.slot("hollow-oak-muted", false)
pub live is_on = not @muted.value

live is_waggling = play.phase == :dancing and play.game.player_dance().is_waggling()
live oak_support = if play.phase == :briefing { 0 } else { play.game.swarm.support(:oak) }
live signals = if play.phase == :briefing { 0 } else { play.game.signals.size }
live choice: Site? = if play.phase is :over(report) { report.choice } else { none }

var audio: AudioContext? = none

// Some browsers allow sound only if it's set up during a click.
pub fn wake() {
  if @audio is none and window.supports("AudioContext") { @audio = AudioContext() }
}

pub fn toggle() { @muted.set(@is_on) }

// A real waggle run buzzes at about 250 Hz, in some thirteen bursts a second.
task buzz {
  run while @is_waggling

  loop {
    play_note(250.0, :sawtooth, volume: 0.05, seconds: 0.12)
    await sleep(75ms)
  }
}

// Each new supporter of the oak rings a note, and the notes climb toward the quorum.
task chime {
  var heard = 1
  loop {
    await until @oak_support != heard
    if @oak_support > max(heard, 1) {
      play_note(
        pentatonic(@oak_support * 10 / play.game.swarm.quorum),
        :sine,
        volume: 0.1,
        seconds: 0.6,
      )
    }

    heard = @oak_support
  }
}

// A real stop signal is a beep of about 380 Hz, which lasts for a sixth of a second or so.
task beep {
  var heard = 0
  loop {
    await until @signals != heard
    if @signals > heard { play_note(380.0, :square, volume: 0.12, seconds: 0.3) }
    heard = @signals
  }
}

task fanfare {
  run while @choice is not none

  for step in if @choice == some(:oak) { [0, 2, 3, 5, 7, 10] } else { [4, 3, 1, -1, -2, -6] } {
    await sleep(160ms)
    play_note(pentatonic(step), :triangle, volume: 0.14, seconds: 1.1)
  }
}

// The frequency of a step of the G major pentatonic scale, in which any notes sound well together.
fn pentatonic(step: Int) -> F64 {
  semitones = 12 * step.floor_div(5) + [0, 2, 4, 7, 9][step.floor_mod(5)]
  392.0 * (F64(semitones) / 12.0).exp2()
}

fn play_note(frequency: F64, shape: OscillatorType, volume: F64 = 0.1, seconds: F64 = 0.5) {
  if not @is_on { return }
  context = @audio else return
  now = context.current_time
  tone = OscillatorNode(context, frequency: frequency, type: shape)
  envelope = GainNode(context)
  envelope.gain.set_value_at_time(0.0, now)
  envelope.gain.linear_ramp_to_value_at_time(volume, now + 0.01)
  envelope.gain.exponential_ramp_to_value_at_time(0.001, now + seconds)
  tone.connect(envelope)
  envelope.connect(context.destination)
  tone.start(now)
  tone.stop(now + seconds)
}
