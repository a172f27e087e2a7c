// The game's measurements, in words.
import ./vector { turn_between }

// Describes a run by its angle from straight up, and its duration.
pub fn directions(angle: F64, seconds: F64) -> Text { "{heading(angle)}, {seconds.to_fixed(1)} s" }

fn heading(angle: F64) -> Text {
  degrees = turn_between(0.0, angle).to_degrees().round().to_int_clamped(-180, 180)
  match degrees {
    0 => "straight up"
    -180 | 180 => "straight down"
    else => "{degrees.abs()}° {if degrees < 0 { "left" } else { "right" }}"
  }
}

pub fn clock(seconds: F64) -> Text {
  whole = seconds.to_int_clamped(0)
  "{whole / 60}:{(whole % 60).zero_pad(2)}"
}

// It's rounded up, so that it never says that there's no time left while there's some.
pub fn countdown(seconds: F64) -> Text { "{((seconds * 10.0).ceil() / 10.0).to_fixed(1)} s" }

expect countdown(2.0) == "2.0 s" and countdown(0.01) == "0.1 s"
expect clock(0.0) == "0:00" and clock(65.9) == "1:05"
expect directions(40.0.to_radians(), 1.44) == "40° right, 1.4 s"
expect directions(295.0.to_radians(), 2.0) == "65° left, 2.0 s"
expect directions(-0.001, 0.5) == "straight up, 0.5 s"
expect directions(3.14, 0.5) == "straight down, 0.5 s"
