// Little pictures of the four homes, each about 50 units tall and centered on the origin.
import browser
import ../rules/site { Site }
import ../rules/vector { Vector }
import ./shapes { Pen, disc, fill_path, oval, stroke_path }

const hole = "#1c1006"

pub fn paint(pen: Pen, site: Site) {
  oval(pen, 2.0, 23.0, 20.0, 5.0, "#1d2b1240")
  match site {
    :oak => paint_oak(pen)
    :chimney => paint_chimney(pen)
    :birdhouse => paint_birdhouse(pen)
    :barrel => paint_barrel(pen)
  }
}

fn paint_oak(pen: Pen) {
  fill_path(pen, "M-14 24Q-6 16-8-6H8Q6 16 14 24Z", "#70482a")
  crown = [
    (-16.0, -9.0, 11.0), (16.0, -9.0, 11.0), (-8.0, -20.0, 12.0), (8.0, -20.0, 12.0),
    (0.0, -11.0, 12.0),
  ]
  for (x, y, radius) in crown { disc(pen, Vector { x, y }, radius + 1.5, "#24552c") }
  for (x, y, radius) in crown {
    disc(pen, Vector { x: x - 1.0, y: y - 1.5 }, radius - 1.0, "#3f8a3d")
  }

  for (x, y, _) in crown { disc(pen, Vector { x: x - 3.0, y: y - 4.0 }, 4.0, "#62ab4c") }
  oval(pen, 0.0, 11.0, 4.8, 6.8, Site.oak.color)
  oval(pen, 0.0, 11.0, 3.4, 5.4, hole)
}

fn paint_chimney(pen: Pen) {
  fill_path(pen, "M5-22H15V2H5Z", "#b5482f")
  fill_path(pen, "M3-26H17V-20H3Z", "#3b2a24")
  fill_path(pen, "M-17 3H17V23H-17Z", "#f7ecd2")
  fill_path(pen, "M-23 5-4-15H2L23 5Z", "#7a3a2c")
  fill_path(pen, "M-11 10H-3V23H-11ZM4 10H12V17H4Z", "#4b3526")
}

fn paint_birdhouse(pen: Pen) {
  fill_path(pen, "M-2 4H2V24H-2Z", "#70482a")
  fill_path(pen, "M-11 8-13-11 0-22 13-11 11 8Z", "#4aa3e0")
  stroke_path(pen, "M-17-8 0-23 17-8", "#24425e", 4.0)
  disc(pen, Vector { y: -6.0 }, 4.4, hole)
}

fn paint_barrel(pen: Pen) {
  fill_path(pen, "M-12-15Q-20 3-12 21Q0 26 12 21Q20 3 12-15Z", "#96693c")
  stroke_path(pen, "M-5-13Q-8 4-5 22M5-13Q8 4 5 22", "#6b4724", 1.2)
  stroke_path(pen, "M-14.5-5Q0 0 14.5-5M-14.5 12Q0 17 14.5 12", "#55407a", 3.0)
  oval(pen, 0.0, -15.0, 12.0, 4.5, "#6b4724")
  oval(pen, 0.0, -15.0, 9.5, 3.0, hole)
}
