// A bee seen from above. She's designed facing up, and about 36 units long.
import browser
import ../rules/vector { Vector }
import ./shapes { Pen, disc, fill_path, oval, placed, stroke_path }

pub data Coat { abdomen: Literal, fur: Literal, dark: Literal, wing: Literal }

pub const idle = Coat { abdomen: "#cf912f", fur: "#9a6f33", dark: "#1c1006", wing: "#e8dcc445" }
pub const alert = Coat { abdomen: "#f2ae35", fur: "#b9873c", dark: "#2a1a0b", wing: "#fff6e070" }
pub const scout = Coat { abdomen: "#ffd23f", fur: "#f3c667", dark: "#24150a", wing: "#ffffffa8" }
pub const drone = Coat { abdomen: "#7d7468", fur: "#57514a", dark: "#15120f", wing: "#dfe8f070" }
pub const buried = Coat { abdomen: "#8f5d1d", fur: "#664419", dark: "#21140a", wing: "#c9b48c2e" }

pub data Pose {
  // How far through a step her legs are, from -1 to 1.
  stride: F64 = 0.0,
  // The angles of her abdomen, and of her wings from her back.
  waggle: F64 = 0.0,
  wings: F64 = 0.28,
}

pub fn paint(pen: Pen, coat: Coat, pose: Pose) {
  oval(pen, 0.0, 4.0, 10.0, 18.0, "#0d070047")
  paint_legs(pen, coat, pose.stride * 2.5)
  placed(pen, Vector {}, pose.waggle, 1.0, () => paint_abdomen(pen, coat))
  for side in [-1.0, 1.0] {
    middle = Vector { x: side * 2.5, y: -5.0 } - Vector.at_angle(-side * pose.wings, 10.5)
    oval(pen, middle.x, middle.y, 3.9, 10.5, coat.wing, tilt: -side * pose.wings)
  }

  oval(pen, 0.0, -12.0, 5.0, 3.9, coat.dark)
  disc(pen, Vector { y: -4.5 }, 6.2, coat.fur)
  disc(pen, Vector { y: -4.5 }, 3.2, "#2a1a0b55")
}

// Those who study swarms mark each scout with a dab of paint for the site that she has visited.
pub fn paint_dab(pen: Pen, color: Str) {
  disc(pen, Vector { y: -4.5 }, 6.0, "#24150a")
  disc(pen, Vector { y: -4.5 }, 5.0, color)
}

fn paint_abdomen(pen: Pen, coat: Coat) {
  fill_path(pen, "M0-1C9-1 9.5 15 0 21C-9.5 15-9-1 0-1", coat.abdomen)
  stripes = "M-6.5 4.5Q0 6.5 6.5 4.5L6.9 7.3Q0 9.3-6.9 7.3Z"
    + "M-6.7 10.3Q0 12.3 6.7 10.3L6 13.2Q0 15.2-6 13.2Z"
    + "M-4.6 16.2Q0 17.6 4.6 16.2Q3 19.4 0 21.4Q-3 19.4-4.6 16.2Z"
  fill_path(pen, stripes, coat.dark)
}

fn paint_legs(pen: Pen, coat: Coat, step: F64) {
  stroke_path(pen, "M-2-15-4-19-8-21M2-15 4-19 8-21", coat.dark, 1.1)
  pen.begin_path()
  for side in [-1.0, 1.0] {
    for (knee, foot) in [
      (-10.0, -14.0 + step * side),
      (-4.0, -1.0 - step * side),
      (3.0, 11.0 + step * side),
    ] {
      pen.move_to(0, -4)
      pen.line_to(side * 9.0, knee)
      pen.line_to(side * 12.0, foot)
    }
  }

  shapes.stroke(pen, coat.dark, 1.4)
}
