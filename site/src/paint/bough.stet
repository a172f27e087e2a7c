// The backdrop to the dance: a swarm hanging from a bough. It's the same every time.
import browser
import math { pi, tau }
import random { Rng }
import ../rules/bee { random_spot }
import ../rules/body { floor_radius }
import ../rules/vector { Vector, golden_angle }
import ./honeybee
import ./shapes { Pen, disc, faded, fill_path, placed, stroke_path }

// The picture's width and height, and where the middle of the swarm is in it.
pub const size = 740.0
pub const origin = Vector { x: 370.0, y: 390.0 }

const leaf_colors: List<Literal> = ["#2f6b35", "#3f8440", "#5a9e45", "#7fb84e"]

pub fn paint_sky(canvas: HTMLCanvasElement) {
  pen = shapes.fresh_pen(canvas, size, origin) else return
  var rng = random.new(3)
  sky = pen.create_linear_gradient(0, -origin.y, 0, size - origin.y)
  sky.add_color_stop(0, "#cfe9d2")
  sky.add_color_stop(0.5, "#9cc77f")
  sky.add_color_stop(1, "#4d8a4f")
  pen.fill_style = sky
  pen.fill_rect(-origin.x, -origin.y, size, size)
  for _ in 0..150 {
    (spot, radius) = (random_spot(520.0, edit rng), 12.0 + 34.0 * rng.float())
    color = if rng.chance(0.5) { "#fffbd0" } else { "#3c7a43" }
    faded(pen, 0.13, () => disc(pen, spot, radius, color))
  }

  paint_bough(pen, edit rng)
}

fn paint_bough(pen: Pen, edit rng: Rng) {
  for _ in 0..70 {
    spot = Vector { x: (rng.float() - 0.5) * size, y: -400.0 + 70.0 * rng.float() }
    paint_leaf(pen, spot, edit rng)
  }

  wood = "M-380-322C-220-372-40-352 110-362S300-384 380-366V-326C290-342 220-322 100-312S-210-312-380-262Z"
  fill_path(pen, wood, "#5b3d26")
  stroke_path(pen, "M-380-306C-240-352-60-338 100-348S290-370 380-354", "#7d5736", 7.0)
  stroke_path(
    pen,
    "M-360-284C-300-304-250-312-190-320M230-342C280-350 320-348 370-340",
    "#3f2918",
    3.0,
  )
  for side in [-1.0, 1.0] {
    stroke_path(pen, "M{side * 290.0}-325Q{side * 345.0}-270 {side * 350.0}-190", "#5b3d26", 6.0)
    for index in 0..11 {
      along = F64(index) / 10.0
      paint_leaf(
        pen,
        Vector { x: side * (305.0 + 45.0 * along.sqrt()), y: -312.0 + 120.0 * along },
        edit rng,
      )
    }
  }
}

fn paint_leaf(pen: Pen, stalk: Vector, edit rng: Rng) {
  color = leaf_colors[rng.below(leaf_colors.size)]
  placed(pen, stalk, pi + 2.6 * (rng.float() - 0.5), 0.7 + 0.5 * rng.float(), () => {
    fill_path(pen, "M0 0C22-12 18-42 0-58C-18-42-22-12 0 0", color)
    stroke_path(pen, "M0 0V-48M0-14 9-24M0-14-9-24M0-27 7-36M0-27-7-36", "#e6f5b855", 1.2)
  })
}

// The thousands of bees underfoot. They're kept dim, so that those who matter stand out.
pub fn paint_cluster(canvas: HTMLCanvasElement) {
  pen = shapes.fresh_pen(canvas, size, origin) else return
  var rng = random.new(5)
  disc(pen, Vector {}, floor_radius + 14.0, "#3a240c")
  fill_path(pen, "M-225-300Q0-345 215-330L262-170H-262Z", "#3a240c")
  for _ in 0..420 {
    (across, down) = (2.0 * rng.float() - 1.0, rng.float())
    spot = Vector {
      x: across * (232.0 + 42.0 * down * down),
      y: -330.0 - 14.0 * across + 190.0 * down,
    }

    paint_buried_bee(pen, spot, edit rng)
  }

  for index in 0..200 {
    spot = Vector.at_angle(F64(index) * golden_angle, floor_radius + 12.0 + 6.0 * rng.normal())
    paint_buried_bee(pen, spot, edit rng)
  }

  for _ in 0..900 {
    paint_buried_bee(pen, random_spot(floor_radius + 10.0, edit rng), edit rng)
  }

  pen.global_composite_operation = :source_atop
  shade = pen.create_radial_gradient(0, 0, floor_radius * 0.6, 0, 0, floor_radius * 1.2)
  shade.add_color_stop(0, "#5c3a13d4")
  shade.add_color_stop(1, "#3a240c00")
  pen.fill_style = shade
  pen.fill_rect(-origin.x, -origin.y, size, size)
}

// Bees in a swarm mostly hang with their heads up.
fn paint_buried_bee(pen: Pen, spot: Vector, edit rng: Rng) {
  placed(
    pen,
    spot,
    0.6 * rng.normal(),
    0.95,
    () => honeybee.paint(pen, honeybee.buried, honeybee.Pose {}),
  )
}
