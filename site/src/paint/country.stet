// The backdrop to the map: fields, a river, woods and the day's homes. It's the same all day.
import browser
import math { tau }
import random { Rng }
import ../rules/bee { random_spot }
import ../rules/level { Level }
import ../rules/place { Place }
import ../rules/run { meters_per_second }
import ../rules/site { search_radius }
import ../rules/vector { Vector }
import ./landmarks
import ./shapes { Pen, dashed, disc, faded, label, line, placed, ring }

// The picture's width and height, and where the swarm is in it.
pub const size = 480.0
pub const origin = Vector { x: 240.0, y: 240.0 }

pub const units_per_meter = 0.18
pub const radius = F64(place.farthest) * units_per_meter

// There's a ring for each second of waggling.
pub const ring_seconds: List<Int> = [1, 2]

const crops: List<Literal> = ["#a9c873", "#b9d07f", "#93ba68", "#d6d08a", "#c3d68c", "#9fc27a"]

pub fn spot_of(location: Place) -> Vector { location.offset() * units_per_meter }

pub fn paint(canvas: HTMLCanvasElement, level: Level) {
  pen = shapes.fresh_pen(canvas, size, origin) else return
  var rng = random.new(level.oak.east)
  disc(pen, Vector {}, radius + 5.0, "#f3e3b5")
  pen.save()
  pen.begin_path()
  pen.arc(0, 0, radius, 0, tau)
  pen.clip()
  placed(pen, Vector {}, rng.float() * tau, 1.0, () => {
    paint_fields(pen, edit rng)
    paint_river(pen)
  })

  paint_woods(pen, level, edit rng)
  pen.restore()
  paint_scale(pen)
  paint_hollows(pen, level)
  paint_north(pen)
}

// A grid whose corners have been nudged, with a hedge along each edge.
fn paint_fields(pen: Pen, edit rng: Rng) {
  corners = List.filled_by(81, index => {
    Vector { x: F64(index % 9 - 4), y: F64(index / 9 - 4) } * 62.0 + random_spot(20.0, edit rng)
  })

  for row in 0..8 {
    for column in 0..8 {
      outline = [0, 1, 10, 9, 0].map(step => corners[row * 9 + column + step])
      line(pen, outline, "#74a056", 3.0)
      pen.fill_style = crops[rng.below(crops.size)]
      pen.fill()
    }
  }
}

fn paint_river(pen: Pen) {
  course = "M-250 20C-170-10-160 90-90 84S-10 40 40 78 90 190 170 200"
  shapes.stroke_path(pen, course, "#dfe6b4", 13.0)
  shapes.stroke_path(pen, course, "#7fbfd4", 8.0)
}

// Trees keep away from the homes, so that none is mistaken for the oak.
fn paint_woods(pen: Pen, level: Level, edit rng: Rng) {
  for _ in 0..22 {
    middle = random_spot(radius, edit rng)
    if level.hollows().any(it => spot_of(it.place).distance_to(middle) < 62.0) { continue }
    for _ in 0..rng.between(2, 9) {
      tree = middle + random_spot(15.0, edit rng)
      disc(pen, tree + Vector { x: 1.0, y: 1.5 }, 5.5, "#527f48")
      disc(pen, tree, 4.6, "#6da054")
    }
  }
}

fn paint_scale(pen: Pen) {
  for seconds in ring_seconds {
    dashed(pen, 2.0, 6.0, () => ring(pen, Vector {}, ring_radius(seconds), "#2c3d1f99", 1.5))
  }
}

fn ring_radius(seconds: Int) -> F64 { F64(seconds) * meters_per_second * units_per_meter }

// Where a ring's label goes. On a phone the labels are large for the map, so they keep away from
// the homes and the sun, and are never side by side.
pub fn label_spot(level: Level, seconds: Int) -> Vector {
  sights =
    level.hollows().map(it => spot_of(it.place)) + [Vector.at_angle(level.sun.to_radians(), radius)]
  bearing = [0.0, 45.0, 135.0, 180.0, 225.0, 315.0].map(it => it.to_radians()).max_by(angle => {
    spots = ring_seconds.map(it => Vector.at_angle(angle, ring_radius(it)))
    spots.flat_map(spot => sights.map(it => it.distance_to(spot))).min() else panic("no homes")
  })

  Vector.at_angle(bearing else panic("no bearings"), ring_radius(seconds))
}

fn paint_hollows(pen: Pen, level: Level) {
  for hollow in level.hollows() {
    spot = spot_of(hollow.place)
    reach = F64(search_radius) * units_per_meter
    faded(pen, 0.85, () => disc(pen, spot, reach, hollow.site.color))
    ring(pen, spot, reach, "#fffaf0", 2.0)
    scale = if hollow.site == :oak { 0.8 } else { 0.62 }
    placed(
      pen,
      spot - Vector { y: 20.0 * scale },
      0.0,
      scale,
      () => landmarks.paint(pen, hollow.site),
    )
  }
}

fn paint_north(pen: Pen) {
  placed(pen, Vector { x: -212.0, y: -206.0 }, 0.0, 1.0, () => {
    shapes.fill_path(pen, "M0-18 7 4 0-1-7 4Z", "#f3e3b5")
    label(pen, "N", Vector { y: 15.0 }, 13.0, "#f3e3b5")
  })
}
