// The few shapes and colors that every picture is made of.
import browser
import math { tau }
import ../rules/vector { Vector }

pub type Pen = CanvasRenderingContext2D

// A light mark has an outline of this, so that it shows on any background.
pub const ink = "#20170b"
pub const chalk = "#fff4d9"
pub const sun_orange = "#ff9f1c"

// The last two digits of these are their opacity.
const label_edge = "{ink}d9"
const wedge_fill = "{sun_orange}59"

// Clears a square canvas, and returns a pen for which it's `size` units wide with `origin` as zero.
pub fn fresh_pen(canvas: HTMLCanvasElement, size: F64, origin: Vector) -> Pen? {
  pen = try canvas.get_context("2d")
  scale = F64(canvas.width) / size
  pen.set_transform(scale, 0, 0, scale, origin.x * scale, origin.y * scale)
  pen.clear_rect(-origin.x, -origin.y, size, size)
  pen.line_cap = :round
  pen.line_join = :round
  pen
}

// Paints something that was designed at the origin and upright, in another place, angle and size.
pub fn placed(pen: Pen, at: Vector, angle: F64, scale: F64, paint: fn()) {
  pen.save()
  pen.translate(at.x, at.y)
  pen.rotate(angle)
  pen.scale(scale, scale)
  paint()
  pen.restore()
}

pub fn faded(pen: Pen, opacity: F64, paint: fn()) {
  pen.save()
  pen.global_alpha = pen.global_alpha * opacity.clamp(0.0, 1.0)
  paint()
  pen.restore()
}

pub fn dashed(pen: Pen, dash: F64, gap: F64, paint: fn()) {
  pen.save()
  pen.set_line_dash([dash, gap])
  paint()
  pen.restore()
}

pub fn oval(pen: Pen, x: F64, y: F64, across: F64, down: F64, color: Str, tilt: F64 = 0.0) {
  pen.begin_path()
  pen.ellipse(x, y, across, down, tilt, 0, tau)
  pen.fill_style = color
  pen.fill()
}

pub fn disc(pen: Pen, center: Vector, radius: F64, color: Str) {
  oval(pen, center.x, center.y, radius, radius, color)
}

pub fn ring(pen: Pen, center: Vector, radius: F64, color: Str, width: F64) {
  pen.begin_path()
  pen.arc(center.x, center.y, radius, 0, tau)
  stroke(pen, color, width)
}

// A disc that fades out toward its edge. The color has to be written as #rrggbb.
pub fn glow(pen: Pen, center: Vector, radius: F64, color: Str) {
  light = pen.create_radial_gradient(center.x, center.y, 0, center.x, center.y, radius)
  light.add_color_stop(0, color)
  light.add_color_stop(1, "{color}00")
  pen.fill_style = light
  pen.fill_rect(center.x - radius, center.y - radius, 2.0 * radius, 2.0 * radius)
}

pub fn line(pen: Pen, points: [Vector], color: Str, width: F64) {
  pen.begin_path()
  for point in points { pen.line_to(point.x, point.y) }
  stroke(pen, color, width)
}

pub fn stroke(pen: Pen, color: Str, width: F64) {
  pen.stroke_style = color
  pen.line_width = width
  pen.stroke()
}

// These two take an outline in SVG's path syntax.
pub fn fill_path(pen: Pen, outline: Str, color: Str) {
  pen.fill_style = color
  pen.fill(Path2D(outline), :nonzero)
}

pub fn stroke_path(pen: Pen, outline: Str, color: Str, width: F64) {
  pen.stroke_style = color
  pen.line_width = width
  pen.stroke(Path2D(outline))
}

// Centered text with a dark edge, which can be read on any background.
pub fn label(pen: Pen, text: Str, center: Vector, size: F64, color: Str) {
  pen.font = "700 {size}px system-ui, sans-serif"
  pen.text_align = :center
  pen.text_baseline = :middle
  pen.stroke_style = label_edge
  pen.line_width = size * 0.3
  pen.stroke_text(text, center.x, center.y)
  pen.fill_style = color
  pen.fill_text(text, center.x, center.y)
}

pub fn sun(pen: Pen, center: Vector, radius: F64) {
  glow(pen, center, radius * 2.0, "#fff3b0")
  for index in 0..12 {
    ray = Vector.at_angle(F64(index) * tau / 12.0, radius)
    line(pen, [center + ray * 1.25, center + ray * 1.6], sun_orange, radius * 0.17)
  }

  disc(pen, center, radius, sun_orange)
  disc(pen, center, radius * 0.84, "#ffe066")
}

// The angle from the sun to the oak looks the same on the map as on the swarm.
pub fn wedge(pen: Pen, center: Vector, radius: F64, from: F64, turn: F64) {
  start = from - tau / 4.0
  pen.begin_path()
  pen.move_to(center.x, center.y)
  pen.arc(center.x, center.y, radius, start, start + turn, counterclockwise: turn < 0.0)
  pen.close_path()
  pen.fill_style = wedge_fill
  pen.fill()
  stroke(pen, sun_orange, 1.5)
}
