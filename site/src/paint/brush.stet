// Simple shapes, for the other files here to paint with.
import browser
import math { tau }
import ../point { Point }

pub type Pen = CanvasRenderingContext2D

pub const ink = "#3a2118"

pub fn disc(pen: Pen, center: Point, radius: F64, color: Str) {
  oval(pen, center, radius, radius, color)
}

pub fn oval(pen: Pen, center: Point, across: F64, down: F64, color: Str) {
  pen.begin_path()
  pen.ellipse(center.x, center.y, across, down, 0, 0, tau)
  pen.fill_style = color
  pen.fill()
}

pub fn ring(pen: Pen, center: Point, radius: F64, width: F64, color: Str) {
  pen.begin_path()
  pen.arc(center.x, center.y, radius, 0, tau)
  outline(pen, width, color)
}

pub fn line(pen: Pen, from: Point, to: Point, width: F64, color: Str) {
  curve(pen, from, from.toward(to, 0.5), to, width, color)
}

pub fn curve(pen: Pen, from: Point, bend: Point, to: Point, width: F64, color: Str) {
  pen.begin_path()
  pen.move_to(from.x, from.y)
  pen.quadratic_curve_to(bend.x, bend.y, to.x, to.y)
  outline(pen, width, color)
}

// Strokes the shape that was painted last.
pub fn outline(pen: Pen, width: F64 = 2.0, color: Str = ink) {
  pen.line_width = width
  pen.line_cap = :round
  pen.line_join = :round
  pen.stroke_style = color
  pen.stroke()
}

// Fills a shape that's written as an SVG path, and inks its edge.
pub fn shape(pen: Pen, path: Str, color: Str, edge: F64 = 2.0) {
  figure = Path2D(path)
  pen.fill_style = color
  pen.fill(figure, :nonzero)
  if edge == 0.0 { return }
  pen.line_width = edge
  pen.line_join = :round
  pen.stroke_style = ink
  pen.stroke(figure)
}

// A soft light, which fades to nothing at its edge. The color is written as "#rrggbb".
pub fn glow(pen: Pen, center: Point, radius: F64, color: Str, strength: F64) {
  light = pen.create_radial_gradient(center.x, center.y, 0, center.x, center.y, radius)
  light.add_color_stop(0, color)
  light.add_color_stop(1, "{color}00")
  faded(pen, strength, () => {
    pen.fill_style = light
    pen.fill_rect(center.x - radius, center.y - radius, 2.0 * radius, 2.0 * radius)
  })
}

pub fn faded(pen: Pen, opacity: F64, paint: fn()) {
  pen.save()
  pen.global_alpha = pen.global_alpha * opacity.clamp(0.0, 1.0)
  paint()
  pen.restore()
}

// Paints something whose own origin is at `place`, turned clockwise and scaled.
pub fn placed(pen: Pen, place: Point, degrees: F64, scale: F64, paint: fn()) {
  pen.save()
  pen.translate(place.x, place.y)
  pen.rotate(degrees.to_radians())
  pen.scale(scale, scale)
  paint()
  pen.restore()
}

pub fn write(pen: Pen, text: Str, center: Point, size: Int, color: Str) {
  pen.font = "italic bold {size}px Georgia, 'Liberation Serif', serif"
  pen.text_align = :center
  pen.text_baseline = :middle
  pen.fill_style = color
  pen.fill_text(text, center.x, center.y)
}
