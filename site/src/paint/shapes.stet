// Shapes that the other painters are written in.
import browser
import math { tau }
import ../rules/geometry { Point }

pub type Pen = CanvasRenderingContext2D

pub const ink = "#4a2f27"

pub fn trace_line(pen: Pen, points: [Point]) {
  pen.begin_path()
  for point in points { pen.line_to(point.x, point.y) }
}

// A smooth closed curve through the middles of a ring's edges.
pub fn trace_blob(pen: Pen, ring: [Point]) {
  start = ring[ring.size - 1].mix(ring[0], 0.5)
  pen.begin_path()
  pen.move_to(start.x, start.y)
  for i, point in ring {
    end = point.mix(ring[(i + 1) % ring.size], 0.5)
    pen.quadratic_curve_to(point.x, point.y, end.x, end.y)
  }
}

pub fn trace_oval(pen: Pen, x: F64, y: F64, across: F64, down: F64, angle: F64 = 0.0) {
  pen.begin_path()
  pen.ellipse(x, y, across, down, angle, 0, tau)
}

pub fn trace_curve(pen: Pen, from: Point, by: Point, to: Point) {
  pen.begin_path()
  pen.move_to(from.x, from.y)
  pen.quadratic_curve_to(by.x, by.y, to.x, to.y)
}

pub fn fill(pen: Pen, color: Str) {
  pen.fill_style = color
  pen.fill()
}

pub fn stroke(pen: Pen, color: Str, width: F64) {
  pen.stroke_style = color
  pen.line_width = width
  pen.line_cap = :round
  pen.line_join = :round
  pen.stroke()
}

pub fn line(pen: Pen, points: [Point], color: Str, width: F64) {
  trace_line(pen, points)
  stroke(pen, color, width)
}

pub fn polygon(pen: Pen, points: [Point], color: Str) {
  trace_line(pen, points)
  fill(pen, color)
}

pub fn oval(pen: Pen, x: F64, y: F64, across: F64, down: F64, color: Str, angle: F64 = 0.0) {
  trace_oval(pen, x, y, across, down, angle: angle)
  fill(pen, color)
}

pub fn disc(pen: Pen, x: F64, y: F64, radius: F64, color: Str) {
  oval(pen, x, y, radius, radius, color)
}

pub fn box(pen: Pen, x: F64, y: F64, width: F64, height: F64, color: Str, radius: F64 = 0.0) {
  pen.begin_path()
  pen.round_rect(x, y, width, height, radius)
  fill(pen, color)
}

// Whatever `paint` clips, moves or fades is put back afterward.
pub fn isolated(pen: Pen, paint: fn()) {
  pen.save()
  paint()
  pen.restore()
}

// Gives the canvas a pixel for each of the screen's, and scales the pen to span `width` units.
pub fn fit_to_screen(pen: Pen, width: F64, height: F64) {
  canvas = pen.canvas
  across = F64(canvas.client_width) * min(window.device_pixel_ratio, 2.0)
  pixels = across.round().to_int_clamped(1, 4096)
  rows = (F64(pixels) * height / width).to_int_clamped(1, 4096)
  if canvas.width != pixels or canvas.height != rows {
    canvas.width = pixels
    canvas.height = rows
  }

  pen.set_transform(F64(pixels) / width, 0, 0, F64(pixels) / width, 0, 0)
}
