// The colors and the few strokes that every picture shares.
import browser
import math { tau }
import ../scene/vector { Vector }

pub type Pen = CanvasRenderingContext2D

pub const cream = "#fbf0dd"
pub const faint = "#bfa78f"
pub const gold = "#eebf5c"
pub const mint = "#7fdcb4"
pub const raspberry = "#ff5c7c"
pub const panel = "#2b1a15"

// Wipes a canvas, and returns a pen for which it's `width` by `height`.
pub fn fresh_pen(canvas: HTMLCanvasElement, width: F64, height: F64) -> Pen? {
  density = if window.device_pixel_ratio > 1.0 { 2.5 } else { 1.5 }
  columns = (width * density).to_int_clamped(1, 8192)
  if canvas.width != columns {
    canvas.width = columns
    canvas.height = (height * density).to_int_clamped(1, 8192)
  }

  pen = try canvas.get_context("2d")
  pen.set_transform(density, 0, 0, density, 0, 0)
  pen.clear_rect(0, 0, width, height)
  pen.line_cap = :round
  pen.line_join = :round
  pen.text_baseline = :middle
  pen
}

pub fn stroke(pen: Pen, points: [Vector], color: Str, width: F64) {
  pen.begin_path()
  for point in points { pen.line_to(point.x, point.y) }
  pen.stroke_style = color
  pen.line_width = width
  pen.stroke()
}

pub fn dashes(pen: Pen, points: [Vector], color: Str, width: F64) {
  pen.set_line_dash([width * 1.5, width * 3.0])
  stroke(pen, points, color, width)
  pen.set_line_dash(List<F64>())
}

pub fn disc(pen: Pen, center: Vector, radius: F64, color: Str) {
  pen.begin_path()
  pen.arc(center.x, center.y, radius, 0, tau)
  pen.fill_style = color
  pen.fill()
}

pub fn slab(pen: Pen, corner: Vector, size: Vector, color: Str, rounding: F64 = 0.0) {
  pen.begin_path()
  pen.round_rect(corner.x, corner.y, size.x, size.y, rounding)
  pen.fill_style = color
  pen.fill()
}

// Text that's wider than its `room` is squeezed to fit, since fonts differ from device to device.
pub fn label(
  pen: Pen,
  text: Str,
  place: Vector,
  color: Str,
  size: Int = 15,
  align: CanvasTextAlign = :center,
  room: F64? = none,
) {
  pen.font = "600 {size}px system-ui, sans-serif"
  pen.text_align = align
  pen.fill_style = color
  pen.fill_text(text, place.x, place.y, max_width: room)
}
