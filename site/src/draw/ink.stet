// The colors, and a few strokes that all the drawings use.
import browser
import math { tau }
import ../rules/geometry { Point, point3 }
import ../rules/visit { Color }
import ./camera { Camera }

pub type Pen = CanvasRenderingContext2D

pub const paper = "#f4ecd8"
pub const dark_ink = "#35302e"
pub const alarm = "#c2271d"
pub const call_blue = "#1650dc"
pub const serif = `"Iowan Old Style", Palatino, Georgia, "Liberation Serif", serif`

// style.css gives the same hues to the cards.
pub table hue_of(color: Color) -> F64 {
  :coral  => 35.0
  :teal   => 185.0
  :violet => 298.0
}

// The hue of whatever isn't any one visitor's.
pub const gold = 80.0

pub fn tint(hue: F64, lightness: F64, opacity: F64 = 1.0) -> Text {
  "oklch({lightness}% 0.135 {hue} / {opacity})"
}

// Wipes the canvas, after giving it a pixel for each of the screen's. Returns its width in those.
pub fn prepare(pen: Pen) -> F64 {
  canvas = pen.canvas
  width = (F64(canvas.client_width) * window.device_pixel_ratio).to_int_clamped(1, 2400)
  height = max(1, width * canvas.client_height / max(1, canvas.client_width))
  if canvas.width != width { canvas.width = width }
  if canvas.height != height { canvas.height = height }

  pen.reset_transform()
  pen.clear_rect(0, 0, canvas.width, canvas.height)
  pen.line_join = :round
  pen.line_cap = :round
  F64(width)
}

// From now on the pen draws in the level plane at height `z`, and measures in stones.
pub fn draw_in_plane(pen: Pen, camera: Camera, z: F64 = 0.0) {
  origin = camera.project(point3(0.0, 0.0, z))
  east = camera.project(point3(1.0, 0.0, z)) - origin
  south = camera.project(point3(0.0, 1.0, z)) - origin
  pen.set_transform(east.x, east.y, south.x, south.y, origin.x, origin.y)
}

pub fn trace_line(pen: Pen, points: [Point]) {
  for i, p in points {
    if i == 0 { pen.move_to(p.x, p.y) } else { pen.line_to(p.x, p.y) }
  }
}

pub fn trace_loop(pen: Pen, points: [Point]) {
  trace_line(pen, points)
  pen.close_path()
}

pub fn trace_circle(pen: Pen, center: Point, radius: F64) {
  pen.move_to(center.x + radius, center.y)
  pen.arc(center.x, center.y, radius, 0, tau)
}

pub fn fill(pen: Pen, color: Str) {
  pen.fill_style = color
  pen.fill()
}

pub fn stroke(pen: Pen, color: Str, width: F64, dashes: [F64] = []) {
  pen.stroke_style = color
  pen.line_width = width
  pen.set_line_dash(dashes)
  pen.stroke()
}

// Browsers round a font's size, so this writes large and scales down.
pub fn write(pen: Pen, text: Str, at: Point, size: F64, color: Str, style: Str = "italic") {
  pen.save()
  pen.translate(at.x, at.y)
  pen.scale(size / 20.0, size / 20.0)
  pen.font = "{style} 20px {serif}"
  pen.text_align = :center
  pen.text_baseline = :middle
  pen.fill_style = color
  pen.fill_text(text, 0, 0)
  pen.restore()
}
