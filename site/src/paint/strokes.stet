// Small shapes that the other painters share.
import browser
import math { tau }
import ../space/camera { Pixel }

pub type Pen = CanvasRenderingContext2D

// Gives the canvas one pixel for each of the screen's, wipes it, and returns a pen that works in
// CSS pixels.
pub fn fresh_pen(canvas: HTMLCanvasElement) -> Pen? {
  density = min(window.device_pixel_ratio, 2.0)
  width = (F64(canvas.client_width) * density).round().to_int_clamped(1, 8192)
  height = (F64(canvas.client_height) * density).round().to_int_clamped(1, 8192)
  if canvas.width != width { canvas.width = width }
  if canvas.height != height { canvas.height = height }

  pen = try canvas.get_context("2d")
  pen.set_transform(density, 0, 0, density, 0, 0)
  pen.clear_rect(0, 0, F64(width) / density, F64(height) / density)
  pen.line_join = :round
  pen.line_cap = :round
  pen
}

pub fn trace_polygon(pen: Pen, pixels: [Pixel]) {
  pen.begin_path()
  for pixel in pixels { pen.line_to(pixel.x, pixel.y) }
  pen.close_path()
}

pub fn trace_circle(pen: Pen, middle: Pixel, radius: F64) {
  pen.begin_path()
  pen.arc(middle.x, middle.y, radius, 0, tau)
}

pub fn fill(pen: Pen, color: Str) {
  pen.fill_style = color
  pen.fill()
}

pub fn stroke(pen: Pen, color: Str, width: F64) {
  pen.stroke_style = color
  pen.line_width = width
  pen.stroke()
}

// Makes the pen fill with rings of color, whose stops go from 0 at `inner` to 1 at `outer`.
pub fn use_rings(pen: Pen, middle: Pixel, inner: F64, outer: F64, stops: [(F64, Text)]) {
  rings = pen.create_radial_gradient(middle.x, middle.y, inner, middle.x, middle.y, outer)
  for (at, color) in stops { rings.add_color_stop(at, color) }
  pen.fill_style = rings
}
