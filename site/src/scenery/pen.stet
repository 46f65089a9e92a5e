// Small helpers for drawing on a canvas.
import browser
import math { tau }

pub type Pen = CanvasRenderingContext2D

pub fn fill_polygon(pen: Pen, corners: [(F64, F64)]) {
  pen.begin_path()
  for (x, y) in corners { pen.line_to(x, y) }
  pen.fill()
}

pub fn fill_oval(pen: Pen, x: F64, y: F64, half_width: F64, half_height: F64) {
  pen.begin_path()
  pen.ellipse(x, y, half_width, half_height, 0, 0, tau)
  pen.fill()
}

// An oval that fades from one color in the middle to another at its edge.
pub fn fill_glow(pen: Pen, center: (F64, F64), radii: (F64, F64), middle: Str, edge: Str) {
  pen.save()
  pen.translate(center.0, center.1)
  pen.scale(radii.0, radii.1)
  glow = pen.create_radial_gradient(0, 0, 0, 0, 0, 1)
  glow.add_color_stop(0, middle)
  glow.add_color_stop(1, edge)
  pen.fill_style = glow
  pen.fill_rect(-1, -1, 2, 2)
  pen.restore()
}

pub fn fade_down(pen: Pen, top: F64, bottom: F64, above: Str, below: Str) -> CanvasGradient {
  gradient = pen.create_linear_gradient(0, top, 0, bottom)
  gradient.add_color_stop(0, above)
  gradient.add_color_stop(1, below)
  gradient
}
