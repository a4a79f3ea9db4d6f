// Small drawing helpers that the other painters share.
import browser
import math { tau }

pub type Pen = CanvasRenderingContext2D

pub const serif = "'Iowan Old Style', 'Palatino Linotype', Palatino, 'Liberation Serif', serif"
pub const sans = "system-ui, 'Liberation Sans', sans-serif"

// A number from 0 to 1 that looks random, but is the same in every frame.
pub fn noise(thing: Int, aspect: Int) -> F64 {
  ((F64(thing) * 127.1 + F64(aspect) * 311.7).sin() * 43758.5453).floor_mod(1.0)
}

pub fn fill_polygon(pen: Pen, corners: [(F64, F64)]) {
  pen.begin_path()
  for (x, y) in corners { pen.line_to(x, y) }
  pen.fill()
}

pub fn fill_circle(pen: Pen, x: F64, y: F64, radius: F64) {
  pen.begin_path()
  pen.arc(x, y, radius, 0, tau)
  pen.fill()
}

pub fn add_line(pen: Pen, from: (F64, F64), to: (F64, F64)) {
  pen.move_to(from.0, from.1)
  pen.line_to(to.0, to.1)
}

// All the writing on the canvas goes through this port, so that a test can read it.
pub port Lettering {
  write(pen: Pen, text: Str, x: F64, y: F64)
}

pub data CanvasLettering {}

pub CanvasLettering is Lettering {
  fn write(self, pen: Pen, text: Str, x: F64, y: F64) { pen.fill_text(text, x, y) }
}

pub fn write_centered(pen: Pen, text: Str, x: F64, y: F64) {
  pen.text_align = :center
  pen.text_baseline = :middle
  Lettering.write(pen, text, x, y)
}

// A gradient from `top` down to `bottom`, with its colors evenly spaced.
pub fn downward(pen: Pen, top: F64, bottom: F64, colors: [Str]) -> CanvasGradient {
  gradient = pen.create_linear_gradient(0, top, 0, bottom)
  for index, color in colors {
    gradient.add_color_stop(F64(index) / F64(colors.size - 1), color)
  }

  gradient
}
