// The surveyor's marks on the face: the two outlines, the dates, and what's being looked at.
import browser
import math { tau }
import ../rules/survey { Survey }
import ../rules/weather { Rock, Winter }
import ./border { trace_border }
import ./brush { Pen, add_line, fill_circle, sans, serif, write_centered }
import ./layout { Layout }

// These match the key in style.css.
const first_outline_color = "#ffffff"
const second_outline_color = "#4fe3f0"
pub const selection_color = "#ffd23f"
pub const witness_color = "#ff7d9c"
const asked_color = "#9cf08a"
const cross_color = "#e8594c"

const cream = "#fff8e8"
const ink = "#1b1d29"
const casing_color = "rgb(20 23 36 / 0.5)"

// These are fractions of a block. An outline runs a little way inside the rock, so that it hides no
// seam. A penciled date reaches farther from its center than half its size, if it has two digits.
const outline_inset = 0.14
const pencil_size = 0.42
const pencil_reach = pencil_size * 2.0 / 3.0

// These are pixels. A penciled date stops shrinking while it can still be read.
const smallest_pencil_size = 12.0
const smallest_pencil_reach = smallest_pencil_size / 2.0 + 0.5
const plaque_rim = 1.5
const ring_overhang = 2.0
const ring_casing = 1.5

// On a block of this many pixels, about one of a ring still shows past a neighbor's frame.
const smallest_block_for_both = 24.0

// Draws round the rock that was still standing once this winter was over. The second outline is
// dashed, so that both show where they run together.
pub fn paint_outline(pen: Pen, layout: Layout, survey: Survey, winter: Winter) {
  is_first = winter == survey.outlines.first
  is_standing = survey.record.map(span => span.earliest > winter)
  pen.save()
  if not is_first {
    pen.set_line_dash([layout.block * 0.26, layout.block * 0.24])
  }

  trace_border(pen, layout, is_standing, outline_inset, skips_mountain: true)
  color = if is_first { first_outline_color } else { second_outline_color }
  stroke_cased(pen, color, (layout.block * 0.06).clamp(1.5, 3.5))
  pen.restore()
}

// A dark casing keeps a line clear on any rock.
pub fn stroke_cased(pen: Pen, color: Str, width: F64) {
  pen.line_cap = :round
  pen.stroke_style = casing_color
  pen.line_width = width + 2.0
  pen.stroke()
  pen.stroke_style = color
  pen.line_width = width
  pen.stroke()
}

fn plaque_radius(layout: Layout) -> F64 { max(layout.block * 0.3, 8.0) }

pub fn paint_date(pen: Pen, layout: Layout, cell: Int, date: Winter) {
  (x, y) = layout.point(cell, 0.5, 0.5)
  radius = plaque_radius(layout)
  pen.fill_style = cream
  fill_circle(pen, x, y, radius + plaque_rim)
  pen.fill_style = ink
  fill_circle(pen, x, y, radius)
  pen.fill_style = cream
  pen.font = "700 {radius * 1.2}px {sans}"
  write_centered(pen, "{date}", x, y + radius * 0.07)
}

pub fn paint_penciled_date(
  pen: Pen,
  layout: Layout,
  cell: Int,
  date: Winter,
  is_on_dark: Bool = false,
) {
  (x, y) = layout.point(cell, 0.5, 0.53)
  pen.fill_style = if is_on_dark { "#eef3ff" } else { "#2a1c14" }
  pen.font = "italic 600 {max(layout.block * pencil_size, smallest_pencil_size)}px {serif}"
  write_centered(pen, "{date}", x, y)
}

// Hatches a block that's provisional. Each stripe is dark and light, so that it shows on any rock.
// They run against the grain of hard rock, and with `spares_center` they leave room for a figure.
pub fn paint_hatching(pen: Pen, layout: Layout, cell: Int, opacity: F64, spares_center: Bool) {
  (x, y) = layout.point(cell, 0.0, 0.0)
  pen.save()
  pen.translate(x, y)
  pen.scale(layout.block, layout.block)
  pen.global_alpha = opacity
  pen.begin_path()
  pen.rect(0.07, 0.07, 0.86, 0.86)
  if spares_center {
    radius = max(pencil_reach, smallest_pencil_reach / layout.block)
    pen.move_to(0.5 + radius, 0.5)
    pen.arc(0.5, 0.5, radius, 0, tau)
  }

  pen.clip(:evenodd)
  pen.line_width = 0.07
  for (color, shift) in [("rgb(20 23 36 / 0.5)", 0.0), ("rgb(255 255 255 / 0.35)", 0.1)] {
    pen.begin_path()
    for stripe in -3..=3 {
      start = F64(stripe) / 3.0 + shift
      add_line(pen, (start, 0.0), (start + 1.0, 1.0))
    }

    pen.stroke_style = color
    pen.stroke()
  }

  pen.restore()
}

// A rock's initial, struck through. It's a letter, so that it can't be taken for a date.
pub fn paint_cross(pen: Pen, layout: Layout, center: (F64, F64), rock: Rock) {
  (x, y) = center
  size = max(layout.block * 0.5, 12.0)
  pen.fill_style = cream
  fill_circle(pen, x, y, size * 0.56)

  // The stroke goes under the letter, which would be lost under it on a phone.
  pen.begin_path()
  add_line(pen, (x - size * 0.52, y + size * 0.52), (x + size * 0.52, y - size * 0.52))
  pen.line_cap = :round
  pen.stroke_style = cross_color
  pen.line_width = size * 0.1
  pen.stroke()
  pen.fill_style = ink
  pen.font = "700 {size * 0.86}px {sans}"
  write_centered(pen, rock.title.first_bytes(1), x, y + size * 0.05)
}

// A pin in a block's corner shows that its rock was given.
pub fn paint_pin(pen: Pen, layout: Layout, cell: Int) {
  (x, y) = layout.point(cell, 0.76, 0.76)
  pen.fill_style = "rgb(20 23 36 / 0.7)"
  fill_circle(pen, x, y, layout.block * 0.055 + 1.0)
  pen.fill_style = cream
  fill_circle(pen, x, y, layout.block * 0.04)
}

pub fn paint_wash(pen: Pen, layout: Layout, members: [Bool], color: Str) {
  pen.fill_style = color
  for cell, is_member in members {
    (x, y) = layout.point(cell, 0.0, 0.0)
    if is_member { pen.fill_rect(x, y, layout.block, layout.block) }
  }
}

// How far a ring reaches from its block's center. It overhangs the block, so that it shows outside
// any outline, and it overhangs a plaque too, which on a small face is wider than its block.
fn ring_reach(layout: Layout, survey: Survey, cell: Int) -> F64 {
  plaque = if survey.date(cell) is none { 0.0 } else { plaque_radius(layout) + plaque_rim }
  max(layout.block * 0.5, plaque) + ring_overhang
}

// A ring comes in as far as an outline would run, unless its casing would touch a penciled date.
fn ring_hollow(layout: Layout) -> F64 {
  max(layout.block * (0.5 - outline_inset), smallest_pencil_reach + ring_casing / 2.0)
}

// A ring is a band round a block's edge.
pub fn paint_ring(pen: Pen, layout: Layout, survey: Survey, cell: Int, color: Str) {
  pen.begin_path()
  add_square(pen, layout, cell, ring_reach(layout, survey, cell), 0.1)
  add_square(pen, layout, cell, ring_hollow(layout), 0.2)
  pen.stroke_style = casing_color
  pen.line_width = ring_casing
  pen.stroke()
  pen.fill_style = color
  pen.fill(:evenodd)
}

// Marks a block that's been asked about, at its edge or else just outside its ring.
pub fn paint_frame(pen: Pen, layout: Layout, survey: Survey, cell: Int, has_ring: Bool) {
  reach = if has_ring { ring_reach(layout, survey, cell) + 1.0 } else { layout.block * 0.5 }
  pen.begin_path()
  add_square(pen, layout, cell, reach, 0.12)
  stroke_cased(pen, asked_color, (layout.block * 0.09).clamp(2.5, 5.0))
}

// A frame runs along the middle of its neighbor's ring. A ring gets thinner with its block, but a
// frame stops doing so, and would cover all of one on a small face.
pub fn frame_would_hide_ring(layout: Layout) -> Bool { layout.block < smallest_block_for_both }

// `rounding` is a fraction of a block.
fn add_square(pen: Pen, layout: Layout, cell: Int, reach: F64, rounding: F64) {
  (x, y) = layout.point(cell, 0.5, 0.5)
  pen.round_rect(x - reach, y - reach, 2.0 * reach, 2.0 * reach, layout.block * rounding)
}
