// Paints one block. The blocks of a vein run together, and a dark seam parts one vein from the
// next.
import browser
import ../rules/grid { Side }
import ../rules/weather { Rock }
import ./brush { Pen, add_line, fill_circle, noise }

// `seams` are the sides on which the block's vein ends.
pub data Stone { cell: Int, rock: Rock?, color: Text, seams: List<Side> }

// These match the swatches in style.css.
pub table rock_color(rock: Rock) -> Str {
  :soft   => "#ecd096"
  :medium => "#c9784f"
  :hard   => "#53688c"
}

// Paints the block in a square of this size, whose top left corner is at the origin.
pub fn Stone.paint(self, pen: Pen, size: F64) {
  pen.fill_style = "#1b1d29"
  pen.fill_rect(0, 0, size, size)

  seam = max(1.0, (size * 0.045).round())
  left = if @seams.has(:left) { seam } else { 0.0 }
  top = if @seams.has(:top) { seam } else { 0.0 }
  width = size - left - (if @seams.has(:right) { seam } else { 0.0 })
  height = size - top - (if @seams.has(:bottom) { seam } else { 0.0 })
  radii = [
    (Side.top, Side.left),
    (Side.top, Side.right),
    (Side.bottom, Side.right),
    (Side.bottom, Side.left),
  ].map(((one, other)) => if @seams.has(one) and @seams.has(other) { size * 0.12 } else { 0.0 })

  pen.begin_path()
  pen.round_rect(left, top, width, height, radii)
  pen.fill_style = @color
  pen.fill()
  pen.fill_style = "rgb(0 0 0 / {(noise(@cell, 20) * 0.05).to_fixed(3)})"
  pen.fill()

  @paint_grain(pen, size)
  @paint_edges(pen, size, seam)
}

// Each rock has its own grain, so that they differ by more than color.
fn Stone.paint_grain(self, pen: Pen, size: F64) {
  match @rock {
    none => @paint_specks(pen, size, 5, "rgb(20 20 40 / 0.1)")
    some(:soft) => @paint_specks(pen, size, 14, "rgb(130 85 20 / 0.3)")
    some(:medium) => @paint_streaks(pen, size, 0.0, "rgb(90 30 10 / 0.25)")
    some(:hard) => @paint_streaks(pen, size, 0.9, "rgb(220 235 255 / 0.2)")
  }
}

fn Stone.paint_specks(self, pen: Pen, size: F64, count: Int, color: Str) {
  pen.fill_style = color
  for speck in 0..count {
    x = size * (0.12 + 0.76 * noise(@cell, 30 + speck))
    y = size * (0.12 + 0.76 * noise(@cell, 60 + speck))
    fill_circle(pen, x, y, size * (0.012 + 0.016 * noise(@cell, 90 + speck)))
  }
}

// Level streaks are beds of sediment, and steep ones are crystals.
fn Stone.paint_streaks(self, pen: Pen, size: F64, slope: F64, color: Str) {
  pen.begin_path()
  for streak in 0..4 {
    half = size * (0.08 + 0.16 * noise(@cell, 30 + streak)) * (1.0 - slope * 0.6)
    x = size * (0.3 + 0.4 * noise(@cell, 60 + streak))
    y = size * (0.22 + 0.19 * F64(streak))
    add_line(pen, (x - half, y + half * slope), (x + half, y - half * slope))
  }

  pen.stroke_style = color
  pen.line_width = max(1.0, size * 0.03)
  pen.line_cap = :round
  pen.stroke()
}

// A vein is lit from the top left, and the joints inside it are only scored.
fn Stone.paint_edges(self, pen: Pen, size: F64, seam: F64) {
  (bevel, corner) = (size * 0.05, size * 0.1)
  pen.fill_style = "rgb(255 255 255 / 0.22)"
  if @seams.has(:top) { pen.fill_rect(corner, seam, size - 2.0 * corner, bevel) }
  if @seams.has(:left) {
    pen.fill_rect(seam, corner, bevel * 0.7, size - 2.0 * corner)
  }

  pen.fill_style = "rgb(10 10 30 / 0.14)"
  if @seams.has(:bottom) { pen.fill_rect(0, size - seam - bevel, size, bevel) }
  if not @seams.has(:top) { pen.fill_rect(0, 0, size, 1) }
  if not @seams.has(:left) { pen.fill_rect(0, 0, 1, size) }
}
