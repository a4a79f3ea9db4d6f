// The landscape around the face: a dawn sky, far ranges, pines, and the mountain it's carved from.
// The eye is here too, since it plays no part in the puzzle.
import browser
import ../rules/grid { column_name }
import ./brush { Pen, downward, fill_circle, fill_polygon, noise, sans, write_centered }
import ./layout { Layout }

pub fn paint_distance(pen: Pen, layout: Layout) {
  ground = layout.bottom()
  pen.fill_style =
    downward(pen, 0.0, ground, ["#1d2b4a", "#3b5480", "#8189ab", "#e0ae9f", "#f7d9ae"])
  pen.fill_rect(0, 0, layout.width, layout.height)
  paint_stars(pen, layout)
  paint_sun(pen, min(layout.left * 0.42, ground * 0.12), ground * 0.7, ground * 0.045)
  paint_range(pen, layout, 1, 0.3, ["#a79bb5", "#e3bcab"])
  paint_range(pen, layout, 2, 0.19, ["#797da0", "#b7a0aa"])
  paint_range(pen, layout, 3, 0.09, ["#4c5a7c", "#66688a"])
}

fn paint_stars(pen: Pen, layout: Layout) {
  for star in 0..70 {
    depth = noise(star, 2)
    pen.fill_style = "rgb(255 255 255 / {(0.7 * (1.0 - depth)).to_fixed(2)})"
    fill_circle(
      pen,
      noise(star, 1) * layout.width,
      depth * layout.height * 0.35,
      0.4 + noise(star, 3) * 0.8,
    )
  }
}

fn paint_sun(pen: Pen, x: F64, y: F64, radius: F64) {
  glow = pen.create_radial_gradient(x, y, radius, x, y, radius * 9.0)
  glow.add_color_stop(0, "rgb(255 226 180 / 0.55)")
  glow.add_color_stop(1, "rgb(255 226 180 / 0)")
  pen.fill_style = glow
  fill_circle(pen, x, y, radius * 9.0)
  pen.fill_style = "#fff3d9"
  fill_circle(pen, x, y, radius)
}

// `rise` is the share of the sky that the range's peaks reach.
fn paint_range(pen: Pen, layout: Layout, range: Int, rise: F64, colors: [Str]) {
  ground = layout.bottom()
  stride = max(ground / 22.0, 8.0)
  var corners: List<(F64, F64)> = [(layout.width, layout.height), (0.0, layout.height)]
  for step in 0..(layout.width / stride).to_int_clamped(0, 1000) + 2 {
    swell = (F64(step) * 0.21 + F64(range) * 1.9).sin().abs()
    corners.push(
      (F64(step) * stride, ground * (1.0 - rise * (1.1 - 0.6 * swell + 0.16 * noise(step, range))))
    )
  }

  pen.fill_style = downward(pen, ground * (1.0 - rise), ground, colors)
  fill_polygon(pen, corners)
}

// The mountain covers the right of the grid and the ground below it, and never weathers.
pub fn paint_mountain(pen: Pen, layout: Layout) {
  (right, ground, block) = (layout.right(), layout.bottom(), layout.block)
  var corners: List<(F64, F64)> = [(layout.width, layout.height), (0.0, layout.height)]
  corners += [(0.0, ground + block * 0.5), (layout.left - block * 0.6, ground), (right, ground)]
  corners += skyline(layout)
  pen.fill_style = downward(pen, 0.0, layout.height, ["#434a63", "#2c3146", "#191d2b"])
  fill_polygon(pen, corners)

  pen.save()
  pen.clip()
  paint_strata(pen, layout)
  pen.restore()
  paint_pines(pen, layout)
  paint_names(pen, layout)
}

fn skyline(layout: Layout) -> List<(F64, F64)> {
  var corners = List<(F64, F64)>(), x = layout.right(), y = layout.top - layout.block * 0.1
  while x < layout.width + 80.0 {
    corners.push((x, y))
    x += 18.0 + 34.0 * noise(corners.size, 7)
    y -= 30.0 * noise(corners.size, 8) - 5.0
  }

  corners
}

fn paint_strata(pen: Pen, layout: Layout) {
  for layer in 0..14 {
    y = layout.height * (F64(layer) + noise(layer, 4) * 0.6) / 11.0
    thickness = 4.0 + 26.0 * noise(layer, 5)
    lift = layout.width * 0.22
    pen.fill_style = if layer % 2 == 0 { "rgb(255 255 255 / 0.03)" } else { "rgb(0 0 0 / 0.08)" }
    fill_polygon(pen, [
      (0.0, y + lift),
      (layout.width, y - lift),
      (layout.width, y - lift + thickness * 2.0),
      (0.0, y + lift + thickness),
    ])
  }

  pen.begin_path()
  for (x, y) in skyline(layout) { pen.line_to(x, y) }
  pen.stroke_style = "#dfe7f5"
  pen.line_width = 9
  pen.stroke()
}

fn paint_pines(pen: Pen, layout: Layout) {
  room = layout.left - layout.block
  pen.fill_style = "#1a2434"
  for pine in 0..(room / 13.0).to_int_clamped(0, 200) {
    x = noise(pine, 11) * room
    foot = layout.bottom() + layout.block * 0.55
    height = layout.block * 0.55 + 14.0 + (20.0 + 60.0 * (1.0 - x / room)) * noise(pine, 12)
    for tier in 0..4 {
      tip = foot - height * (1.0 - F64(tier) * 0.2)
      spread = height * (0.09 + F64(tier) * 0.04)
      fill_polygon(pen, [
        (x, tip),
        (x + spread, tip + height * 0.4),
        (x - spread, tip + height * 0.4),
      ])
    }
  }
}

fn paint_names(pen: Pen, layout: Layout) {
  gap = (layout.block * 0.4).clamp(11.0, 18.0)
  pen.font = "600 {(layout.block * 0.3).clamp(10.0, 13.0)}px {sans}"
  pen.fill_style = "#aab2c8"
  for column in 0..layout.grid.width {
    write_centered(
      pen,
      column_name(column),
      layout.left + (F64(column) + 0.5) * layout.block,
      layout.bottom() + gap,
    )
  }

  for row in 0..layout.grid.height {
    write_centered(
      pen,
      "{row + 1}",
      layout.right() + gap,
      layout.top + (F64(row) + 0.5) * layout.block,
    )
  }
}

// The eye is only light and shadow in a hollow, and isn't a block.
pub fn paint_eye(pen: Pen, layout: Layout, cell: Int) {
  (x, y) = layout.point(cell, 0.0, 0.0)
  pen.save()
  pen.translate(x, y)
  pen.scale(layout.block, layout.block)
  pen.fill_style = "#10131e"
  pen.fill_rect(0, 0, 1, 1)
  pen.begin_path()
  pen.move_to(0.07, 0.56)
  pen.quadratic_curve_to(0.42, 0.0, 0.95, 0.54)
  pen.quadratic_curve_to(0.46, 0.92, 0.07, 0.56)
  pen.fill_style = "#f3dfc0"
  pen.fill()
  pen.fill_style = "#10131e"
  fill_circle(pen, 0.37, 0.49, 0.2)
  pen.fill_style = "#ffffff"
  fill_circle(pen, 0.3, 0.44, 0.045)
  pen.restore()
}
