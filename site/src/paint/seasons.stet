// What the years do to the picture: cracks, snow, falling blocks and the rubble that they leave.
import browser
import math { pi }
import ../rules/weather { Winter, last_winter }
import ./brush { Pen, fill_circle, fill_polygon, noise }
import ./layout { Layout }
import ./stone { Stone }

// A winter's blocks all let go at the same moment, and have landed by the time that it ends.
const tumble_time = 0.55

// How far along a block's fall is, from 0 while it stands to 1 once it has landed.
pub fn tumbled(fall: Int, time: F64) -> F64 {
  (1.0 - (F64(fall) - time) / tumble_time).clamp(0.0, 1.0)
}

// The last winter whose wear shows, which it does from the moment that its blocks let go.
pub fn winters_worn(time: F64) -> Winter { (time + tumble_time).to_int_clamped(0, last_winter) }

// Draws one crack for each point of wear, on a block whose corner is at the origin.
pub fn paint_cracks(pen: Pen, stone: Stone, size: F64, wear: Int) {
  cell = stone.cell
  pen.begin_path()
  for crack in 0..wear {
    angle = (noise(cell, 1) + F64(crack) * 0.382) * 2.0 * pi
    for (bend, reach) in [(0.0, 0.47), (0.3, 0.36), (-0.15, 0.27), (0.35, 0.13)] {
      turned = angle + bend * (0.4 + noise(cell, crack + 2))
      (x, y) = (size * (0.5 + reach * turned.cos()), size * (0.5 + reach * turned.sin()))
      if bend == 0.0 { pen.move_to(x, y) } else { pen.line_to(x, y) }
    }
  }

  pen.stroke_style = if stone.rock == :hard {
    "rgb(225 236 255 / 0.8)"
  } else {
    "rgb(24 18 24 / 0.7)"
  }

  pen.line_width = max(1.0, size * 0.03)
  pen.stroke()
}

pub fn paint_snowcap(pen: Pen, size: F64, depth: F64) {
  thickness = size * 0.15 * depth
  pen.begin_path()
  pen.round_rect(0, -thickness * 0.7, size, thickness, thickness * 0.5)
  pen.fill_style = "#f4f8ff"
  pen.fill()
}

fn resting_place(layout: Layout, cell: Int) -> (F64, F64) {
  (start, _) = layout.point(cell, 0.5, 0.5)
  x = layout.left
    + (start - layout.left) * 0.9
    - layout.block * 0.9 * noise(cell, 40)
    + layout.block * 0.4
  (x, layout.bottom() - layout.block * 0.3 * noise(cell, 41).powi(2))
}

pub fn paint_tumbling(pen: Pen, layout: Layout, stone: Stone, progress: F64) {
  (from_x, from_y) = layout.point(stone.cell, 0.5, 0.5)
  (to_x, to_y) = resting_place(layout, stone.cell)
  swing = (progress * pi).sin() * layout.block * 0.7
  scale = 1.0 - 0.68 * progress
  pen.save()
  pen.translate(
    from_x + (to_x - from_x) * progress - swing,
    from_y + (to_y - from_y) * progress * progress,
  )
  pen.rotate(-progress * (1.0 + 2.5 * noise(stone.cell, 42)))
  pen.scale(scale, scale)
  pen.translate(layout.block / -2.0, layout.block / -2.0)
  stone.paint(pen, layout.block)
  pen.restore()
}

pub fn paint_rubble(pen: Pen, layout: Layout, stone: Stone) {
  (x, y) = resting_place(layout, stone.cell)
  pen.fill_style = stone.color
  fill_polygon(pen, List.filled_by(5, corner => {
    angle = (F64(corner) / 5.0 + noise(stone.cell, 43)) * 2.0 * pi
    radius = layout.block * (0.12 + 0.09 * noise(stone.cell, 44 + corner))
    (x + radius * angle.cos(), y + radius * angle.sin())
  }))

  pen.stroke_style = "rgb(20 23 36 / 0.6)"
  pen.line_width = 1
  pen.close_path()
  pen.stroke()
}

// The snow is thickest in the middle of each winter, and has stopped by its end.
pub fn paint_snowfall(pen: Pen, layout: Layout, time: F64) {
  strength = (time * pi).sin().abs().sqrt()
  pen.fill_style = "rgb(255 255 255 / {(0.75 * strength).to_fixed(2)})"
  for flake in 0..160 {
    nearness = 0.4 + noise(flake, 50)
    x = (noise(flake, 51) + time * 0.1 * nearness).floor_mod(1.0) * layout.width
    y = (noise(flake, 52) + time * 0.25 * nearness).floor_mod(1.0) * layout.height
    fill_circle(pen, x, y, nearness * 1.6)
  }
}
