// Traces the border of a set of cells, a little way inside it.
import browser
import ../rules/grid { Grid, Side }
import ./brush { Pen, add_line }
import ./layout { Layout }

// Starts a path, and leaves it to be stroked. `inset` is a fraction of a block. With
// `skips_mountain`, the border stops where it meets the mountain.
pub fn trace_border(
  pen: Pen,
  layout: Layout,
  members: [Bool],
  inset: F64,
  skips_mountain: Bool = false,
) {
  region = Region { grid: layout.grid, members, skips_mountain }
  pen.begin_path()
  for cell, is_member in members {
    for side in Side.all {
      if not is_member or not region.ends(cell, side) { continue }

      depth = if side is :top | :left { inset } else { 1.0 - inset }
      if side is :top | :bottom {
        from = layout.point(cell, region.trim(cell, side, :left) * inset, depth)
        add_line(
          pen,
          from,
          layout.point(cell, 1.0 - region.trim(cell, side, :right) * inset, depth),
        )
      } else {
        from = layout.point(cell, depth, region.trim(cell, side, :top) * inset)
        add_line(
          pen,
          from,
          layout.point(cell, depth, 1.0 - region.trim(cell, side, :bottom) * inset),
        )
      }
    }
  }
}

type Region { grid: Grid, members: [Bool], skips_mountain: Bool }

fn Region.ends(self, cell: Int, side: Side) -> Bool {
  other = @grid.neighbor(cell, side) else return side.faces_sky or not @skips_mountain
  not @members[other]
}

// The line along a side stops short at an outer corner, and runs on past an inner one.
fn Region.trim(self, cell: Int, side: Side, toward: Side) -> F64 {
  if @ends(cell, toward) { return 1.0 }
  next = @grid.neighbor(cell, toward) else return 0.0
  if @ends(next, side) { 0.0 } else { -1.0 }
}
