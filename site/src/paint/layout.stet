// Where the face goes on a canvas of a given size, in CSS pixels.
import ../rules/grid { Grid }

const largest_block = 68.0

pub data Layout { grid: Grid, width: F64, height: F64, left: F64, top: F64, block: F64 }

// Leaves sky above and to the left, and a strip of mountain for the names of rows and columns.
pub fn Layout.fit(grid: Grid, width: F64, height: F64) -> Layout {
  (columns, rows) = (F64(grid.width), F64(grid.height))
  block = min(width / (columns + 1.5), height / (rows + 2.0)).floor().clamp(1.0, largest_block)
  spare_width = width - columns * block
  spare_height = height - rows * block
  left = min(spare_width * 0.58, spare_width - block).floor()
  top = (spare_height * 0.52).floor()
  Layout { grid, width, height, left, top, block }
}

pub fn Layout.right(self) -> F64 { @left + F64(@grid.width) * @block }
pub fn Layout.bottom(self) -> F64 { @top + F64(@grid.height) * @block }

// The point that's a fraction of the way across a cell, and a fraction of the way down it.
pub fn Layout.point(self, cell: Int, across: F64, down: F64) -> (F64, F64) {
  (
    @left + (F64(@grid.column(cell)) + across) * @block,
    @top + (F64(@grid.row(cell)) + down) * @block,
  )
}

pub fn Layout.cell_at(self, x: F64, y: F64) -> Int? {
  column = try ((x - @left) / @block).floor().to_int()
  row = try ((y - @top) / @block).floor().to_int()
  @grid.cell_at(column, row)
}
