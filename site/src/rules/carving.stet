// The shape of a face on the day it was finished.
import ./grid { Grid, Length }

pub type Carving { pub readonly grid: Grid, pub readonly is_stone: List<Bool> }
  claim @is_stone.size == @grid.size()

// Reads a drawing in which each "#" is a block. It's none unless the lines are equally long.
pub fn Carving.parse(drawing: Str) -> Carving? {
  rows = drawing.lines()
  grid = Grid { width: try Length.of((try rows.first()).size), height: try Length.of(rows.size) }
  if rows.any(row => row.size != grid.width) { return none }

  is_stone = List.filled_by(grid.size(), cell => rows[grid.row(cell)][grid.column(cell)] == '#')
  Carving { grid, is_stone }
}
