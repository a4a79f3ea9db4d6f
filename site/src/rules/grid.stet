// The squares that a face is carved on. A cell is numbered along the rows, from the top left.

// The sky is above the grid and to its left. The mountain, which never weathers, is to its right
// and below it.
pub table Side | title: Str | faces_sky: Bool {
  top          | "Top"      | true
  left         | "Left"     | true
  right        | "Right"    | false
  bottom       | "Bottom"   | false
}

pub table Side.opposite(self) -> Side {
  :top    => :bottom
  :left   => :right
  :right  => :left
  :bottom => :top
}

// A column is named by one letter, and rows have the same limit.
pub type Length = Int where 1 <= it <= 26

pub data Grid { width: Length, height: Length }

pub fn Grid.size(self) -> Int { @width * @height }
pub fn Grid.column(self, cell: Int) -> Int { cell % @width }
pub fn Grid.row(self, cell: Int) -> Int { cell / @width }

pub fn Grid.cell_at(self, column: Int, row: Int) -> Int? {
  if 0 <= column < @width and 0 <= row < @height { row * @width + column } else { none }
}

pub fn Grid.neighbor(self, cell: Int, side: Side) -> Int? {
  require 0 <= cell < @size()
  claim if result is some(other) { 0 <= other < @size() and other != cell }

  match side {
    :top if cell >= @width => cell - @width
    :left if @column(cell) > 0 => cell - 1
    :right if @column(cell) < @width - 1 => cell + 1
    :bottom if cell + @width < @size() => cell + @width
    else => none
  }
}

// A neighbor is the very next square that way, and there's one unless the grid ends there.
pub proof fn neighbors_touch(grid: Grid, cell: Int) {
  require 0 <= cell < grid.size()

  spec column = grid.column(cell)
  spec row = grid.row(cell)
  claim grid.neighbor(cell, :top) == grid.cell_at(column, row - 1)
  claim grid.neighbor(cell, :left) == grid.cell_at(column - 1, row)
  claim grid.neighbor(cell, :right) == grid.cell_at(column + 1, row)
  claim grid.neighbor(cell, :bottom) == grid.cell_at(column, row + 1)
}

pub spec fn Grid.touch(self, cell: Int, other: Int) -> Bool {
  0 <= cell < @size() and any side: Side { @neighbor(cell, side) == other }
}

pub fn Grid.neighbors(self, cell: Int) -> List<Int> {
  require 0 <= cell < @size()
  claim every other in result { 0 <= other < @size() }

  Side.all.filter_map(side => @neighbor(cell, side))
}

pub fn column_name(column: Int) -> Text { "{Char(u8(65 + column))}" }

// A cell's name is its column's letter and its row's number, such as "C4".
pub fn Grid.name(self, cell: Int) -> Text { "{column_name(@column(cell))}{@row(cell) + 1}" }
