const grid = Grid { width: 3, height: 2 }

expect grid.name(0) == "A1" and grid.name(5) == "C2"
expect grid.cell_at(2, 1) == 5 and grid.cell_at(3, 0) is none and grid.cell_at(0, -1) is none

test "a row's last cell doesn't touch the next row's first" {
  expect grid.neighbors(2) == [1, 5]
  expect grid.neighbors(3) == [0, 4]
  expect grid.neighbors(4) == [1, 3, 5]
}
