test "the face fits the canvas, and a point in a cell leads back to that cell" (grid: Grid) {
  (width, height) = each((390.0, 420.0), (1000.0, 700.0))
  layout = Layout.fit(grid, width, height)
  expect layout.left > 0.0
    and layout.top > 0.0
    and layout.right() < width
    and layout.bottom() < height
  for cell in 0..grid.size() {
    (x, y) = layout.point(cell, 0.1, 0.9)
    expect layout.cell_at(x, y) == cell
  }

  expect layout.cell_at(layout.left - 1.0, layout.top) is none
  expect layout.cell_at(layout.right() + 1.0, layout.top) is none
}
