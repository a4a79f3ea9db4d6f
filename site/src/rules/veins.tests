import random

fn random_carving(grid: Grid, edit rng: Rng) -> Carving {
  var drawing = ""
  for cell in 0..grid.size() {
    drawing.add(if rng.chance(0.8) { "#" } else { "." })
    if grid.column(cell) == grid.width - 1 { drawing.add("\n") }
  }

  Carving.parse(drawing) else panic("the drawing is a rectangle")
}

// The blocks that can be reached from `first` without leaving its vein.
fn flood(veins: Veins, first: Int) -> List<Int> {
  var reached: List<Int> = [first], next = 0
  while next < reached.size {
    for other in veins.grid.neighbors(reached[next]) {
      if veins.at(other) == veins.at(first) and not reached.has(other) { reached.push(other) }
    }

    next += 1
  }

  reached.sorted()
}

test "every vein is in one piece, and only a lone block is a vein by itself" (
  grid: Grid,
  seed: u16,
) {
  var rng = random.new(seed)
  carving = random_carving(grid, edit rng)
  veins = Veins.lay(carving, 4, edit rng)
  for vein in 0..veins.count() {
    blocks = veins.blocks(vein)
    expect flood(veins, blocks[0]) == blocks
    expect blocks.size > 1 or not grid.neighbors(blocks[0]).any(other => carving.is_stone[other])
  }
}
