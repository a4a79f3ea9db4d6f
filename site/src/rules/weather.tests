import random

test "a block in the corner of the sky wears twice as fast as one with a single open side" {
  expect weather(Grid { width: 1, height: 1 }, [6]) == [3]
  expect weather(Grid { width: 2, height: 1 }, [6, 2]) == [3, 2]
}

test "a fall uncovers the block behind from the next winter, and not in the same one" {
  // The right block has 1 point after the first winter, and then takes 2 a winter.
  expect weather(Grid { width: 2, height: 1 }, [2, 2]) == [1, 2]
  expect weather(Grid { width: 2, height: 1 }, [2, 4]) == [1, 3]
}

test "a carved hollow exposes the blocks around it" {
  falls = weather(Grid { width: 3, height: 3 }, [6, 6, 6, 6, 0, 2, 6, 2, 6])
  expect falls == [3, 3, 4, 3, 0, 2, 4, 2, 5]
}

// The law as the brief tells it, with a tally of wear and a fresh picture for each winter.
fn tally_winters(width: Int, height: Int, hardness: [Hardness]) -> List<Int> {
  var falls = hardness.map(it => if it == 0 { 0 } else { 31 })
  var wear = List.filled(hardness.size, 0)
  for winter in 1..=30 {
    is_air = falls.map(fall => fall != 31)
    for cell in 0..hardness.size {
      if is_air[cell] { continue }
      for (x, y) in [(-1, 0), (1, 0), (0, -1), (0, 1)] {
        (column, row) = (cell % width + x, cell / width + y)
        if column >= width or row >= height { continue }
        if column < 0 or row < 0 or is_air[row * width + column] { wear[cell] += 1 }
      }

      if wear[cell] >= hardness[cell] { falls[cell] = winter }
    }
  }

  falls
}

test "weathering matches a plain tally" (grid: Grid, seed: u16) {
  var rng = random.new(seed)
  hardness: List<Hardness> = List.filled_by(grid.size(), _ => min(6, 2 * rng.below(6)))
  expect weather(grid, hardness).map(it => Int(it))
    == tally_winters(grid.width, grid.height, hardness)
}
