import ./faces { Face }
import ./samples { explanations, first_puzzle, right_labels }

fn small_recipe(reach: Int) -> Recipe {
  carving = Carving.parse(".###\n####\n.###\n####") else panic("the drawing is a rectangle")
  Recipe {
    carving,
    outlines: Outlines { first: 2, second: 4 },
    vein_size: 3,
    reach,
    fewest_dates: 0,
  }
}

fn has_givens(history: History, puzzle: Puzzle) -> Bool {
  for vein, given in puzzle.givens {
    if given is not none and given != history.rocks[vein] { return false }
  }

  true
}

test "trying every labeling finds the answer and no other" {
  puzzle = Puzzle.make(small_recipe(each(1..=3)), each(0..15))
  expect explanations(puzzle.survey).filter(it => has_givens(it, puzzle)) == [puzzle.answer]
}

// Whether some other rock in this vein would have left the same dates on every block.
fn leaves_no_evidence(puzzle: Puzzle, vein: Int) -> Bool {
  horizon = puzzle.survey.outlines.second + 1
  seen = puzzle.answer.falls.map(fall => min(fall, horizon))
  Rock.all.any(rock => {
    var rocks = puzzle.answer.rocks
    rocks[vein] = rock
    falls = History.of(puzzle.survey.veins, rocks).falls
    rock != puzzle.answer.rocks[vein] and falls.map(fall => min(fall, horizon)) == seen
  })
}

test "the given veins are just those that leave no evidence" {
  face = each(Face.all)
  puzzle = Puzzle.make(face.recipe(), each(0..3))
  for vein, given in puzzle.givens {
    expect (given is not none) == leaves_no_evidence(puzzle, vein)
  }
}

test "every face in the gallery can be solved by arguments, from a few dates" {
  face = each(Face.all)
  puzzle = first_puzzle(face)
  expect solve(puzzle.survey, puzzle.givens, puzzle.reach) == right_labels(puzzle)
  expect 5 <= puzzle.survey.dated_blocks().size <= puzzle.survey.record.size / 6
}

test "a seed from a save that was changed by hand still makes a puzzle" {
  puzzle = Puzzle.make(Face.child.recipe(), each(-1, Int.min_value(), Int.max_value()))
  expect puzzle.givens.has(none) and puzzle.survey.dated_blocks().size >= 8
}
