// Puzzles, labels and games for the tests to start from. None of them needs a page.
import random
import ./attempt { Attempt, Trial, Work }
import ./carving { Carving }
import ./deduction { Deduction }
import ./faces { Face }
import ./grid { Grid }
import ./markings { Crosses, Labels, Markings }
import ./puzzle { Puzzle }
import ./survey { History, Outlines, Survey }
import ./veins { Veins }
import ./weather { Rock }

pub fn first_puzzle(face: Face) -> Puzzle { Puzzle.make(face.recipe(), face.first_seed) }

// The cell of a block such as "C3".
pub fn cell_of(grid: Grid, block: Str) -> Int {
  row = block[1..].to_int() else panic("a block's name ends with its row")
  (row - 1) * grid.width + Int(block[0]) - 65
}

pub fn vein_through(puzzle: Puzzle, block: Str) -> Int {
  puzzle.survey.veins.at(cell_of(puzzle.survey.grid(), block)) else panic("that's open air")
}

// The answer as labels, with none on the veins through the blocks that are `left_out`.
pub fn right_labels(puzzle: Puzzle, left_out: [Str] = []) -> Labels {
  var labels: Labels = puzzle.answer.rocks.map(it => some(it))
  for block in left_out { labels[vein_through(puzzle, block)] = none }
  labels
}

pub fn attempt_with(
  take puzzle: Puzzle,
  labels: Labels,
  crosses: Crosses = [],
  trial: Trial? = none,
) -> Attempt {
  Attempt.resume(puzzle, Work { markings: Markings { labels, crosses }, trial })
}

// A trial of the vein through a block, begun when nothing was labeled or crossed out.
pub fn trial_at(face: Face, block: Str, rock: Rock) -> Trial {
  Trial { cell: cell_of(face.recipe().carving.grid, block), rock, labels: [], crosses: [] }
}

// A ledge of four blocks in two veins, A1 B1 and C1 D1, with only these blocks dated. If they're
// soft and then hard, the blocks fall in winters 1, 2, 4 and 5.
pub fn ledge(rocks: List<Rock>, dated: [Int]) -> Survey {
  carving = Carving.parse("####") else panic("the drawing is a rectangle")
  for seed in 0..100 {
    var rng = random.new(seed)
    veins = Veins.lay(carving, 2, edit rng)
    if veins.blocks(0) != [0, 1] { continue }
    if veins.count() != 2 { continue }

    history = History.of(veins, rocks)
    var survey = Survey.complete(veins, Outlines { first: 3, second: 6 }, history)
    for cell in 0..4 {
      if not dated.has(cell) { survey = survey.without_date(cell) }
    }

    return survey
  }

  panic("no seed lays two veins of two")
}

// Every way to choose a rock for each of `count` veins.
pub fn all_choices(count: Int) -> List<List<Rock>> {
  if count == 0 { return [[]] }
  all_choices(count - 1).flat_map(rocks => Rock.all.map(rock => rocks + [rock]))
}

// Finds the histories that fit the record by trying them all.
pub fn explanations(survey: Survey) -> List<History> {
  all_choices(survey.veins.count())
    .map(rocks => History.of(survey.veins, rocks))
    .filter(history => fits(history, survey))
}

fn fits(history: History, survey: Survey) -> Bool {
  for cell, span in survey.record {
    if not span.has(history.falls[cell]) { return false }
  }

  true
}

// Solves a puzzle by asking about its veins in a random order. Each hint comes with the markings
// that it was given on.
pub fn hints_in_a_game(puzzle: Puzzle, seed: Int) -> List<(Markings, Deduction)> {
  var rng = random.new(seed)
  var labels = copy puzzle.givens, hints = List<(Markings, Deduction)>()
  while attempt_with(copy puzzle, labels).hint(rng.below(labels.size)) is some(hint) {
    hints.push((Markings.without_crosses(labels), hint))
    labels[hint.vein] = hint.rock
  }

  hints
}
