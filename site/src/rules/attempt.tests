import random
import ./argument { find_clash }
import ./faces { Face }

fn child() -> Puzzle { Puzzle.make(Face.child.recipe(), Face.child.first_seed) }

test "a new attempt has only the givens" {
  attempt = Attempt.resume(child(), [])
  expect attempt.labels == child().givens and attempt.unlabeled() == attempt.to_find()
  expect not attempt.is_solved()
}

test "saved labels come back, but can't change a given" (saved: List<Rock?>) {
  attempt = Attempt.resume(child(), saved)
  for vein, given in attempt.puzzle.givens {
    expected: Rock? = if given is none { saved.get(vein) else none } else { given }
    expect attempt.labels[vein] == expected
  }
}

test "hints alone solve every face, even from wrong labels and lucky guesses" {
  face = each(Face.all)
  seed = each(face.first_seed, 1000)
  var rng = random.new(seed)
  puzzle = Puzzle.make(face.recipe(), seed)
  var labels: Labels =
    puzzle.givens.map(_ => if seed == 1000 { Rock.all.get(rng.below(4)) } else { none })
  for _ in 0..labels.size {
    hint = Attempt.resume(copy puzzle, labels).hint(none) else break
    labels[hint.vein] = hint.rock
  }

  expect Attempt.resume(puzzle, labels).is_solved()
}

test "a fully labeled face clashes with the record unless it's the answer" {
  puzzle = Puzzle.make(Face.queen.recipe(), each(1, 2))
  for vein, given in puzzle.givens {
    for rock in Rock.all {
      var labels: Labels = puzzle.answer.rocks.map(it => some(it))
      if given is none { labels[vein] = rock }
      expect (find_clash(puzzle.survey, labels) is none)
        == (labels[vein] == puzzle.answer.rocks[vein])
    }
  }
}
