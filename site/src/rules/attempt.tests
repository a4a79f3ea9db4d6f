import ./faces { Face }

fn child() -> Puzzle { Puzzle.make(Face.child.recipe(), Face.child.first_seed) }

test "a new attempt has only the givens" {
  attempt = Attempt.resume(child(), [])
  expect attempt.labels == child().givens and attempt.unlabeled() == attempt.to_find()
  expect not attempt.is_solved()
}

test "saved labels come back, but can't change a given" (saved: List<Rock?>) {
  attempt = Attempt.resume(child(), saved)
  for vein, given in attempt.puzzle.givens {
    expected: Rock? = if given is none { saved.get(vein) else none } else { given }
    expect attempt.labels[vein] == expected
  }
}
