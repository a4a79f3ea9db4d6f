import random
import ./faces { Face }
import ./samples { all_choices }

fn child() -> Puzzle { Puzzle.make(Face.child.recipe(), Face.child.first_seed) }

test "a new attempt has only the givens" {
  attempt = Attempt.resume(child(), [])
  expect attempt.labels == child().givens and attempt.unlabeled() == attempt.to_find()
  expect not attempt.is_solved()
}

test "saved labels come back, but can't change a given" (saved: List<Rock?>) {
  attempt = Attempt.resume(child(), saved)
  for vein, given in attempt.puzzle.givens {
    expected: Rock? = if given is none { saved.get(vein) else none } else { given }
    expect attempt.labels[vein] == expected
  }
}

test "hints alone solve every face, even from wrong labels and lucky guesses" {
  face = each(Face.all)
  seed = each(face.first_seed, 1000)
  var rng = random.new(seed)
  puzzle = Puzzle.make(face.recipe(), seed)
  var labels: Labels =
    puzzle.givens.map(_ => if seed == 1000 { Rock.all.get(rng.below(4)) } else { none })
  for _ in 0..labels.size {
    hint = Attempt.resume(copy puzzle, labels).hint(none) else break
    labels[hint.vein] = hint.rock
  }

  expect Attempt.resume(puzzle, labels).is_solved()
}

test "a fully labeled face clashes with the record unless it's the answer" {
  puzzle = Puzzle.make(Face.queen.recipe(), each(1, 2))
  for vein, given in puzzle.givens {
    for rock in Rock.all {
      var labels: Labels = puzzle.answer.rocks.map(it => some(it))
      if given is none { labels[vein] = rock }
      expect (find_clash(puzzle.survey, labels) is none)
        == (labels[vein] == puzzle.answer.rocks[vein])
    }
  }
}

// The first winter after which a block that falls then would be at odds with the record, if any.
fn first_at_odds(puzzle: Puzzle, cell: Int, fall: Int) -> Int? {
  span = puzzle.survey.record[cell]
  if span.has(fall) { none } else { min(fall, span.latest) }
}

test "a check of full labels names a block that's the first to go wrong" (face: Face, seed: Int) {
  set_time_limit(120s)
  var rng = random.new(seed)
  puzzle = Puzzle.make(face.recipe(), seed)
  for slip_rate in [0.05, 0.2, 1.0] {
    labels: Labels = puzzle.answer.rocks.map(rock => if rng.chance(slip_rate) {
      Rock.all.get(rng.below(3))
    } else {
      some(rock)
    })

    attempt = Attempt.resume(copy puzzle, labels)
    guess = History.of(puzzle.survey.veins, attempt.labels.filter_map(it => it))
    odds = List.filled_by(guess.falls.size, cell => first_at_odds(puzzle, cell, guess.falls[cell]))
    named: Int? = if attempt.clash() is some(clash) { odds[clash.steps[0].cell] } else { none }
    expect named == odds.filter_map(it => it).min()
    expect (named is none) == attempt.is_solved()
  }
}

test "saved crosses come back, but not on a given or on the rock of a label" (
  labels: List<Rock?>,
  crosses: List<Rock?>,
) {
  attempt = Attempt.resume(child(), labels, crosses: crosses)
  for vein, given in attempt.puzzle.givens {
    saved = crosses.get(vein) else none
    is_kept = given is none and saved != attempt.labels[vein]
    expect attempt.crosses[vein] == (if is_kept { saved } else { none })
  }
}

test "a second cross labels the vein with the third rock, and the first stays underneath" {
  [first, second, third] =
    each(all_choices(3).filter(it => Set.of(it).size == 3)) else panic("there are three rocks")
  var attempt = Attempt.resume(child(), [])
  attempt.play(:cross(0, first))
  expect attempt.cross(0) == first and attempt.labels == child().givens and attempt.is_begun()
  attempt.play(:cross(0, second))
  expect attempt.labels[0] == third and attempt.cross(0) is none
  expect not attempt.allows(:cross(0, first))
  attempt.play(:label(0, none))
  expect attempt.cross(0) == first

  // Either of these takes the cross off.
  attempt.play(each(Move.cross(0, first), Move.label(0, first)))
  attempt.play(:label(0, none))
  expect attempt.cross(0) is none and not attempt.is_begun()
}

test "a hint argues as if there were no crosses, and puts a wrong one first" {
  // The first hint is about C3. E1's vein is medium, and D2's is soft.
  puzzle = child()
  (e1, d2) = (0, puzzle.survey.veins.at(12) else panic("D2 is a block"))
  plain = Attempt.resume(copy puzzle, [])
  var attempt = copy plain
  attempt.play(:cross(e1, :hard))
  expect attempt.hint(none) == plain.hint(none) and plain.hint(none)?.vein != d2

  attempt.play(:cross(d2, :soft))
  expect attempt.hint(e1) == plain.hint(d2) and plain.hint(d2)?.vein == d2
  attempt.play(:label(d2, :soft))
  expect attempt.hint(e1)?.vein != d2
}
