import random
import ./faces { Face }
import ./samples {
  all_choices, attempt_with, cell_of, first_puzzle, right_labels, trial_at, vein_through,
}

// The Child's first five veins, by a block of each. They're medium, soft, soft, hard and hard.
const e1 = vein_through(first_puzzle(:child), "E1")
const i1 = vein_through(first_puzzle(:child), "I1")
const d2 = vein_through(first_puzzle(:child), "D2")
const e2 = vein_through(first_puzzle(:child), "E2")
const c3 = vein_through(first_puzzle(:child), "C3")

fn supposing_e1(rock: Rock) -> Move {
  :suppose(cell_of(Face.child.recipe().carving.grid, "E1"), rock)
}

test "a new attempt has only the givens" {
  attempt = attempt_with(first_puzzle(:child), [])
  expect attempt.markings.labels == first_puzzle(:child).givens
    and attempt.unlabeled() == attempt.to_find()
  expect not attempt.is_solved()
}

test "saved labels come back, but can't change a given" (saved: List<Rock?>) {
  attempt = attempt_with(first_puzzle(:child), saved)
  for vein, given in attempt.puzzle.givens {
    expected: Rock? = if given is none { saved.get(vein) else none } else { given }
    expect attempt.markings.labels[vein] == expected
  }
}

test "hints alone solve every face, even from wrong labels and lucky guesses" {
  face = each(Face.all)
  seed = each(face.first_seed, 1000)
  var rng = random.new(seed)
  puzzle = Puzzle.make(face.recipe(), seed)
  var labels: Labels =
    puzzle.givens.map(_ => if seed == 1000 { Rock.all.get(rng.below(4)) } else { none })
  for _ in 0..labels.size {
    hint = attempt_with(copy puzzle, labels).hint(none) else break
    labels[hint.vein] = hint.rock
  }

  expect attempt_with(puzzle, labels).is_solved()
}

test "a fully labeled face clashes with the record unless it's the answer" {
  puzzle = Puzzle.make(Face.queen.recipe(), each(1, 2))
  for vein, given in puzzle.givens {
    for rock in Rock.all {
      var labels = right_labels(puzzle)
      if given is none { labels[vein] = rock }
      expect (find_clash(puzzle.survey, Markings.without_crosses(labels)) is none)
        == (labels[vein] == puzzle.answer.rocks[vein])
    }
  }
}

// The first winter after which a block that falls then would be at odds with the record, if any.
fn first_at_odds(puzzle: Puzzle, cell: Int, fall: Int) -> Int? {
  span = puzzle.survey.record[cell]
  if span.has(fall) { none } else { min(fall, span.latest) }
}

test "a check of full labels names a block that's the first to go wrong" (face: Face, seed: Int) {
  set_time_limit(120s)
  var rng = random.new(seed)
  puzzle = Puzzle.make(face.recipe(), seed)
  for slip_rate in [0.05, 0.2, 1.0] {
    labels: Labels = puzzle.answer.rocks.map(rock => if rng.chance(slip_rate) {
      Rock.all.get(rng.below(3))
    } else {
      some(rock)
    })

    attempt = attempt_with(copy puzzle, labels)
    guess = History.of(puzzle.survey.veins, attempt.markings.labels.filter_map(it => it))
    odds = List.filled_by(guess.falls.size, cell => first_at_odds(puzzle, cell, guess.falls[cell]))
    named: Int? = if attempt.clash() is some(clash) { odds[clash.steps[0].cell] } else { none }
    expect named == odds.filter_map(it => it).min()
    expect (named is none) == attempt.is_solved()
  }
}

test "saved crosses come back, but not on a given or on the rock of a label" (
  labels: List<Rock?>,
  crosses: List<Rock?>,
) {
  attempt = attempt_with(first_puzzle(:child), labels, crosses: crosses)
  for vein, given in attempt.puzzle.givens {
    saved = crosses.get(vein) else none
    is_kept = given is none and saved != attempt.markings.labels[vein]
    expect attempt.markings.crosses[vein] == (if is_kept { saved } else { none })
  }
}

test "a second cross labels the vein with the third rock, and the first stays underneath" {
  [first, second, third] =
    each(all_choices(3).filter(it => Set.of(it).size == 3)) else panic("there are three rocks")
  var attempt = attempt_with(first_puzzle(:child), [])
  attempt.play(:cross(e1, first))
  expect attempt.cross(e1) == first
    and attempt.markings.labels == first_puzzle(:child).givens
    and attempt.is_marked_now()
  attempt.play(:cross(e1, second))
  expect attempt.markings.labels[e1] == third and attempt.cross(e1) is none
  expect not attempt.allows(:cross(e1, first))
  attempt.play(:label(e1, none))
  expect attempt.cross(e1) == first

  // Either of these takes the cross off.
  attempt.play(each(Move.cross(e1, first), Move.label(e1, first)))
  attempt.play(:label(e1, none))
  expect attempt.cross(e1) is none and not attempt.is_marked_now()
}

test "a hint argues as if there were no crosses, and puts a wrong one first" {
  // The first hint is about C3.
  puzzle = first_puzzle(:child)
  plain = attempt_with(copy puzzle, [])
  var attempt = copy plain
  attempt.play(:cross(e1, :hard))
  expect attempt.hint(none) == plain.hint(none) and plain.hint(none)?.vein != d2

  attempt.play(:cross(d2, :soft))
  expect attempt.hint(e1) == plain.hint(d2) and plain.hint(d2)?.vein == d2
  attempt.play(:label(d2, :soft))
  expect attempt.hint(e1)?.vein != d2
}

// One vein in a plain model of rules 6, 9 and 10.
data Note { label: Rock?, cross: Rock? }

fn Note.crossing(self, rock: Rock) -> Note {
  if @label is not none { return self }
  first = @cross else return Note { label: none, cross: rock }
  left = Rock.all.filter(it => it != first and it != rock)
  if left.size == 1 {
    Note { label: left[0], cross: first }
  } else {
    Note { label: none, cross: none }
  }
}

data Model { notes: List<Note>, trial: (Int, Rock, List<Note>)? }

fn Model.play(edit self, puzzle: Puzzle, move: Move) {
  supposed = @trial.map(it => it.0)
  match move {
    :label(vein, _) | :cross(vein, _) if supposed == vein or puzzle.givens[vein] is not none => {}
    :label(vein, rock) => {
      cross = @notes[vein].cross
      @notes[vein] = Note { label: rock, cross: if cross == rock { none } else { cross } }
    }
    :cross(vein, rock) => @notes[vein] = @notes[vein].crossing(rock)
    :suppose(cell, rock) => {
      vein = puzzle.survey.veins.at(cell) else return
      if supposed is not none or @notes[vein].label is not none or @notes[vein].cross == rock {
        return
      }

      @trial = (vein, rock, @notes)
      @notes[vein].label = rock
    }
    :end_trial(ending) => {
      (vein, rock, before) = @trial.take() else return
      if ending != :keep { @notes = before }
      if ending == :rule_out { @notes[vein] = @notes[vein].crossing(rock) }
    }
  }
}

// Each move is on one of a few veins, so that they run into one another. The last is given.
fn random_move(puzzle: Puzzle, edit rng: random.Rng) -> Move {
  vein = [e1, i1, d2, puzzle.givens.size - 1][rng.below(4)]
  rock = Rock.all[rng.below(3)]
  match rng.below(7) {
    0 => :label(vein, rock)
    1 | 2 => :label(vein, none)
    3 | 4 => :cross(vein, rock)
    5 => :suppose(puzzle.survey.veins.blocks(vein)[0], rock)
    else => :end_trial(Ending.all[rng.below(3)])
  }
}

test "any run of moves matches a plain model, and can be resumed after each" (seed: Int) {
  set_time_limit(120s)
  var rng = random.new(seed)
  puzzle = first_puzzle(:child)
  var attempt = attempt_with(copy puzzle, [])
  var model = Model { notes: puzzle.givens.map(label => Note { label, cross: none }), trial: none }
  for _ in 0..60 {
    move = random_move(puzzle, edit rng)
    attempt.play(move)
    model.play(puzzle, move)
    expect attempt.markings.labels == model.notes.map(it => it.label)
    expect attempt.markings.crosses == model.notes.map(it => it.cross)
    expect attempt.supposed_vein() == model.trial.map(it => it.0)

    work = attempt.work()
    attempt = Attempt.resume(copy puzzle, work)
    expect attempt.work() == work
  }
}

test "solving the face ends a trial for good, by a label, a cross, a supposition or ruling one out" {
  puzzle = first_puzzle(:child)
  labels = right_labels(puzzle, left_out: ["E1", "I1"])
  var attempt = attempt_with(puzzle, labels)
  moves: List<Move> = match each(0..4) {
    0 => [supposing_e1(:medium), :label(i1, :soft)]
    1 => [supposing_e1(:medium), :cross(i1, :hard), :cross(i1, :medium)]
    2 => [:label(i1, :soft), supposing_e1(:medium)]
    else => [:label(i1, :soft), :cross(e1, :soft), supposing_e1(:hard), :end_trial(:rule_out)]
  }

  for move in moves { attempt.play(move) }
  expect attempt.is_solved() and attempt.trial is none
  attempt.play(each(Move.end_trial(:drop), Move.label(e1, none)))
  expect attempt.is_solved()
}

test "a vein is provisional just while it shows something else than before the trial" {
  var attempt =
    attempt_with(first_puzzle(:child), [none, :soft, :hard], crosses: [none, none, none, :soft])
  attempt.play(supposing_e1(:soft))
  attempt.play(:label(i1, none))
  attempt.play(:cross(c3, :hard))
  expect [e1, i1, d2, e2, c3].filter(vein => attempt.is_provisional(vein)) == [e1, i1, c3]

  // This leaves I1's vein with its old label, over a new cross.
  for move in [Move.cross(i1, :hard), Move.cross(i1, :medium), Move.cross(c3, :hard)] {
    attempt.play(move)
  }

  expect [e1, i1, d2, e2, c3].filter(vein => attempt.is_provisional(vein)) == [e1]
}

test "a saved trial that couldn't have come about is kept" {
  sound = trial_at(:child, "E1", :soft)
  expect attempt_with(first_puzzle(:child), [:soft], trial: sound).supposed_vein() == e1

  damaged = each(
    Trial { ..sound, cell: -1 },
    Trial { ..sound, cell: 0 },
    Trial { ..sound, cell: 9999 },
    Trial { ..sound, rock: :hard },
    Trial { ..sound, labels: [:medium] },
    Trial { ..sound, crosses: [:soft] },
  )

  attempt = attempt_with(first_puzzle(:child), [:soft], trial: damaged)
  expect attempt.trial is none and attempt.markings.labels[e1] == :soft
}
