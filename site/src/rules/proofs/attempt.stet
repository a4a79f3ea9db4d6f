part of attempt

// Rule 8: while the labels and crosses that show are right, so is all that follows from them.
pub proof fn right_work_never_misleads(attempt: Attempt, cell: Int) {
  spec survey = attempt.puzzle.survey
  spec answer = attempt.puzzle.answer

  require 0 <= cell < survey.record.size
  require every vein, rock in answer.rocks {
    (attempt.markings.labels[vein] else rock) == rock and attempt.cross(vein) != rock
  }

  spec estimate = Estimate.of(survey, attempt.markings)
  spec penciled = estimate.penciled_date(survey, attempt.markings.labels, cell)
  claim estimate.span(cell).has(answer.falls[cell])
  claim penciled is none or penciled == answer.falls[cell]
  claim attempt.clash() is none
}

// The page resumes what it has saved after every move, and so do a reload, another tab and Undo.
spec fn Attempt.resumed(self) -> Attempt { Attempt.resume(@puzzle, @work()) }

// Resuming loses nothing.
pub proof fn work_comes_back(attempt: Attempt) { claim attempt.resumed().work() == attempt.work() }

spec fn Attempt.after(self, move: Move) -> Attempt {
  var next = self
  next.play(move)
  next.resumed()
}

spec fn Attempt.after_all(self, moves: [Move]) -> Attempt {
  decreases moves.size

  first = moves.first() else return self
  @after(first).after_all(moves[1..])
}

// Rule 10: whatever is done in a trial, short of ending it or solving the face, dropping it gives
// back exactly the labels and crosses from before.
pub proof fn dropping_gives_back(start: Attempt, cell: Int, rock: Rock, moves: [Move]) {
  require start.allows(:suppose(cell, rock)) and every move in moves { move is not :end_trial(_) }

  spec during = start.after(:suppose(cell, rock)).after_all(moves)
  claim during.is_solved() or during.after(:end_trial(:drop)).work() == start.work()

  trial_lasts(start.after(:suppose(cell, rock)), moves)
}

proof fn trial_lasts(attempt: Attempt, moves: [Move]) {
  require attempt.trial is not none or attempt.is_solved()
  require every move in moves { move is not :end_trial(_) }
  decreases moves.size

  spec later = attempt.after_all(moves)
  claim later.is_solved() or (not attempt.is_solved() and later.trial == attempt.trial)

  if moves.size > 0 { trial_lasts(attempt.after(moves[0]), moves[1..]) }
}
