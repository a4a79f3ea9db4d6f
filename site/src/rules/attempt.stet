// A player's labels and crosses on a puzzle.
import json { Json }
import ./argument { Argument, Premises, find_clash }
import ./deduction { Deduction, Inquiry, is_forced }
import ./estimate { Estimate }
import ./markings { Crosses, Labels, Markings, agrees }
import ./puzzle { Puzzle }
import ./survey { History }
import ./weather { Rock }

part moves
part proofs/attempt

// The `rock` that's supposed of this cell's vein, and the labels and crosses from just before.
// Those are two fields because that's how they're saved.
pub data Trial { cell: Int, rock: Rock, labels: Labels, crosses: Crosses }

pub Trial is Json

fn Trial.new(cell: Int, rock: Rock, before: Markings) -> Trial {
  Trial { cell, rock, labels: before.labels, crosses: before.crosses }
}

fn Trial.before(self) -> Markings { Markings { labels: @labels, crosses: @crosses } }

// The crosses include those that are hidden under a label.
pub type Attempt {
  pub readonly puzzle: Puzzle,
  pub readonly markings: Markings,
  pub readonly trial: Trial?,
}
  claim are_in_order(@puzzle.givens, @markings)
  claim if @trial is some(trial) { are_in_order(@puzzle.givens, trial.before()) }
  // The supposed vein was unlabeled, and it keeps a rock that wasn't crossed out.
  claim if @trial is some(trial) {
    vein_at(@puzzle, trial.cell) is some(vein)
      and trial.labels[vein] is none
      and trial.crosses[vein] != trial.rock
      and @markings.labels[vein] == trial.rock
  }
  // A solved face has no trial.
  claim @trial is none or any vein, rock in @puzzle.answer.rocks { @markings.labels[vein] != rock }

// A given vein has its given rock and no cross, and no vein is labeled with its crossed-out rock.
spec fn are_in_order(givens: [Rock?], markings: Markings) -> Bool {
  Markings { labels, crosses } = markings
  labels.size == givens.size == crosses.size and every vein, given in givens {
    (given is none or (labels[vein] == given and crosses[vein] is none))
      and (crosses[vein] is none or crosses[vein] != labels[vein])
  }
}

fn vein_at(puzzle: Puzzle, cell: Int) -> Int? {
  if 0 <= cell < puzzle.survey.record.size { puzzle.survey.veins.at(cell) } else { none }
}

// What was saved may be missing, or may have been changed by hand.
pub fn Attempt.resume(take puzzle: Puzzle, work: Work) -> Attempt {
  markings = put_in_order(puzzle.givens, work.markings)
  var attempt = Attempt { puzzle, markings, trial: none }
  if work.trial is some(open) { attempt.reopen(open) }
  attempt
}

fn put_in_order(givens: [Rock?], saved: Markings) -> Markings {
  claim are_in_order(givens, result)

  labels = List.filled_by(givens.size, vein => {
    if givens[vein] is none and vein < saved.labels.size {
      saved.labels[vein]
    } else {
      givens[vein]
    }
  })

  crosses = List.filled_by(givens.size, vein => {
    cross = saved.cross_on(vein)
    if givens[vein] is none and labels[vein] != cross { cross } else { none }
  })

  Markings { labels, crosses }
}

// A saved trial that couldn't have come about is taken to have been kept.
fn Attempt.reopen(edit self, saved: Trial) {
  vein = vein_at(@puzzle, saved.cell) else return
  before = put_in_order(@puzzle.givens, saved.before())
  could_suppose = before.labels[vein] is none and before.crosses[vein] != saved.rock
  if could_suppose and @markings.labels[vein] == saved.rock and not @is_solved() {
    @trial = Trial(saved.cell, saved.rock, before)
  }
}

// All that the player has put down, which is what's saved and what Undo brings back.
pub data Work { markings: Markings, trial: Trial? }

pub fn Attempt.work(self) -> Work { Work { markings: @markings, trial: @trial } }

pub fn Attempt.is_given(self, vein: Int) -> Bool { @puzzle.givens[vein] is not none }

pub fn Attempt.to_find(self) -> Int { @puzzle.givens.count(given => given is none) }
pub fn Attempt.unlabeled(self) -> Int { @markings.labels.count(label => label is none) }

// The rock that's crossed out on a vein, unless a label hides it.
pub fn Attempt.cross(self, vein: Int) -> Rock? {
  if @markings.labels[vein] is none { @markings.crosses[vein] } else { none }
}

pub fn Attempt.shows_a_cross(self) -> Bool {
  for vein in 0..@markings.labels.size {
    if @cross(vein) is not none { return true }
  }

  false
}

pub fn Attempt.supposed_vein(self) -> Int? { vein_at(@puzzle, try @trial?.cell) }

// Whether a vein shows another label or cross than it did before the trial.
pub fn Attempt.is_provisional(self, vein: Int) -> Bool {
  before = @trial else return false
  @markings.labels[vein] != before.labels[vein]
    or (@markings.labels[vein] is none and @markings.crosses[vein] != before.crosses[vein])
}

// Whether any label or cross of the player's is on the face, to be checked or erased. A face can be
// Begun without one (see `Progress.was_ever_marked`).
pub fn Attempt.is_marked_now(self) -> Bool {
  claim result == any vein, label in @markings.labels {
    (label is not none and not @is_given(vein)) or @markings.crosses[vein] is not none
  }

  @markings.labels != @puzzle.givens or @shows_a_cross()
}

pub fn Attempt.is_right(self, vein: Int) -> Bool {
  require 0 <= vein < @markings.labels.size

  @markings.labels[vein] == @puzzle.answer.rocks[vein]
}

// Whether the vein has a wrong label, or else has its true rock crossed out.
fn Attempt.is_mistaken(self, vein: Int) -> Bool {
  require 0 <= vein < @markings.labels.size

  spec rock = @puzzle.answer.rocks[vein]
  claim result == ((@markings.labels[vein] else rock) != rock or @cross(vein) == rock)

  if @markings.labels[vein] is none {
    @markings.crosses[vein] == @puzzle.answer.rocks[vein]
  } else {
    not @is_right(vein)
  }
}

pub fn Attempt.is_solved(self) -> Bool {
  claim result == every vein, rock in @puzzle.answer.rocks { @markings.labels[vein] == rock }

  for vein in 0..@markings.labels.size {
    if not @is_right(vein) { return false }
  }

  true
}

// The labels with the wrong ones taken off.
pub fn Attempt.trusted(self) -> Labels {
  claim agrees(@puzzle.answer, result)
  claim every vein, label in result { label is none or label == @markings.labels[vein] }
  claim every vein, label in result { (label is not none) == @is_right(vein) }

  labels = @markings.labels
  List.filled_by(labels.size, vein => if @is_right(vein) { labels[vein] } else { none })
}

// A hint sets aside the wrong labels and all the crosses.
pub fn Attempt.markings_for_hints(self) -> Markings {
  claim result.labels == @trusted() and result.crosses.is_empty()

  Markings.without_crosses(@trusted())
}

pub fn Attempt.mistakes(self) -> Int { @trusted().count(label => label is none) - @unlabeled() }

// Checks the labels and crosses against the record.
pub fn Attempt.clash(self) -> Argument? {
  claim never panics except ["deep recursion"]
  claim terminates

  // A player who's right so far is never told otherwise.
  claim if @markings.are_true_of(@puzzle.answer) { result is none }

  // A player who has labeled every vein, and is wrong, is always shown where.
  claim if @unlabeled() == 0 and not @is_solved() { result is not none } by {
    guess = History.of(@puzzle.survey.veins, @markings.labels.map(label => label else Rock.soft))
    prove agrees(guess, @markings.labels) and agrees(guess, @puzzle.givens)
    prove not guess.explains(@puzzle.survey)
  }

  // What's shown follows from the player's own labels and crosses, and is at odds with the record.
  claim if result is some(clash) {
    Premises.of(@puzzle.survey, @markings, Estimate.of(@puzzle.survey, @markings), clash.pace)
      .are_refuted_by(clash.steps, none)
  }

  find_clash(@puzzle.survey, @markings)
}

fn Attempt.inquiry(self) -> Inquiry {
  // A hint argues from nothing that the player doesn't have.
  claim result.survey == @puzzle.survey and result.known == @trusted()

  Inquiry(@puzzle.survey, @trusted(), @puzzle.reach)
}

// Finds a vein that the record forces. A wrong label or cross comes first, then the vein that the
// player is looking at, and then the one with the plainest argument.
pub fn Attempt.hint(self, looking_at: Int?) -> Deduction? {
  claim never panics except ["deep recursion"]
  claim terminates
  claim (result is none) == @is_solved()
  claim if result is some(hint) { @is_sound(hint) and @inquiry().bears_out(hint) }
  claim if result is some(hint) { @puzzle.survey.veins.at(hint.first_block()) == hint.vein }

  // A mistake comes first, if any can be argued yet.
  claim every vein in 0..@markings.labels.size {
    if @is_mistaken(vein) and @inquiry().settles(vein) {
      result is some(hint) and @is_mistaken(hint.vein)
    }
  }

  // Its steps take their limits from the same estimate that "Why?" argues for.
  claim if result is some(hint) {
    every refutation in hint.refutations {
      Premises.of(
        @puzzle.survey,
        Markings.without_crosses(@trusted().with_item_at(hint.vein, some(refutation.rock))),
        Estimate.of(@puzzle.survey, @markings_for_hints()),
        refutation.argument.pace,
      ).are_refuted_by(refutation.argument.steps, none)
    }
  }

  inquiry = @inquiry()
  var hints = List<Deduction>()
  for vein in 0..@markings.labels.size {
    invariant every hint in hints { @is_sound(hint) and inquiry.bears_out(hint) }
    invariant every passed in 0..vein {
      @is_right(passed) or not inquiry.settles(passed) or any hint in hints { hint.vein == passed }
    }

    if not @is_right(vein) and inquiry.deduce(vein) is some(hint) { hints.push(hint) }
  }

  // Ranking a hint looks up its blocks' dates, so each has to be on the face.
  prove every hint in hints {
    every refutation in hint.refutations {
      every step in refutation.argument.steps { 0 <= step.cell < @puzzle.survey.record.size }
    }
  }

  hints.min_by(
    hint => (not @is_mistaken(hint.vein), looking_at != hint.vein, hint.difficulty(@puzzle.survey))
  )
}

// A hint is forced by the record and the right labels. It never misleads, and always helps.
spec fn Attempt.is_sound(self, hint: Deduction) -> Bool {
  is_forced(@puzzle.survey, @trusted(), hint.vein, hint.rock)
    and hint.rock == @puzzle.answer.rocks[hint.vein]
    and @markings.labels[hint.vein] != hint.rock
}
