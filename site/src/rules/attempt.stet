// A player's labels and crosses on a puzzle.
import json { Json }
import ./argument { Argument, Premises, find_clash }
import ./deduction { Deduction, Inquiry, is_forced }
import ./estimate { Crosses, Estimate, Labels, agrees, avoids, cross_on }
import ./puzzle { Puzzle }
import ./survey { History }
import ./weather { Rock }

part moves
part proofs/attempt

// The `rock` that's supposed of this cell's vein, and the labels and crosses from just before.
pub data Trial { cell: Int, rock: Rock, labels: Labels, crosses: Crosses }

pub Trial is Json

// `crosses` includes those that are hidden under a label.
pub type Attempt {
  pub readonly puzzle: Puzzle,
  pub readonly labels: Labels,
  pub readonly crosses: Crosses,
  pub readonly trial: Trial?,
}
  claim are_in_order(@puzzle.givens, @labels, @crosses)
  claim if @trial is some(trial) { are_in_order(@puzzle.givens, trial.labels, trial.crosses) }
  // The supposed vein was unlabeled, and it keeps a rock that wasn't crossed out.
  claim if @trial is some(trial) {
    vein_at(@puzzle, trial.cell) is some(vein)
      and trial.labels[vein] is none
      and trial.crosses[vein] != trial.rock
      and @labels[vein] == trial.rock
  }
  // A solved face has no trial.
  claim @trial is none or any vein, rock in @puzzle.answer.rocks { @labels[vein] != rock }

// A given vein has its given rock and no cross, and no vein is labeled with its crossed-out rock.
spec fn are_in_order(givens: [Rock?], labels: [Rock?], crosses: [Rock?]) -> Bool {
  labels.size == givens.size == crosses.size and every vein, given in givens {
    (given is none or (labels[vein] == given and crosses[vein] is none))
      and (crosses[vein] is none or crosses[vein] != labels[vein])
  }
}

fn vein_at(puzzle: Puzzle, cell: Int) -> Int? {
  if 0 <= cell < puzzle.survey.record.size { puzzle.survey.veins.at(cell) } else { none }
}

// What was saved may be missing, or may have been changed by hand.
pub fn Attempt.resume(
  take puzzle: Puzzle,
  saved: [Rock?],
  crosses: [Rock?] = [],
  trial: Trial? = none,
) -> Attempt {
  (labels, kept) = put_in_order(puzzle.givens, saved, crosses)
  var attempt = Attempt { puzzle, labels, crosses: kept, trial: none }
  if trial is some(open) { attempt.reopen(open) }
  attempt
}

fn put_in_order(givens: [Rock?], labels: [Rock?], crosses: [Rock?]) -> (Labels, Crosses) {
  claim are_in_order(givens, result.0, result.1)

  fitted = List.filled_by(givens.size, vein => {
    if givens[vein] is none and vein < labels.size { labels[vein] } else { givens[vein] }
  })

  kept = List.filled_by(givens.size, vein => {
    cross = cross_on(crosses, vein)
    if givens[vein] is none and fitted[vein] != cross { cross } else { none }
  })

  (fitted, kept)
}

// A saved trial that couldn't have come about is taken to have been kept.
fn Attempt.reopen(edit self, saved: Trial) {
  vein = vein_at(@puzzle, saved.cell) else return
  (labels, crosses) = put_in_order(@puzzle.givens, saved.labels, saved.crosses)
  could_suppose = labels[vein] is none and crosses[vein] != saved.rock
  if could_suppose and @labels[vein] == saved.rock and not @is_solved() {
    @trial = Trial { ..saved, labels, crosses }
  }
}

// All that the player has put down, which is what's saved and what Undo brings back.
pub data Work { labels: Labels, crosses: Crosses, trial: Trial? = none }

pub fn Attempt.work(self) -> Work { Work { labels: @labels, crosses: @crosses, trial: @trial } }

pub fn Attempt.is_given(self, vein: Int) -> Bool { @puzzle.givens[vein] is not none }

pub fn Attempt.to_find(self) -> Int { @puzzle.givens.count(given => given is none) }
pub fn Attempt.unlabeled(self) -> Int { @labels.count(label => label is none) }

// The rock that's crossed out on a vein, unless a label hides it.
pub fn Attempt.cross(self, vein: Int) -> Rock? {
  if @labels[vein] is none { @crosses[vein] } else { none }
}

pub fn Attempt.shows_a_cross(self) -> Bool {
  for vein in 0..@labels.size {
    if @cross(vein) is not none { return true }
  }

  false
}

pub fn Attempt.supposed_vein(self) -> Int? { vein_at(@puzzle, try @trial?.cell) }

// Whether a vein shows another label or cross than it did before the trial.
pub fn Attempt.is_provisional(self, vein: Int) -> Bool {
  before = @trial else return false
  @labels[vein] != before.labels[vein]
    or (@labels[vein] is none and @crosses[vein] != before.crosses[vein])
}

// Whether the player has labeled or crossed out anything.
pub fn Attempt.is_begun(self) -> Bool {
  claim result == any vein, label in @labels {
    (label is not none and not @is_given(vein)) or @crosses[vein] is not none
  }

  @labels != @puzzle.givens or @shows_a_cross()
}

pub fn Attempt.is_right(self, vein: Int) -> Bool {
  require 0 <= vein < @labels.size

  @labels[vein] == @puzzle.answer.rocks[vein]
}

// Whether the vein has a wrong label, or else has its true rock crossed out.
fn Attempt.is_mistaken(self, vein: Int) -> Bool {
  require 0 <= vein < @labels.size

  spec rock = @puzzle.answer.rocks[vein]
  claim result == ((@labels[vein] else rock) != rock or @cross(vein) == rock)

  if @labels[vein] is none {
    @crosses[vein] == @puzzle.answer.rocks[vein]
  } else {
    not @is_right(vein)
  }
}

pub fn Attempt.is_solved(self) -> Bool {
  claim result == every vein, rock in @puzzle.answer.rocks { @labels[vein] == rock }

  for vein in 0..@labels.size {
    if not @is_right(vein) { return false }
  }

  true
}

// The labels with the wrong ones taken off.
pub fn Attempt.trusted(self) -> Labels {
  claim agrees(@puzzle.answer, result)
  claim every vein, label in result { label is none or label == @labels[vein] }
  claim every vein, label in result { (label is not none) == @is_right(vein) }

  List.filled_by(@labels.size, vein => if @is_right(vein) { @labels[vein] } else { none })
}

pub fn Attempt.mistakes(self) -> Int { @trusted().count(label => label is none) - @unlabeled() }

// Checks the labels and crosses against the record.
pub fn Attempt.clash(self) -> Argument? {
  claim never panics except ["deep recursion"]
  claim terminates

  // A player who's right so far is never told otherwise.
  claim if agrees(@puzzle.answer, @labels) and avoids(@puzzle.answer, @crosses) { result is none }

  // A player who has labeled every vein, and is wrong, is always shown where.
  claim if @unlabeled() == 0 and not @is_solved() { result is not none } by {
    guess = History.of(@puzzle.survey.veins, @labels.map(label => label else Rock.soft))
    prove agrees(guess, @labels) and agrees(guess, @puzzle.givens)
    prove not guess.explains(@puzzle.survey)
  }

  // What's shown follows from the player's own labels and crosses, and is at odds with the record.
  claim if result is some(clash) {
    Premises.of(
      @puzzle.survey,
      @labels,
      Estimate.of(@puzzle.survey, @labels, crosses: @crosses),
      clash.pace,
      crosses: @crosses,
    ).are_refuted_by(clash.steps, none)
  }

  find_clash(@puzzle.survey, @labels, crosses: @crosses)
}

fn Attempt.inquiry(self) -> Inquiry {
  // A hint argues from nothing that the player doesn't have.
  claim result.survey == @puzzle.survey and result.known == @trusted()

  Inquiry(@puzzle.survey, @trusted(), @puzzle.reach)
}

// Finds a vein that the record forces. A wrong label or cross comes first, then the vein that the
// player is looking at, and then the one with the plainest argument.
pub fn Attempt.hint(self, looking_at: Int?) -> Deduction? {
  claim never panics except ["deep recursion"]
  claim terminates
  claim (result is none) == @is_solved()
  claim if result is some(hint) { @is_sound(hint) and @inquiry().bears_out(hint) }
  claim if result is some(hint) { @puzzle.survey.veins.at(hint.first_block()) == hint.vein }

  // A mistake comes first, if any can be argued yet.
  claim every vein in 0..@labels.size {
    if @is_mistaken(vein) and @inquiry().settles(vein) {
      result is some(hint) and @is_mistaken(hint.vein)
    }
  }

  // Its steps take their limits from the same estimate that "Why?" argues for.
  claim if result is some(hint) {
    every refutation in hint.refutations {
      Premises.of(
        @puzzle.survey,
        @trusted().with_item_at(hint.vein, some(refutation.rock)),
        Estimate.of(@puzzle.survey, @trusted()),
        refutation.argument.pace,
      ).are_refuted_by(refutation.argument.steps, none)
    }
  }

  inquiry = @inquiry()
  var hints = List<Deduction>()
  for vein in 0..@labels.size {
    invariant every hint in hints { @is_sound(hint) and inquiry.bears_out(hint) }
    invariant every passed in 0..vein {
      @is_right(passed) or not inquiry.settles(passed) or any hint in hints { hint.vein == passed }
    }

    if not @is_right(vein) and inquiry.deduce(vein) is some(hint) { hints.push(hint) }
  }

  // Ranking a hint looks up its blocks' dates, so each has to be on the face.
  prove every hint in hints {
    every refutation in hint.refutations {
      every step in refutation.argument.steps { 0 <= step.cell < @puzzle.survey.record.size }
    }
  }

  hints.min_by(
    hint => (not @is_mistaken(hint.vein), looking_at != hint.vein, hint.difficulty(@puzzle.survey))
  )
}

// A hint is forced by the record and the right labels. It never misleads, and always helps.
spec fn Attempt.is_sound(self, hint: Deduction) -> Bool {
  is_forced(@puzzle.survey, @trusted(), hint.vein, hint.rock)
    and hint.rock == @puzzle.answer.rocks[hint.vein]
    and @labels[hint.vein] != hint.rock
}
