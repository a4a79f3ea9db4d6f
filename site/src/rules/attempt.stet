// A player's labels and crosses on a puzzle.
import ./argument { Argument, Premises, find_clash }
import ./deduction { Deduction, Inquiry, is_forced }
import ./estimate { Crosses, Estimate, Labels, agrees, avoids, cross_on }
import ./puzzle { Puzzle }
import ./survey { History }
import ./weather { Rock }

part moves

// `crosses` includes those that are hidden under a label.
pub type Attempt {
  pub readonly puzzle: Puzzle,
  pub readonly labels: Labels,
  pub readonly crosses: Crosses,
}
  claim @labels.size == @puzzle.givens.size == @crosses.size
  // A given vein always has its given rock.
  claim every vein, given in @puzzle.givens { given is none or @labels[vein] == given }
  // It has no cross, and no vein is labeled with the rock that's crossed out on it.
  claim every vein, cross in @crosses {
    cross is none or (@puzzle.givens[vein] is none and @labels[vein] != cross)
  }

// What was saved may be missing, or may have been changed by hand.
pub fn Attempt.resume(take puzzle: Puzzle, saved: [Rock?], crosses: [Rock?] = []) -> Attempt {
  labels = List.filled_by(puzzle.givens.size, vein => {
    if puzzle.givens[vein] is none and vein < saved.size {
      saved[vein]
    } else {
      puzzle.givens[vein]
    }
  })

  kept = List.filled_by(labels.size, vein => {
    cross = cross_on(crosses, vein)
    if puzzle.givens[vein] is none and labels[vein] != cross { cross } else { none }
  })

  Attempt { puzzle, labels, crosses: kept }
}

// All that the player has put down, which is what's saved and what Undo brings back.
pub data Work { labels: Labels, crosses: Crosses }

pub fn Attempt.work(self) -> Work { Work { labels: @labels, crosses: @crosses } }

pub fn Attempt.is_given(self, vein: Int) -> Bool { @puzzle.givens[vein] is not none }

pub fn Attempt.to_find(self) -> Int { @puzzle.givens.count(given => given is none) }
pub fn Attempt.unlabeled(self) -> Int { @labels.count(label => label is none) }

// The rock that's crossed out on a vein, unless a label hides it.
pub fn Attempt.cross(self, vein: Int) -> Rock? {
  if @labels[vein] is none { @crosses[vein] } else { none }
}

pub fn Attempt.shows_a_cross(self) -> Bool {
  for vein in 0..@labels.size {
    if @cross(vein) is not none { return true }
  }

  false
}

// Whether the player has labeled or crossed out anything.
pub fn Attempt.is_begun(self) -> Bool {
  claim result == any vein, label in @labels {
    (label is not none and not @is_given(vein)) or @crosses[vein] is not none
  }

  @labels != @puzzle.givens or @shows_a_cross()
}

pub fn Attempt.is_right(self, vein: Int) -> Bool {
  require 0 <= vein < @labels.size

  @labels[vein] == @puzzle.answer.rocks[vein]
}

// Whether the vein has a wrong label, or else has its true rock crossed out.
fn Attempt.is_mistaken(self, vein: Int) -> Bool {
  require 0 <= vein < @labels.size

  if @labels[vein] is none {
    @crosses[vein] == @puzzle.answer.rocks[vein]
  } else {
    not @is_right(vein)
  }
}

pub fn Attempt.is_solved(self) -> Bool {
  claim result == every vein, rock in @puzzle.answer.rocks { @labels[vein] == rock }

  for vein in 0..@labels.size {
    if not @is_right(vein) { return false }
  }

  true
}

// The labels with the wrong ones taken off.
pub fn Attempt.trusted(self) -> Labels {
  claim agrees(@puzzle.answer, result)
  claim every vein, label in result { label is none or label == @labels[vein] }
  claim every vein, label in result { (label is not none) == @is_right(vein) }

  List.filled_by(@labels.size, vein => if @is_right(vein) { @labels[vein] } else { none })
}

pub fn Attempt.mistakes(self) -> Int { @trusted().count(label => label is none) - @unlabeled() }

// Checks the labels and crosses against the record.
pub fn Attempt.clash(self) -> Argument? {
  claim never panics except ["deep recursion"]
  claim terminates

  // A player who's right so far is never told otherwise.
  claim if agrees(@puzzle.answer, @labels) and avoids(@puzzle.answer, @crosses) { result is none }

  // A player who has labeled every vein, and is wrong, is always shown where.
  claim if @unlabeled() == 0 and not @is_solved() { result is not none } by {
    guess = History.of(@puzzle.survey.veins, @labels.map(label => label else Rock.soft))
    prove agrees(guess, @labels) and agrees(guess, @puzzle.givens)
    prove not guess.explains(@puzzle.survey)
  }

  // What's shown follows from the player's own labels and crosses, and is at odds with the record.
  claim if result is some(clash) {
    Premises.of(
      @puzzle.survey,
      @labels,
      Estimate.of(@puzzle.survey, @labels, crosses: @crosses),
      clash.pace,
      crosses: @crosses,
    ).are_refuted_by(clash.steps, none)
  }

  find_clash(@puzzle.survey, @labels, crosses: @crosses)
}

fn Attempt.inquiry(self) -> Inquiry {
  // A hint argues from nothing that the player doesn't have.
  claim result.survey == @puzzle.survey and result.known == @trusted()

  Inquiry(@puzzle.survey, @trusted(), @puzzle.reach)
}

// Finds a vein that the record forces. A wrong label or cross comes first, then the vein that the
// player is looking at, and then the one with the plainest argument.
pub fn Attempt.hint(self, looking_at: Int?) -> Deduction? {
  claim never panics except ["deep recursion"]
  claim terminates
  claim (result is none) == @is_solved()
  claim if result is some(hint) { @is_sound(hint) and @inquiry().bears_out(hint) }
  claim if result is some(hint) { @puzzle.survey.veins.at(hint.first_block()) == hint.vein }

  // Its steps take their limits from the same estimate that "Why?" argues for.
  claim if result is some(hint) {
    every refutation in hint.refutations {
      Premises.of(
        @puzzle.survey,
        @trusted().with_item_at(hint.vein, some(refutation.rock)),
        Estimate.of(@puzzle.survey, @trusted()),
        refutation.argument.pace,
      ).are_refuted_by(refutation.argument.steps, none)
    }
  }

  inquiry = @inquiry()
  var hints = List<Deduction>()
  for vein in 0..@labels.size {
    invariant every hint in hints { @is_sound(hint) and inquiry.bears_out(hint) }
    invariant if hints.is_empty() {
      every passed in 0..vein { @is_right(passed) or not inquiry.settles(passed) }
    }

    if not @is_right(vein) and inquiry.deduce(vein) is some(hint) { hints.push(hint) }
  }

  hints.min_by(
    hint => (not @is_mistaken(hint.vein), looking_at != hint.vein, hint.difficulty(@puzzle.survey))
  )
}

// A hint is forced by the record and the right labels. It never misleads, and always helps.
spec fn Attempt.is_sound(self, hint: Deduction) -> Bool {
  is_forced(@puzzle.survey, @trusted(), hint.vein, hint.rock)
    and hint.rock == @puzzle.answer.rocks[hint.vein]
    and @labels[hint.vein] != hint.rock
}
