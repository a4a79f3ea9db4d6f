// What a player can do to an attempt.
part of attempt

pub table Ending | title: Str {
  keep           | "Keep"
  drop           | "Drop"
  rule_out       | "Rule it out"
}

// A label of none erases one. Crossing out the rock that's already crossed out takes the cross off.
// A supposition is made at a block, so that the notebook can name the one that the player chose.
pub type Move =
  | label(vein: Int, rock: Rock?)
  | cross(vein: Int, rock: Rock)
  | suppose(cell: Int, rock: Rock)
  | end_trial(Ending)

pub fn Attempt.allows(self, move: Move) -> Bool {
  // A move is refused only where rules 6 and 9 say so.
  claim match move {
    :label(vein, _) => result
      == (0 <= vein < @markings.labels.size
        and not @is_given(vein)
        and @supposed_vein() != vein
        and not @is_solved())
    :cross(vein, _) =>
      result == (0 <= vein < @markings.labels.size and @markings.labels[vein] is none)
    :suppose(cell, rock) => result
      == (@trial is none
        and vein_at(@puzzle, cell) is some(vein)
        and @markings.labels[vein] is none
        and @cross(vein) != rock)
    :end_trial(_) => result == (@trial is not none)
  }

  match move {
    :label(vein, _) => @can_change(vein)
    :cross(vein, _) => @can_change(vein) and @markings.labels[vein] is none
    :suppose(cell, rock) => {
      vein = vein_at(@puzzle, cell) else return false
      @trial is none and @markings.labels[vein] is none and @markings.crosses[vein] != rock
    }
    :end_trial(_) => @trial is not none
  }
}

fn Attempt.can_change(self, vein: Int) -> Bool {
  0 <= vein < @markings.labels.size
    and not @is_given(vein)
    and @supposed_vein() != vein
    and not @is_solved()
}

// A move that isn't allowed changes nothing.
pub fn Attempt.play(edit self, move: Move) {
  claim never panics
  claim identical(@puzzle, old @puzzle)
  claim if not (old self).allows(move) { identical(self, old self) }
  claim if (old self).allows(move) { @follows(old self, move) }

  // Nothing but ending a trial or solving the face touches what the trial has put by.
  claim if (old @trial) is not none and move is not :end_trial(_) {
    @trial == old @trial or @is_solved()
  }

  // Solving the face is final.
  claim if (old self).is_solved() { identical(self, old self) }

  if not @allows(move) { return }
  match move {
    :label(vein, rock) => @label(vein, rock)
    :cross(vein, rock) => @cross_out(vein, rock)
    :suppose(cell, rock) => @suppose(cell, rock)
    :end_trial(ending) => @end_trial(ending)
  }
}

// Rules 6, 9 and 10: whether the labels, the crosses and the trial are what this move leaves.
spec fn Attempt.follows(self, before: Attempt, move: Move) -> Bool {
  match move {
    :label(vein, rock) =>
      @is_labeled(before.markings, vein, rock) and (@trial == before.trial or @is_solved())
    :cross(vein, rock) =>
      @is_crossed(before.markings, vein, rock) and (@trial == before.trial or @is_solved())
    :suppose(cell, rock) => vein_at(before.puzzle, cell) is some(vein)
      and @is_labeled(before.markings, vein, rock)
      and (@trial == Trial(cell, rock, before.markings) or @is_solved())
    :end_trial(ending) => @trial is none and before.trial is some(trial) and match ending {
      :keep => @markings == before.markings
      :drop => @markings == trial.before()
      :rule_out =>
        before.supposed_vein() is some(vein) and @is_crossed(trial.before(), vein, trial.rock)
    }
  }
}

spec fn Attempt.is_labeled(self, before: Markings, vein: Int, rock: Rock?) -> Bool {
  Markings { labels, crosses } = @markings
  @differs_only_in(before, vein)
    and labels[vein] == rock
    and crosses[vein] == (if before.crosses[vein] == rock { none } else { before.crosses[vein] })
}

spec fn Attempt.is_crossed(self, before: Markings, vein: Int, rock: Rock) -> Bool {
  if not @differs_only_in(before, vein) { return false }
  Markings { labels, crosses } = @markings
  first = before.crosses[vein] else return labels[vein] is none and crosses[vein] == rock
  if first == rock { return labels[vein] is none and crosses[vein] is none }
  crosses[vein] == first and labels[vein] is some(third) and third != first and third != rock
}

spec fn Attempt.differs_only_in(self, before: Markings, vein: Int) -> Bool {
  Markings { labels, crosses } = @markings
  0 <= vein < before.labels.size
    and before.labels.size == labels.size == before.crosses.size
    and every other in 0..before.labels.size {
      other == vein
        or (labels[other] == before.labels[other] and crosses[other] == before.crosses[other])
    }
}

fn Attempt.label(edit self, vein: Int, rock: Rock?) {
  proved require 0 <= vein < @markings.labels.size
    and not @is_given(vein)
    and @supposed_vein() != vein

  trial = @trial.take()
  @markings.labels[vein] = rock
  if @markings.crosses[vein] == rock { @markings.crosses[vein] = none }

  // Solving the face ends a trial.
  if not @is_solved() { @trial = trial }
}

fn Attempt.cross_out(edit self, vein: Int, rock: Rock) {
  proved require 0 <= vein < @markings.labels.size and @markings.labels[vein] is none

  match @markings.crosses[vein] {
    none => @markings.crosses[vein] = rock
    some(first) if first == rock => @markings.crosses[vein] = none
    some(first) => @label(vein, Rock.all.first_where(it => it != first and it != rock))
  }
}

fn Attempt.suppose(edit self, cell: Int, rock: Rock) {
  proved require @allows(:suppose(cell, rock))

  trial = Trial(cell, rock, @markings)
  @label(vein_at(@puzzle, cell) else panic("air has no rock to suppose"), rock)
  if not @is_solved() { @trial = trial }
}

fn Attempt.end_trial(edit self, ending: Ending) {
  trial = @trial.take() else panic("no trial is open")
  if ending == :keep { return }
  @markings = trial.before()
  if ending == :rule_out {
    @cross_out(vein_at(@puzzle, trial.cell) else panic("a trial is about air"), trial.rock)
  }
}
